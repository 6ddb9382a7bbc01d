#!/usr/bin/env python3
"""Runs `mine` among thousands of listings, with few open files. SIZE sets how many of each kind."""
import os
import re
import shutil
import time

from lastbid import listing_file, quietly, run, timed

SIZE = int(os.environ.get("SIZE", "2000"))

# The runtime says this when the closing after any command finds that a whole batch doesn't fit.
# The words in its brackets depend on how the program is run.
NOTICE = "The system's limit on open files has been reached. Raise ulimit -n."


def mine(buyer, stderr=""):
    result = timed(f"mine {buyer}", run, "mine", buyer, limit=20)
    said = re.sub(r" \(said once.*\)\n", "", result.stderr)
    assert (result.returncode, said) == (0, stderr), result.stderr[:300]
    return result.stdout


for name in ("lamp", "lantern", "open00000"):
    quietly("sell", name, "--opening", "10", "--for", "1h")
quietly("bid", "ann", "lamp=20", "lantern=15")
quietly("sell", "won00000", "--opening", "7.05", "--for", "3s", "--extension", "1s")
quietly("bid", "ann", "won00000=20")

# A listing's file has its name in its leader's group.
won = listing_file("won00000").read_bytes()
for number in range(1, SIZE):
    name = f"won{number:05}"
    listing_file(name).write_bytes(won.replace(b"won00000", name.encode()))
    shutil.copy(listing_file("open00000"), listing_file(f"open{number:05}"))
time.sleep(3)

# The first time, Ann's wins have only expired. The second time, they're settled.
for stderr in (NOTICE, ""):
    lines = mine("ann", stderr).splitlines()
    assert lines[0].startswith("lamp: ann leads at 10.00, "), lines[0]
    assert lines[1].startswith("  then lantern: no bids, "), lines[1]
    wins = [line.split(" at ")[0] for line in lines[2:-1]]
    assert wins == [f"won{number:05}: sold to ann for 7.05" for number in range(SIZE)], wins[:3]
    cents = 705 * SIZE
    assert lines[-1] == f"total: won {cents // 100}.{cents % 100:02}, leading 10.00", lines[-1]
    assert len(os.listdir("market/results")) == SIZE
assert mine("bo") == "total: won 0.00, leading 0.00\n"
