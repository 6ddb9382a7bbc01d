#!/usr/bin/env python3
"""Leaves a change to many listings unfinished on a real disk, and times the commands that follow."""
import os
import resource
import shutil
import subprocess
import time
from pathlib import Path

PROGRAM = os.environ["PROGRAM"]
SIZE = int(os.environ.get("SIZE", "900"))
LISTINGS = Path("market/private/listings")


def run(*arguments, limit=None):
    def set_limit():
        if limit is not None:
            resource.setrlimit(resource.RLIMIT_NOFILE, (limit, limit))

    started = time.monotonic()
    command = [PROGRAM, *arguments]
    result = subprocess.run(command, preexec_fn=set_limit, capture_output=True, text=True)
    print(f"{' '.join(arguments[:2])}: {time.monotonic() - started:.3f} s")
    return result.returncode, result.stderr.count("lastbid: ")


assert run("sell", "rug", "--opening", "10", "--for", "1h") == (0, 0)
assert run("sell", "item0", "--opening", "10", "--for", "3s") == (0, 0)
for number in range(1, SIZE):
    shutil.copy(LISTINGS / "item0", LISTINGS / f"item{number}")
time.sleep(3)

# A link can be read but not saved over. Unlike a folder's mode, that holds for root too.
(LISTINGS / "item0").rename(LISTINGS / ".item0")
(LISTINGS / "item0").symlink_to(".item0")
show_all = ["show", *(f"item{number}" for number in range(SIZE))]  # This closes them as one change.
for arguments, expected in [(show_all, (0, 2)), (["show", "rug"], (0, 1)), (["close"], (3, 1))]:
    outcome = run(*arguments)
    assert outcome == expected, (arguments[:2], outcome)

# With the disk mended, too few open files for the change's locks is one more way to be stuck.
(LISTINGS / ".item0").rename(LISTINGS / "item0")
assert run("close", limit=SIZE // 2) == (3, 1)
assert run("show", "rug") == (0, 0)
assert len(os.listdir("market/results")) == SIZE
assert not os.listdir("market/private/journal")
