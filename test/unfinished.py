#!/usr/bin/env python3
"""Leaves a change to many listings unfinished on a real disk, and times the commands that follow."""
import os
import time

from lastbid import listing_file, quietly, run, sell_many, timed

SIZE = int(os.environ.get("SIZE", "900"))


def code_and_errors(*arguments, limit=None):
    result = timed(" ".join(arguments[:2]), run, *arguments, limit=limit)
    return result.returncode, result.stderr.count("lastbid: ")


quietly("sell", "rug", "--opening", "10", "--for", "1h")
sell_many(SIZE, "3s")
time.sleep(3)

# A link can be read but not saved over. Unlike a folder's mode, that holds for root too.
listing_file("item0").rename(listing_file(".item0"))
listing_file("item0").symlink_to(".item0")
show_all = ["show", *(f"item{number}" for number in range(SIZE))]  # This closes them as one change.
for arguments, expected in [(show_all, (0, 2)), (["show", "rug"], (0, 1)), (["close"], (3, 1))]:
    outcome = code_and_errors(*arguments)
    assert outcome == expected, (arguments[:2], outcome)

# With the disk mended, too few open files for the change's locks is one more way to be stuck.
listing_file(".item0").rename(listing_file("item0"))
assert code_and_errors("close", limit=SIZE // 2) == (3, 1)
assert code_and_errors("show", "rug") == (0, 0)
assert len(os.listdir("market/results")) == SIZE
assert not os.listdir("market/private/journal")
