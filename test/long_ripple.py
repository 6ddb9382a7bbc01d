#!/usr/bin/env python3
"""Sends one bid rippling through a long chain of auctions. SIZE sets how many."""
import os

from lastbid import ok, timed

SIZE = int(os.environ.get("SIZE", "300"))

# The chain runs against the order of the locks.
names = [f"item{number:05}" for number in reversed(range(SIZE))]
for name in names:
    ok("sell", name, "--opening", "10", "--for", "1h")
for number, (first, second) in enumerate(zip(names, names[1:])):
    ok("bid", f"buyer{number}", f"{first}=20", f"{second}=30")

receipt = timed("the ripple", ok, "bid", "newcomer", f"{names[0]}=50").splitlines()
leaders = [line.split()[1] for line in reversed(receipt[1:])]
assert leaders == ["newcomer"] + [f"buyer{number}" for number in range(SIZE - 1)], leaders
assert timed("show", ok, "show").splitlines() == receipt[1:]

# This group names every listing, and loses at all but the last.
items = [f"{name}=25" for name in names[:-1]] + [f"{names[-1]}=99"]
receipt = timed("the longest group", ok, "bid", "collector", *items)
assert receipt.startswith(f"accepted: collector leads {names[-1]}\n"), receipt[:100]

# With an extension that's longer than the auctions, the same chain is all in its last stretch.
os.environ["MARKET"] = "overtime"
for name in names:
    ok("sell", name, "--opening", "10", "--for", "1h", "--extension", "2h")
for number, (first, second) in enumerate(zip(names, names[1:])):
    ok("bid", f"buyer{number}", f"{first}=20", f"{second}=30")

receipt = timed("the chain of later items", ok, "bid", "buyer0", f"{names[0]}=21").splitlines()
assert len(receipt) == 2, receipt[:3]
ends = [line.split()[-1] for line in ok("show").splitlines()]
assert ends == [receipt[1].split()[-1]] * SIZE, sorted(set(ends))[:3]

# The longest revision names every listing. Its buyer then reverses the list, and drops it.
os.environ["MARKET"] = "revised"
for name in names:
    ok("sell", name, "--opening", "10", "--for", "1h", "--extension", "2h")
ok("bid", "ann", f"{names[0]}=20")
for label, waiting, suffix in [
    ("the longest revision", names[1:], "=20"),
    ("reversing it", names[:0:-1], ""),
    ("dropping it", [], ""),
]:
    items = [name + suffix for name in waiting]
    lines = timed(label, ok, "revise", "ann", names[0], *items).splitlines()
    assert [line.split(":")[0] for line in lines[2:]] == [f"  then {name}" for name in waiting]
    assert len({line.split()[-1] for line in lines[1:]}) == 1, "the deadlines differ"
    assert timed("mine", ok, "mine", "ann").splitlines()[:-1] == lines[1:]
