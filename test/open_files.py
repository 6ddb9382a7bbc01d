#!/usr/bin/env python3
"""Runs commands under a hard limit on open files, which the simulated disk doesn't have."""
import os
import shutil
import time
from pathlib import Path

from lastbid import ok, run, sell_many

SIZE = 20

# The least is enough for a command on one listing, and the most for three files for each listing.
LIMITS = range(16, 16 + 3 * SIZE)


def sell(market, count, length):
    names = [f"item{number:03}" for number in range(count)]
    for name in names:
        ok("sell", name, "--opening", "10", "--for", length, market=market)
    return names


def bid_after_a_group_that_nearly_fills_the_limit():
    names = sell("large", 100, "1h")
    ok("bid", "ann", *[f"{name}=20" for name in names], market="large", limit=128)
    receipt = ok("bid", "bo", f"{names[-1]}=30", market="large", limit=128)
    assert receipt.startswith(f"accepted: bo leads {names[-1]}\n"), receipt


def files(market):
    """All that's saved, but for the locks."""
    paths = [path for path in Path(market).rglob("*") if path.is_file()]
    return {
        str(path.relative_to(market)): path.read_bytes()
        for path in paths
        if path.parent.name != "locks"
    }


def under_each_limit(market, *arguments):
    """Runs a command on a new copy of the market for each limit, and yields the limit and result."""
    for limit in LIMITS:
        shutil.rmtree("copy", ignore_errors=True)
        shutil.copytree(market, "copy")
        yield limit, run(*arguments, market="copy", limit=limit)


def bid_is_finished_or_not_begun(market, *arguments):
    """A bid needs a file for each lock and a few more. With less, it fails and changes nothing."""
    for limit, result in under_each_limit(market, "bid", *arguments):
        if result.returncode == 0:
            assert result.stderr == "", (limit, result.stderr[:300])
            assert not os.listdir("copy/private/journal"), limit
            lines = ok("show", market="copy", limit=limit).splitlines()
            assert lines == result.stdout.splitlines()[1:]
        else:
            assert result.returncode == 3 and limit < SIZE + LIMITS[0], (limit, result.stderr[:300])
            assert files("copy") == files(market), limit


def revision_is_finished_or_not_begun(market, buyer, *arguments):
    for limit, result in under_each_limit(market, "revise", buyer, *arguments):
        if result.returncode == 0:
            assert result.stderr == "" and not os.listdir("copy/private/journal"), limit
            lines = ok("mine", buyer, market="copy", limit=limit).splitlines()
            assert lines[:-1] == result.stdout.splitlines()[1:], limit
        else:
            assert result.returncode == 3 and limit < SIZE + LIMITS[0], (limit, result.stderr[:300])
            assert files("copy") == files(market), limit


def withdrawal_is_finished_or_not_begun(market, name):
    for limit, result in under_each_limit(market, "withdraw", name):
        if result.returncode == 0:
            assert result.stderr == "" and not os.listdir("copy/private/journal"), limit
            assert Path(f"copy/results/{name}.txt").read_text().startswith(f"{name}: withdrawn\n")
        else:
            assert result.returncode == 3 and limit < SIZE + LIMITS[0], (limit, result.stderr[:300])
            assert files("copy") == files(market), limit


def every_result_is_written(market, *arguments):
    """However many auctions have ended, they add nothing to the files that a command needs."""
    shutil.rmtree("unlimited", ignore_errors=True)
    shutil.copytree(market, "unlimited")
    output = ok(*arguments, market="unlimited")
    expected = files("unlimited")
    assert sum(name.startswith("results/") for name in expected) == SIZE
    for limit, result in under_each_limit(market, *arguments):
        assert (result.returncode, result.stdout) == (0, output), (limit, result.stderr[:300])
        assert files("copy") == expected, (limit, result.stderr[:300])


def every_limit():
    names = sell("open", SIZE, "1h")
    bid_is_finished_or_not_begun("open", "ann", *[f"{name}=20" for name in names])

    for number, (first, second) in enumerate(zip(names, names[1:])):
        ok("bid", f"buyer{number}", f"{first}=20", f"{second}=30", market="open")
    bid_is_finished_or_not_begun("open", "newcomer", f"{names[0]}=50")
    items = [f"{name}=50" for name in names[1:]]
    revision_is_finished_or_not_begun("open", "buyer0", names[0], *items)

    ok("sell", "vase", "--opening", "10", "--for", "2h", market="awaited")
    for number, name in enumerate(sell("awaited", SIZE - 1, "1h")):
        ok("bid", f"buyer{number}", f"{name}=20", "vase=20", market="awaited")
    withdrawal_is_finished_or_not_begun("awaited", "vase")


def every_limit_after_auctions_have_ended():
    ok("sell", "lamp", "--opening", "10", "--for", "1h", market="ended")
    ok("bid", "ann", "lamp=20", market="ended")
    expire_many("ended", SIZE)
    for arguments in (["show"], ["close"], ["mine", "ann"]):
        every_result_is_written("ended", *arguments)

    # Now they have closed, but have no results.
    ok("close", market="ended")
    shutil.rmtree("ended/results")
    every_result_is_written("ended", "show")


def expire_many(market, count):
    """Lists that many, and lets them expire unnoticed."""
    sell_many(count, "3s", market)
    time.sleep(3)


def show_after_more_have_expired_than_there_are_files():
    status = ok("sell", "lamp", "--opening", "10", "--for", "1h", market="many")
    expire_many("many", 1100)
    result = run("show", market="many", limit=1024)
    assert (result.returncode, result.stdout, result.stderr) == (0, status, ""), result.stderr[:300]
    assert len(os.listdir("many/results")) == 1100


def unknown_names_cost_nothing():
    """However many there are, they're plainly refused, with no file opened or made for each."""
    listed = sell("unknown", 3, "1h")
    paths = set(Path("unknown").rglob("*"))
    for count in (1, 10, 1000, 1_000_000):
        names = listed + [f"n{number}" for number in range(count)]
        items = " ".join(f"{name}=20" for name in names)
        options = {"market": "unknown", "limit": LIMITS[0]}
        bid = run("bid", "ann", "-", input=items, **options)
        show = run("show", *names[:10_000], **options)
        revise = run("revise", "ann", listed[0], "-", input=items, **options)
        for result in (bid, show, revise):
            assert result.stderr == "lastbid: refused: there's no listing called n0\n", result.stderr
            assert result.returncode == 1
        assert set(Path("unknown").rglob("*")) == paths, f"{count} unknown names left files"


unknown_names_cost_nothing()
every_limit_after_auctions_have_ended()
show_after_more_have_expired_than_there_are_files()
every_limit()
bid_after_a_group_that_nearly_fills_the_limit()
