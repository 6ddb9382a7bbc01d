#!/usr/bin/env python3
"""Races real withdrawals with bids, and withdraws an item that SIZE groups are waiting for."""
import os
import time
from concurrent.futures import ThreadPoolExecutor
from pathlib import Path

from lastbid import quietly, run, timed

SIZE = int(os.environ.get("SIZE", "300"))


def run_after(seconds, *arguments):
    time.sleep(max(seconds, 0))
    return run(*arguments)


def sell(name, year):
    quietly("sell", name, "--opening", "10", "--until", f"{year}-06-04T17:00:00Z")


def race(number):
    """The bid is on the vase itself, or sends the lamp's leader on to it."""
    lamp, vase = f"lamp{number}", f"vase{number}"
    sell(lamp, 2098)
    sell(vase, 2099)
    quietly("bid", "ann", f"{lamp}=20", f"{vase}=20")
    is_direct = number % 2 == 0
    offer = f"{vase if is_direct else lamp}=30"
    head_start = (number // 2 - 10) / 1000
    with ThreadPoolExecutor(2) as pool:
        bidding = pool.submit(run_after, head_start, "bid", "bo", offer)
        withdrawal, bid = run_after(-head_start, "withdraw", vase), bidding.result()

    shown = quietly("show", vase)
    if withdrawal.returncode == 0:
        assert shown == f"{vase}: withdrawn\n  opening 10.00, step 1.00, extension 120s\n", shown
        assert Path(f"market/results/{vase}.txt").read_text() == shown
        assert bid.returncode == is_direct and ("too late" in bid.stderr) == is_direct, bid
    else:
        assert withdrawal.returncode == 1 and "has bids" in withdrawal.stderr, withdrawal
        assert bid.returncode == 0, bid
        assert shown.startswith(f"{vase}: {'bo' if is_direct else 'ann'} leads"), shown
    return withdrawal.returncode == 0


print(f"the withdrawal won {sum(race(number) for number in range(60))} of 60 races")

# Only the last group leads a listing that's like the vase.
os.environ["MARKET"] = "awaited"
sell("vase", 2099)
for number in range(SIZE):
    sell(f"lamp{number}", 2099 if number == SIZE - 1 else 2098)
    quietly("bid", f"buyer{number}", f"lamp{number}=20", "vase=20")

refused = run("withdraw", "vase")
assert refused.returncode == 1 and "is waiting for vase" in refused.stderr, refused
quietly("revise", f"buyer{SIZE - 1}", f"lamp{SIZE - 1}")
assert timed("the withdrawal", quietly, "withdraw", "vase") == "vase: withdrawn\n"
