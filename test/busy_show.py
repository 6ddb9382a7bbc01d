#!/usr/bin/env python3
"""Runs `show` in a large market while real processes sell and bid, and checks each picture."""
import os
import re
import threading
from concurrent.futures import ThreadPoolExecutor

from lastbid import ok, sell_many

SIZE = int(os.environ.get("SIZE", "2000"))
SELLERS = ["p", "q", "r", "s"]
MOST_SALES = 100


def sell(name):
    ok("sell", name, "--opening", "1", "--for", "1h")


def keep_selling(seller):
    """Each sale is followed by a ripple that moves its buyer to it, from the sale before."""
    for number in range(MOST_SALES):
        if done.is_set():
            return
        last, new = f"{seller}{number}", f"{seller}{number + 1}"
        sell(new)
        ok("revise", seller, last, f"{new}=5")
        ok("bid", "rival", f"{last}=9")


for seller in SELLERS:
    sell(f"{seller}0")
    ok("bid", seller, f"{seller}0=5")
sell_many(SIZE, "1h")

done = threading.Event()
with ThreadPoolExecutor(len(SELLERS)) as pool:
    loops = [pool.submit(keep_selling, seller) for seller in SELLERS]
    try:
        for _ in range(20):
            shown = ok("show")
            leaders = re.findall(r"^\S+: (\S+) leads", shown, re.MULTILINE)
            assert sorted(name for name in leaders if name != "rival") == SELLERS, leaders
    finally:
        done.set()
    for loop in loops:
        loop.result()
