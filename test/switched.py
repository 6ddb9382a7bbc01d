#!/usr/bin/env python3
"""Switches markets under real processes that bid, and checks that each bid stays in one market."""
import os
import threading
import time

from lastbid import ok, run

SWITCHES = 100


def repoint(number):
    os.symlink(f"day{number}", "next")
    os.rename("next", "market")


def replace(number):
    if number > 0:
        os.rename("market", f"day{number - 1}")
    os.rename(f"day{number}", "market")


def bid_until(done, results):
    while not done.is_set():
        buyer = f"buyer{len(results)}"
        results.append((buyer, run("bid", buyer, f"lamp={10 * (len(results) + 1)}")))


for switch in (repoint, replace):
    os.mkdir(switch.__name__)
    os.chdir(switch.__name__)
    for number in range(SWITCHES):
        terms = ["--opening", "1", "--for", "1h", "--title", f"{number}"]
        ok("-m", f"day{number}", "sell", "lamp", *terms)

    switch(0)
    done, results = threading.Event(), []
    bidder = threading.Thread(target=bid_until, args=(done, results), daemon=True)
    bidder.start()
    for number in range(1, SWITCHES):
        time.sleep(0.02)
        switch(number)
    done.set()
    bidder.join()

    markets = [f"day{number}" for number in range(SWITCHES - 1)] + ["market"]
    shown = [ok("-m", market, "show", "lamp") for market in markets]
    for number, text in enumerate(shown):
        assert f"  title: {number}\n" in text, f"day{number} has another market's lamp"
    for buyer, result in results:
        assert result.returncode in (0, 3), result.stderr
        count = sum(f" {buyer} " in text for text in shown)
        assert count == (result.returncode == 0), (buyer, count, result.stderr)
    assert any(result.returncode == 0 for _, result in results)
    os.chdir("..")
