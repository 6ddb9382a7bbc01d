#!/usr/bin/env python3
"""Runs commands under a hard limit on open files, which the simulated disk doesn't have."""
import os
import resource
import subprocess

PROGRAM = os.environ["PROGRAM"]


def run(market, *arguments, limit=None):
    def set_limit():
        if limit is not None:
            resource.setrlimit(resource.RLIMIT_NOFILE, (limit, limit))

    command = [PROGRAM, "--market", market, *arguments]
    return subprocess.run(command, preexec_fn=set_limit, capture_output=True, text=True)


def ok(market, *arguments, limit=None):
    result = run(market, *arguments, limit=limit)
    assert result.returncode == 0, (arguments[:3], limit, result.stderr[:300])
    return result.stdout


def sell(market, count, length):
    names = [f"item{number:03}" for number in range(count)]
    for name in names:
        ok(market, "sell", name, "--opening", "10", "--for", length)
    return names


def bid_after_a_group_that_nearly_fills_the_limit():
    names = sell("large", 100, "1h")
    ok("large", "bid", "ann", *[f"{name}=20" for name in names], limit=128)
    receipt = ok("large", "bid", "bo", f"{names[-1]}=30", limit=128)
    assert receipt.startswith(f"accepted: bo leads {names[-1]}\n"), receipt


bid_after_a_group_that_nearly_fills_the_limit()
