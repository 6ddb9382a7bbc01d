#!/usr/bin/env python3
"""Has a crowd of real processes bid at once while some are killed, and then audits the results."""
import random
import re
import time
from concurrent.futures import ThreadPoolExecutor
from pathlib import Path

from lastbid import ok, start

LISTINGS = [f"item{number}" for number in range(20)]


def bid(number):
    """Returns the buyer, their group and the exit code. Each buyer bids once."""
    rng = random.Random(number)
    names = rng.sample(LISTINGS, rng.randint(1, 4))
    group = {name: 10 + number + rng.randrange(60) for name in names}
    buyer = f"buyer{number}"
    items = [f"{name}={maximum}" for name, maximum in group.items()]
    process = start("bid", buyer, *items)
    if number % 4 == 0:
        time.sleep(rng.random() * 0.03)
        process.kill()
    _, error = process.communicate()
    assert process.returncode in (0, 1, -9), (process.returncode, error)
    return buyer, group, process.returncode


for name in LISTINGS:
    ok("sell", name, "--opening", "10", "--for", "1h")
with ThreadPoolExecutor(8) as pool:
    bids = list(pool.map(bid, range(400)))
ok("close")
assert not [path for path in Path("market/private/journal").iterdir() if path.name[0] != "."]

standings = re.findall(r"^(\S+): (\S+) leads at (\d+)\.00,", ok("show"), re.MULTILINE)
assert len(standings) == len(LISTINGS), standings
leads = {buyer: name for name, buyer, _ in standings}
prices = {name: int(price) for name, _, price in standings}
assert len(leads) == len(standings), "a buyer leads two auctions"

for buyer, group, code in bids:
    if buyer in leads:
        assert code != 1, f"{buyer} was refused, but leads"
        assert prices[leads[buyer]] <= group[leads[buyer]], f"{buyer} would pay too much"
    if code == 0 or buyer in leads:
        # A lost bid or half a ripple would leave a buyer past an item that they can still afford.
        for name, maximum in group.items():
            if leads.get(buyer) == name:
                break
            assert maximum < prices[name] + 1, f"{buyer} should have bid more on {name}"
