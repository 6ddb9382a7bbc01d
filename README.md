# lastbid

Flea market auctions that bid for their buyers. You leave a private maximum, and the program bids as
little as it takes to keep you ahead. List several similar items, and it moves on to the next
whenever you're outbid, so you win at most one. There's no server: each command locks the listings
that it may affect, commits its whole ripple of bids, and then closes any auctions that have expired.

Build it for Linux with `stet release -o out/lastbid`, and put out/ on your PATH.

```sh
lastbid sell lamp --opening 10 --for 1h --title "Brass lamp"
lastbid sell lantern --opening 8 --step 0.50 --for 1h
lastbid bid ann lamp=20 lantern=15   # ann leads lamp at 10.00
echo lamp=25 | lastbid bid bo -      # bo leads lamp at 21.00, and ann moves on to lantern
lastbid bid bo lamp=40               # bo raises his maximum
lastbid show                         # the open auctions
lastbid show lamp                    # one auction, with its public history
lastbid close                        # only closes expired auctions, as from cron
```

- `sell` takes `--for` or `--until 2027-06-04T17:00:00Z`. The step is 1.00 unless you set `--step`.
- After a bid, at least two minutes are left before the deadline, or the seller's `--extension`.
- `bid BUYER -` reads the maximums from standard input, where other users' `ps` can't show them.
- The market is the folder `--market`, `$MARKET` or ./market, on a local disk. Results appear in its
  results/NAME.txt for anyone to read. The maximums are in private/, which only the Unix account that
  runs the market can open. **Buyers' names are taken on trust.**
- **Whoever can bid under a leader's name can find that leader's maximum.** A raise is refused
  without a trace up to the maximum, and accepted above it. Other replies to a bid under someone's
  name tell which listings are in their group, but not their maximums.

| Exit code | Meaning |
|-|-|
| 0 | Done. A bid was accepted, though it may have been outbid at once |
| 1 | Refused, with the reason |
| 2 | The command line is wrong |
| 3 | A file was busy, damaged or couldn't be used, and the bid or the sale wasn't saved |
| 4 | The disk failed during the commit, or the output was lost. Check with `show` |

## What's proved
These hold for the bidding rules (src/listing.stet and src/market.stet), on the listings that a
command has loaded:
- A leader's price is never above their maximum, and no maximum appears but those that a buyer gave.
- No buyer leads or has won two auctions from one group.
- When two bids meet, the higher maximum leads, and of equal ones the earlier accepted. The price
  goes at most one step past the maximum that was beaten.
- A bid is accepted only if all its listings are open, and then at least the extension is left on its
  first choice. The same is left on each listing that the ripple bids on. A refused bid changes
  nothing, and no bid changes the leader, price, history or deadline of an expired auction.
- A group is accepted if its listings are distinct, open and in no other group of the buyer's, and
  each maximum meets the asking price. Its ripple comes to an end.
- The history has no amount above the current price.

## What's checked as it runs
Files are checked as they're loaded: a price against its maximum, and the loaded listings' groups
against each other.

## What's only tested
- That an outbid buyer moves on to the right item, and the exact prices. These are compared with a
  plain model on random bids.
- The locks, the journal, and loading every listing that a ripple can reach. So it's only tested that
  the rules above hold across commands that race, including a bid that races with closing, and
  through kills, power cuts and failing disks. Those are simulated at each file operation, and test/
  runs a crowd of real processes and kills some.
- The command line, the printed text, the result files and their permissions.
