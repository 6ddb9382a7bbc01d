# lastbid

Flea market auctions that bid for their buyers. You leave a private maximum, and the program bids as
little as it takes to keep you ahead. List several similar items, and it moves on to the next
whenever you're outbid, so you win at most one. There's no server: each command locks the listings
that it may affect, commits its whole ripple of bids, and then closes any auctions that have expired.

Build it for Linux with `stet release -o out/lastbid`, and put out/ on your PATH.

```sh
lastbid sell lamp --opening 10 --for 1h --title "Brass lamp"
lastbid sell lantern --opening 8 --step 0.50 --for 1h
lastbid bid ann lamp=20 lantern=15   # ann leads lamp at 10.00
echo lamp=25 | lastbid bid bo -      # bo leads lamp at 21.00, and ann moves on to lantern
lastbid bid bo lamp=40               # bo raises his maximum
lastbid revise ann lantern lamp=45   # if ann loses lantern, she'll go back to lamp
lastbid mine ann                     # what ann leads, is waiting for and has won, with totals
lastbid show                         # the open auctions
lastbid show lamp                    # one auction, with its public history
lastbid sell vase --opening 1 --for 1h
lastbid withdraw vase                # vase has no bids, so it closes at once, unsold
lastbid close                        # only closes expired auctions, as from cron
```

- `sell` takes `--for` or `--until 2027-06-04T17:00:00Z`. The step is 1.00 unless you set `--step`.
- `withdraw LISTING` closes an open listing that has no bids. Its status and its result say
  `withdrawn`, and groups that were waiting for it skip it. Sellers have no names, so
  **anyone who can run the market can withdraw a listing.**
- **A listing can't be withdrawn while it's a waiting item of a buyer who leads a like one,** which
  is one that was listed with the same deadline and extension. That buyer is promised that it won't
  close first.
- After a bid, at least two minutes are left before the deadline, or the seller's `--extension`.
  A listing is in its *last stretch* while it's open and no more than its extension is left.
- A bid or a raise in a listing's last stretch also keeps its leader's fallbacks open. Each later
  item of their group that's in its own last stretch gets its own extension, and so on for the
  groups that lead those. **So a deadline that moves without a bid can show that someone is waiting
  for that item.**
- In the last stretch the leader may raise once, and then not again until the listing's history
  gains a line. Earlier raises are unlimited.
- A group's *waiting items* are the open ones after the listing that it leads.
  `revise BUYER LEAD [ITEM...]` makes the group that leads LEAD go on to just these items, in order.
  A bare `NAME` is a waiting item, which keeps its maximum and its place in ties. `NAME=MAXIMUM` is
  a new, waiting or passed item, and counts as newly accepted. The bid on LEAD stands as it is.
  **An item that's left out leaves the group, so if you then bid on it you may win both.**
- A revision that gives any maximum counts as a raise on LEAD: in the last stretch it extends LEAD
  and the new waiting items, and uses up the one late raise. One that only drops or reorders moves
  no deadline, and is unlimited.
- `bid BUYER -` and `revise BUYER LEAD -` read the items from standard input, where other users'
  `ps` can't show the maximums. Empty input is refused.
- `mine BUYER` is one consistent picture, in which expired auctions count as closed. It reads every
  listing, but locks only the open ones that the buyer has bid on or has in a group.
  **Anyone can ask about any name,** and so see that buyer's waiting items, though not the maximums.
- A plain `show` is one consistent picture, so it locks every open listing. It needs an open file
  for each and a few more, and fails with exit code 3 if that's over the hard limit (`ulimit -Hn`).
- A command waits about 30 seconds in all for busy listings. `close` writes the free ones' results
  first, closes the others as they come free, and exits with 3 if any are left.
- A command that's suspended, as by Ctrl-Z, holds up bids on the listings that it has locked, which
  for a plain `show` is all of them. Those bids fail after 30 seconds, or may be too late. A plain
  `show` that's suspended while it catches up with new listings also delays sales by 30 seconds.
- A bid needs an open file for each listing that its ripple could reach. **Other buyers' groups can
  raise that number,** so under a low hard limit they can make a bid fail with exit code 3.
- The market is the folder `--market`, `$MARKET` or ./market, on a local disk, and may be behind a
  link. If it's renamed or the link is repointed, a running command stays in the market that it
  started in. The maximums are in private/, which only the Unix account that runs the market can
  open. **Buyers' names are taken on trust.**
- Results appear in the market's results/NAME.txt. They follow the umask, so with the usual 022
  anyone can read them. The results folder can't be a link out of the market.
- **Don't change anything in a market's private folder, or add to its results.** Removing a busy
  listing's lock can lose a bid, so resume or end the command that holds it instead. Removing a
  settled listing can block bids on open ones. An added result hides the listing of that name from
  a plain `show`. A copy of a market needs its empty folders.
- **Whoever can bid under a leader's name can find that leader's maximum.** A raise is refused
  without a trace up to the maximum, and accepted above it. Other replies to a bid under someone's
  name tell which listings are in their group, but not their maximums. Whoever can bid under a name
  can also revise its groups.

| Exit code | Meaning |
|-|-|
| 0 | Done. A bid was accepted, though it may have been outbid at once |
| 1 | Refused, with the reason |
| 2 | The command line is wrong |
| 3 | A file was busy, damaged or couldn't be used, and the command's change wasn't saved |
| 4 | The disk failed during the commit, or the output was lost. Check with `show` or `mine` |

## What's proved
The proofs cover what one command does to the listings that it has loaded, at the time that it's
given. **The rest is only tested:** reading the command line and the clock, selling, carrying a change
to the next command through the files, racing and crashing, and all that's printed or published,
including which reason a refusal gives.

Below, an *offer* is one buyer's maximum on one listing. The *asking price* is the opening price, or
one step above the current price once there's a bid. Two listings are *alike* if they were listed with
exactly the same deadline and extension. **That takes `--until`, since two sales with the same `--for`
end a moment apart.**

**A bid, with its whole ripple** (`Market.place` in src/market.stet):
- A leader's price is never above their maximum, and every maximum is one that its buyer gave.
- No buyer leads or has won two auctions from one group.
- **The bidder, and every buyer who was leading, ends up leading the first of their remaining items
  that they haven't lost,** unless they've lost them all. Nobody else takes a lead.
- A buyer loses an item only if it has expired or been withdrawn, or if they're outbid: its leader has
  a higher maximum, or an equal one that was accepted first, and they can't afford another step.
- A new or raised maximum goes to the back of the line for ties. Every other offer keeps its amount
  and its place for as long as it stands.
- No price falls. A history only gains lines, dated at the time of the bid, and has no amount above
  the current price.
- On each listing that's bid on, the leader pays the opening price if they're the only bidder, and
  otherwise one step more than the runner-up's maximum, or their own maximum if that's less. The
  runner-up is the last rival in the history, so not a group that passed without bidding.
- A bid that loses its first choice drives that price up at least as far as it would as the runner-up.
- A group is accepted if its listings are distinct and open, the buyer has no offer standing on any
  of them, and each maximum meets the asking price. A leader's raise is accepted if the listing is
  open and the maximum is higher, unless it's a second one in the last stretch since the history's
  last line. Any other bid is refused, and changes nothing.
- After an accepted bid, at least the extension is left on its first choice, and on each listing that
  the ripple bids on. No bid changes the leader, price, history or deadline of an expired auction.
- A bid extends exactly these listings, each to its own extension from now: those that were bid on or
  raised in their last stretch, their leaders' later items that are in their own last stretch, and so
  on from those.
- A ripple comes to an end, and can't panic unless it overflows a listing's count or table of offers.
- **Whether a bid is accepted, and the leaders, prices, histories and deadlines that it leaves, don't
  depend on any maximum that ends up a step or more above its listing's price** (src/privacy.stet).
  The one exception is whether a raise is accepted, as said above. This covers one bid at a time,
  and not how long it takes.

**A revision** (`Market.revise` in src/revision.stet):
- It's accepted if the buyer leads LEAD and it's open, and every item is valid, unless it would be a
  second late raise. A valid item is open, isn't LEAD or a repeat, and has no offer from another of
  the buyer's groups. If it's bare it has to be waiting, and otherwise its maximum has to meet the
  asking price. Any other revision is refused, and changes nothing.
- **The group becomes LEAD and then the items, in order,** and no leader, price, history or other
  group changes. Nobody then leads or has won two auctions from one group. By the rules above, later
  bids move the group along just that list.
- LEAD and each bare item keep their maximum and place in ties, and each given maximum goes to the
  back of the line. The buyer's offer is gone from each item that's left out and hasn't been closed.
  No other offer changes.
- With a maximum, it sets exactly the deadlines that a raise would for the new group, and uses up
  the same late raise. Without one, it does neither.
- **Whether it's accepted, and the leaders, groups, prices, histories and deadlines that it leaves,
  don't depend on any saved maximum,** or on how far its own are above the asking prices.

**A withdrawal** (`Market.withdraw` in src/withdrawal.stet):
- It's accepted if the listing is open and has no bids, unless a buyer is waiting for it while they
  lead an open listing and the two are alike. Listings from an older program count as alike if they
  could have been. Any other withdrawal is refused, and changes nothing.
- It closes that listing as withdrawn, and changes no other listing, and no offer or deadline.
- **A withdrawn listing has no leader and no bid in its history. It stays withdrawn through any
  closing, sale, bid, revision or withdrawal, whatever the clock says.**

**Overtime:**
- **Between two lines of a listing's history, at most one raise or revision there moves any
  deadline.** This doesn't limit how long an auction stays open with no new bid, since bids, raises
  and revisions on other listings can each extend it as a waiting item.
- **If a waiting item and the listing that its group leads are alike, no bid, revision or withdrawal
  makes the waiting item close first** (src/waiting_items.stet). This takes it that the clock isn't set
  back, and that no older program had already left the item behind. That a withdrawal finds the
  buyers who are waiting is only tested.

**One command's own steps:**
- A bid or a revision loads every listing that a ripple could reach from those that it names, or
  else it's refused or fails before it bids or revises.
- A command asks for the lock of each listing that it loads to work on, or repairs, and asks in order
  of name. That `sell` locks the name that it adds is only tested. So are the searches that read
  listings without locks, as in `mine`, `withdraw`, a plain `show` and finding expired auctions.
- A command writes to the listings' files (`Store.apply`) only after it has saved the whole change in
  one journal entry. A save succeeds without an entry only if nothing has changed.
- A bid, a revision or a withdrawal is reported as done only after it has been made and a save has
  then succeeded. That this save holds the change is only tested.
- Closing expired auctions changes no bid, offer or deadline.
- **Whatever the files hold, no index, sum or conversion in this program's own code is out of range.**
  That leaves out counters, libraries, and the few `panic` calls that state an assumption.

## What's checked as it runs
Files are checked as they're loaded: a price against its maximum, a withdrawn listing for bids, a
leader's place in their group, the count of offers, and the loaded listings' groups against each
other. There's no checksum, so damage that keeps to those rules goes unnoticed.

## What's only tested
- That the locks keep other commands out until the commit, and that the journal survives a crash.
  So it's only tested that the rules above hold across commands that race, including a bid that
  races with closing, and through kills, power cuts and failing disks. Fixed scenes are simulated at
  each file operation. Random bids and revisions are raced, killed and held up by a lock, and have
  to act as a plain model does. test/ runs a crowd of real processes that bid, and kills some.
- That a bid which races with a revision meets the whole old list or the whole new one.
- That a bid which races with a withdrawal either comes first and stops it, or finds the listing
  closed. Random pairs are raced and killed against the model, and test/withdrawals.py races real
  processes.
- All of `mine`: its lines and totals against the model, and that it's one picture while bids, sales
  and revisions go on. test/many_settled.py runs it among 4,000 listings with 20 open files.
- That a plain `show` gives the market at one moment, and finishes while sales go on. It's raced with
  random sales, bids, withdrawals and expiries, and test/busy_show.py does so with real processes.
- That a command stays in one market. Each command has its market switched at each file operation,
  and test/switched.py switches markets under real bids.
- That a command which is kept waiting for one listing doesn't hold up the others, and that every
  command in a crowd gets its turn. Each command is timed against listings that are held at random:
  it waits 30 seconds in all, and writes the free listings' results meanwhile.
- That a bid, a revision or a withdrawal which runs out of open files is either finished or not
  begun, and that auctions still close. test/open_files.py tries each limit around what a command
  needs.
- That a change which can't be finished is tried and reported no more often for having more
  listings, while other auctions still close. test/unfinished.py has one of 900.
- That no damaged listing crashes a command, beyond what's proved above. Each byte of two listings is
  damaged in three ways, under every command.
- That a refused sale leaves no file for its name, and that a listing saved before late raises were
  limited still opens. A program from before then can't read the files that this one saves.
- That a group which was saved before there were revisions can be revised, and that a listing from
  before there were withdrawals can be withdrawn. A program from before withdrawals can't read the
  files that this one saves.
- The history's exact lines, and that a buyer who has lost everywhere can bid again. Random bids go
  through the whole program, and its receipts, histories and result files are compared with the
  model's, line by line and to the minute.
- That what's printed or published doesn't depend on a maximum that the bidding hasn't reached. Two
  markets get the same random bids and revisions but for those maximums, and every reply, refusal,
  `mine` and result file has to match. The test keeps each raise on the same side of the maximum
  before it.
- The command line, selling, the wording of refusals, and the files' permissions.
