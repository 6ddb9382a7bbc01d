# lastbid

lastbid runs flea market auctions and bids for the buyers. You tell it the most that you would pay,
and it bids as little as it takes to keep you ahead. If you name several similar items, it moves on
to the next whenever you're outbid, so you win at most one. There's no server. A market is a folder,
and each command works on its files.

Build it for Linux with `stet release -o out/lastbid`, and put out/ on your PATH.

## A first auction
An item that's for sale is a *listing*. The most that a buyer would pay for it is their *maximum*,
which is private. Whoever is ahead *leads* the listing, and wins it at its *deadline*. A late bid
moves the deadline, so that a set time, the *extension*, is left for an answer.

Run this in an empty folder, within a minute. Your times will differ. First, list two items.
```console
$ end=$(date -u -d '1 minute' +%FT%TZ)
$ lastbid sell lamp --opening 10 --until $end --extension 10s --title "Brass lamp"
lamp: no bids, opens at 10.00, ends 2027-01-09T15:43:59.000Z
$ lastbid sell lantern --opening 8 --until $end --extension 10s
lantern: no bids, opens at 8.00, ends 2027-01-09T15:43:59.000Z
```
Ann would pay up to 20 for the lamp, or else up to 15 for the lantern. Such a list is a *group*.
```console
$ lastbid bid ann lamp=20 lantern=15
accepted: ann leads lamp
lamp: ann leads at 10.00, ends 2027-01-09T15:43:59.000Z
lantern: no bids, opens at 8.00, ends 2027-01-09T15:43:59.000Z
```
Bo outbids her by one *step*, which is 1.00 here, and she moves on to the lantern. She might have
displaced someone there in turn. All that one bid sets off is its *ripple*.
```console
$ lastbid bid bo lamp=25
accepted: bo leads lamp
lamp: bo leads at 21.00, ends 2027-01-09T15:43:59.000Z
lantern: ann leads at 8.00, ends 2027-01-09T15:43:59.000Z
```
After the deadline, any command closes the auctions and writes their *results*. A result ends with
the listing's *history*, which is the public record of its bids.
```console
$ sleep 60
$ lastbid close
$ cat market/results/lamp.txt
lamp: sold to bo for 21.00 at 2027-01-09T15:43:59.000Z
  title: Brass lamp
  opening 10.00, step 1.00, extension 10s
  2027-01-09T15:42:59.919803Z ann 10.00
  2027-01-09T15:42:59.921776Z ann 20.00
  2027-01-09T15:42:59.921776Z bo 21.00
```
At any time, `lastbid show` lists the open auctions, and `lastbid show lamp` prints one with its
history.

## For buyers
**Bidding.** `bid BUYER LISTING=MAXIMUM...` places a group. Each maximum has to meet the *asking
price*, which is the opening price, or one step above the current price once there's a bid. To
*raise* your maximum, bid again on just the listing that you lead.

The open items after the one that you lead are your *waiting items*. `mine BUYER` prints what you
lead, are waiting for and have won, with totals. It gives the market at one moment, and counts
expired auctions as closed.

**Changing a group.** `revise BUYER LEAD [ITEM...]` makes the group that leads the listing LEAD go
on to just these items, in order. Your bid on LEAD stands. A bare `NAME` keeps a waiting item, with
its maximum and its place in ties. `NAME=MAXIMUM` adds an item, changes one or brings back one that
you've passed, and counts as a new bid in ties. **An item that you leave out leaves the group, so if
you then bid on it you may win both.**

**Near the deadline.** A listing is in its *last stretch* while it's open and no more than its
extension is left. A bid or a raise then extends it, and also each of its leader's waiting items
that's in its own last stretch, and so on for the groups that lead those.

In the last stretch you may raise once, and then not again until the history gains a line. Earlier
raises are unlimited. A revision that gives any maximum counts as a raise on LEAD. One that only
drops or reorders items moves no deadline, and is unlimited.

Two listings are *alike* if they were listed with exactly the same deadline and extension. A waiting
item won't close before the listing that you lead if the two are alike. Any other waiting item may
close first, or be withdrawn by its seller.

**What others can find out.**
- Other users' `ps` can show a command line, with its maximums. To avoid that, give `-` in place of
  the items, and send them on standard input. Empty input is refused.
- **Names are taken on trust.** Whoever can bid under your name can also revise your groups.
- **Whoever can bid under a leader's name can find that leader's maximum.** A raise is refused
  without a trace up to the maximum, and accepted above it. Other replies to a bid under your name
  tell which listings are in your group, but not their maximums.
- **Anyone can ask `mine` about any name,** and so see your waiting items, though not the maximums.
- **A deadline that moves without a bid can show that someone is waiting for that item.**

## For sellers
`sell LISTING --opening PRICE` opens an auction. Give it a length, as in `--for 1h`, or a deadline,
as in `--until 2027-06-04T17:00:00Z`. The step is 1.00 unless you set `--step`, and the extension is
two minutes unless you set `--extension`.

**To list items alike, so that none closes early on a buyer who's waiting for it, give them the same
`--until` and extension.** Two sales with the same `--for` end a moment apart. An auction can run on
with no bid of its own, because bids, raises and revisions on other listings can each extend it as a
waiting item.

`withdraw LISTING` closes an open listing that has no bids. Its status and its result say
`withdrawn`, and groups that were waiting for it skip it. **You can't withdraw a listing while it's
a waiting item of a buyer who leads a like one.** Sellers have no names, so **anyone who can run the
market can withdraw a listing.**

## For whoever runs the market
**The folder.** The market is the folder that `--market` or `$MARKET` names, or else ./market. It
has to be on a local disk, and may be behind a link. If it's renamed or the link is repointed, a
running command stays in the market that it started in. The maximums are in its private/ folder,
which only the Unix account that runs the market can open. Results appear in results/NAME.txt. They
follow the umask, so with the usual 022 anyone can read them. The results folder can't be a link out
of the market. `close` does nothing but close expired auctions, so it suits cron.

**Don't change anything in the private folder, or add to the results.** Removing a closed listing
can block bids on open ones. An added result hides the listing of that name from the list of open
auctions. A copy of a market needs its empty folders. There's no checksum, so some damage goes
unnoticed. This program reads older markets, but a program from before `withdraw` can't read what
this one saves.

**Locks.** A command *locks* the listings that it works on, which makes them *busy* for the others.
A bid locks every listing that its ripple could reach, and `mine` locks the open ones that its buyer
has bid on or has in a group. A *plain* `show`, which names no listing, locks every open one.

A command waits about 30 seconds in all for busy listings. `close` writes the free ones' results
first, closes the others as they come free, and exits with 3 if any are left.

A command that's suspended, as by Ctrl-Z, keeps its locks. Bids on those listings then fail after 30
seconds, or may be too late. A plain `show` that's suspended while it catches up with new listings
also delays sales by 30 seconds. Resume or end such a command. **Never remove its lock file, which
can lose a bid.**

**Open files.** A command needs an open file for each listing that it locks, and a few more. It
exits with 3 if that's over the hard limit (`ulimit -Hn`). **Other buyers' groups can raise the
number that a bid needs,** so under a low limit they can make it fail.

| Exit code | Meaning |
|-|-|
| 0 | The command is done. A bid was accepted, though it may have been outbid at once. |
| 1 | The command was refused, and it says why. |
| 2 | The command line is wrong. |
| 3 | A file was busy, damaged or couldn't be used, and the command's change wasn't saved. |
| 4 | The disk failed as the change was saved, or the output was lost. Check with `show` or `mine`. |

## What's proved
The proofs cover what one command does to the listings that it has read, at the time that it's
given.

**Bids** (src/market.stet)
- Nobody pays more than a maximum that they gave, or leads or wins two auctions from one group.
- The bidder, and everyone who was leading, ends up leading the first of their remaining items that
  they haven't lost, if there's one. Nobody else takes a lead. An item is lost only if it has
  expired or been withdrawn, or if its leader has a higher maximum, or an equal one that was
  accepted first. A raise counts as newly accepted.
- Wherever a ripple bids, a lone bidder pays the opening price. Otherwise the price is one step
  above the maximum of the last rival in the history, or the leader's own maximum if that's less. No
  price falls, and a history only gains lines.
- A group is accepted if its listings are distinct and open, the buyer has no maximum standing on
  any of them, and each maximum meets the asking price. A raise is accepted if the listing is open
  and it's higher, unless it's a second late one. Any other bid is refused, and changes nothing.
- A bid moves exactly the deadlines that "Near the deadline" gives. It changes no leader, price,
  history or deadline of an expired auction. Its ripple comes to an end.

**Revisions and withdrawals** (src/revision.stet and src/withdrawal.stet)
- A revision is accepted if the buyer leads LEAD and it's open, and every item is valid, unless it
  would be a second late raise. NOTES.md lists an item's faults. A withdrawal is accepted if the
  listing is open and has no bids, unless a buyer who leads a like one is waiting for it. Any other
  is refused, and changes nothing.
- A revision makes the group LEAD and then the items, with the maximums and places in ties that
  "Changing a group" gives. No leader, price, history or other group changes. With a maximum it
  moves the deadlines that a raise would, and without one it moves none.
- A withdrawal changes only its own listing. That has no bids, and stays withdrawn whatever the
  clock says.

**Deadlines**
- Between two lines of a listing's history, at most one raise or revision there moves any deadline.
- No bid, revision or withdrawal makes a waiting item close before a like listing that its group
  leads (src/waiting_items.stet). If all of a group's items are alike, no bid moves it on to one
  whose later items have closed already. Both take it that the clock isn't set back, and that no
  older program had already left the item behind.

**Privacy** (src/privacy.stet)
- Whether a bid is accepted, and the leaders, prices, histories and deadlines that it leaves, don't
  depend on any maximum that ends up a step or more above its listing's price. The one exception is
  whether a raise is accepted. For a revision, they don't depend on any saved maximum at all.
- This covers one command at a time, and not how long it takes.

**Files** (src/store.stet)
- A command asks for the lock of each listing that it works on, and asks in order of name. A bid or
  a revision reads every listing that its ripple could reach.
- A command changes the listings' files only after it has saved the whole change in one file, the
  *journal entry*, and has asked for that to be private and to last through a power cut.
- A bid, a revision or a withdrawal is reported as done only after it has been made and a save has
  then succeeded. Closing changes no bid, maximum or deadline.
- Whatever the files hold, no index, sum or conversion in this program's own code is out of range.
  That leaves out counters, libraries, and the few `panic` calls that state an assumption.

## What's checked as it runs
Each listing is checked as it's read, for a price above its maximum, bids on a withdrawn listing, a
leader's place in their group and its count of maximums. The groups of the listings that a command
locks are checked against each other.

## What's only tested
Everything else is only tested. The tests in src/scenes/ run the program on a simulated machine, and
compare random commands with a slow, plain model. The scripts in test/ run real processes.

- It's only tested that the rules hold from one command to the next, when commands race with each
  other or with closing, and through kills, power cuts and failing disks. That includes that the
  locks work, that `sell` locks its new name, and that the save which a command reports holds its
  change.
- The searches that take no locks are only tested. They find expired auctions, a buyer's listings,
  the open auctions, and the buyers who are waiting for a listing that's to be withdrawn. So is the
  rule that `mine` and a plain `show` each give the market at one moment.
- The 30 seconds of waiting are only tested, and so is that a waiting command holds up no other
  listing, and that every command in a crowd gets its turn.
- It's only tested that a command stays in one market, and that it copes with too few open files, a
  change that can't be finished, damaged files and those of older programs.
- The command line, the clock, selling, the files' permissions and all that's printed or published
  are only tested. That includes the history's exact lines, the reason that a refusal gives, that a
  buyer who has lost everywhere can bid again, and that no output gives away an unreached maximum.

Nobody has tried real power cuts, or a second Unix account.
