# Notes

## Open questions
None.

## Rules that must always hold
README.md explains the terms.

1. I never pay more than the maximum that I gave.
2. I never lead, or win, two auctions from one group.
3. If someone's maximum equals mine, the bid that was accepted first wins. A group's later items
   count as accepted when the group was, or when a revision last gave their maximum, and a raise
   counts as newly accepted. So a group that arrives late at an item can take it from a newer bid.
4. My last-second bid either counts, or I'm told that it was refused. A closed auction never
   changes.
5. A bid happens with its whole ripple or not at all, whatever else is running and whatever crashes.
   Once I'm told that it's accepted, it isn't lost. The same goes for a revision and for a
   withdrawal.
6. Nobody is shown my maximum unless the bidding has reached it, so the history may show a beaten
   one. For now, the owner allows a refused raise to tell whoever uses my name.
7. A waiting item that's like the listing that I lead never closes before it. This outranks a
   withdrawal, so a waiting buyer may win a mistyped listing. An item that's already behind isn't
   caught up, so this takes it that the clock isn't set back, and that no older program extended the
   listing that I lead without my later items.
8. Raises and revisions on a listing can't by themselves keep that listing open: between two lines
   of its history, at most one of them moves any deadline.
9. Every accepted bid, a raise included, leaves at least the extension on the listing where it was
   made. So does a revision that gives a maximum.
10. Once I've revised, my group bids only on the listing that it led and the items that I named, in
    that order. A racing bid meets my whole old list or my whole new one.
11. Once I'm told that my listing is withdrawn, nobody ever leads or wins it, even if the clock is
    set back.
12. A listing with a bid in its history is never withdrawn, even if that bid races with the
    withdrawal.
13. A command works only in the market that its path led to when it started, and so does its
    closing, even if the market's folder is renamed or its link is repointed meanwhile.
14. No command waits more than about 30 seconds in all for its locks. If a listing that it needs is
    still busy then, it fails without doing anything of its own. A busy listing doesn't hold back
    the result of a free one: a command that has waited a second closes those that are free by then,
    and stops as soon as it can go on.
15. A plain `show` gives exactly the auctions that were open at one moment, as they stood then.

## Other rules
### Bids
- A bid at the instant of the deadline is late. Its time is when it gets its locks, and not when it
  was started.
- A group is refused whole if any item is at fault. An unknown item is reported ahead of any other.
- A group only moves forward, unless it's revised. At each item it bids if it would take the lead or
  can afford another step, and otherwise passes without a trace. Neither passing an item nor waiting
  for it is a bid.
- The history shows the last step of each side in a contest, and not every step on the way.
- Later items are extended once the ripple has ended, for whoever leads then, and even if the price
  has passed their maximum there. One that has closed, or isn't in its last stretch, is skipped, and
  nothing is extended from it.
- A buyer's groups can't overlap. While a group leads or has won, its buyer can't bid on its other
  items. Once it has lost everywhere it's over, and they can bid on any of them afresh.
- A raise keeps the group, and leaves the price and the history alone. One that's refused as too low
  doesn't use up the last stretch's one raise.
- The bid on the listing that a group leads can't be lowered or withdrawn.

### Revisions
- A revision is refused for the first of these that applies: empty standard input; an unknown name;
  LEAD has closed; the buyer doesn't lead it; a faulty item; the late raise is used up. Each item in
  turn is checked for being LEAD or repeated, closed, in another of the buyer's groups, bare but not
  waiting, and under the asking price.
- A maximum in a revision counts as a raise even if it's lower or the same as before. It extends the
  new waiting items, and not those that the revision drops.

### Sales and withdrawals
- Names are 1 to 200 characters from a-z, 0-9, - and _, and start with a letter or a digit. Amounts
  run from 0.01 to a trillion, and `--for` and `--extension` up to 100 years. Times are shown in
  UTC.
- A listing's terms can't be changed, and its name is never reused, even after a withdrawal.
- A refused sale leaves no file for its name. If its deadline passes in the moment that it takes to
  lock a new name, the sale counts, and closes unsold.
- A withdrawal is refused for the first of these that applies: the name is unknown; it has closed or
  was withdrawn; its history has a bid; rule 7 keeps it open.
- A listing from before `withdraw` has no record of the deadline that it was listed with. In its
  last stretch it may have been extended, so a withdrawal then takes it that it could have been
  listed with its present deadline or any earlier one.

### Locks, closing and damage
- After a quarter of a second's wait for one listing, a command lets go of the others until that one
  is free.
- If a sale overtakes a plain `show`, further sales wait until that has caught up, or is itself kept
  waiting. A sale that has waited its 30 seconds for this goes on anyway.
- Expired auctions add nothing to the open files that `mine` or a plain `show` needs.
- Unless it's kept waiting, a command does its own work before it closes other auctions. Trouble in
  closing is reported, but changes only the exit code of `close`. A result file that's removed is
  written again.
- While a saved change can't be finished, its listings can't be shown, bid on or given their
  results. A command tries it at most three times, and its closing reports it once.
- No damaged listing crashes a command. One that can't do without it reports it, and exits with 3.
- `mine` reads every listing, so any damaged one makes it fail. It doesn't show a win whose private
  file was removed.
- If a listing that could be withdrawn is in someone's group, `withdraw` reads every listing that
  has no result yet, so any damaged one makes it fail. It locks those whose leaders wait for it.
