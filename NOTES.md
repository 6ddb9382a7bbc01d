# Notes

## Open questions
None.

## Rules that must always hold
1. I never pay more than the maximum that I gave.
2. I never lead, or win, two auctions from one group.
3. If someone's maximum equals mine, the bid that was accepted first wins.
4. My last-second bid either counts and extends the deadline, or I'm told that it was refused. A
   closed auction never changes.
5. A bid happens with its whole ripple or not at all, whatever else is running and whatever crashes.
   Once I'm told that it's accepted, it isn't lost. The same goes for a revision and for a
   withdrawal.
6. Nobody is shown my maximum unless the bidding has reached it.
7. A waiting item that was listed with the same deadline and extension as the listing that I lead
   never closes before it. My *waiting items* are the open ones after that listing in my group.
8. Raises and revisions on a listing can't by themselves keep that listing open: between two lines
   of its history, at most one of them moves any deadline.
9. Every accepted bid, a raise included, leaves at least the extension on the listing where it was
   made. So does a revision that gives a maximum.
10. Once I've revised, my group bids only on the listing that it led and the items that I named, in
    that order. A racing bid meets my whole old list or my whole new one.
11. Once I'm told that my listing is withdrawn, nobody ever leads or wins it, even if the clock is
    set back.
12. A listing with a bid in its history is never withdrawn, even if that bid races with the
    withdrawal.
13. A command changes only one market, even if the market's folder is renamed or its link is
    repointed meanwhile.
14. No command waits more than about 30 seconds in all for its locks, and a busy listing doesn't
    hold back the result of a free one.
15. A plain `show` gives exactly the auctions that were open at one moment, as they stood then.

## Other rules
- A command works in the market that its path led to when it started, and so does its closing.
- A new bid has to be at least the opening price, or one step above the current price. A bid at the
  instant of the deadline is late. Its time is when it gets its locks, and not when it was started.
- A group is refused whole if any item is unknown, repeated, closed or too low. An unknown item is
  reported ahead of any other fault.
- A group only moves forward, though a revision can put an item that it has passed ahead of it
  again. At each item it bids if it would take the lead or can afford another step, and otherwise
  passes without a trace. A last step may be short, to stop at a maximum.
- Fallbacks are extended once the ripple has ended, for whoever leads then, and even if the price
  has passed their maximum there. An item that has closed is skipped, and so is one that isn't in
  its last stretch, and no fallbacks are extended from either. Passing an item isn't a bid on it.
- A buyer's groups can't overlap. While a group leads or has won, its buyer can't bid on its other
  items. Once it has lost everywhere it's over, and they can bid on any of them afresh. So they can
  on an item that a revision has left out.
- A bid on just a listing that the buyer leads raises that maximum and keeps the group. It extends
  the deadline, leaves the price and the history alone, and counts as newly accepted for ties. A
  raise that's refused as too low doesn't use up the last stretch's one raise, and a group that
  passes without bidding doesn't give it back.
- A revision is refused for the first of these that applies: empty standard input; an unknown name;
  LEAD has closed; the buyer doesn't lead it; a faulty item; the late raise is used up. Each item in
  turn is checked for being LEAD or repeated, closed, in another of the buyer's groups, bare but not
  waiting, and under the asking price.
- Any maximum in a revision makes it count as a raise, even one that's lower or the same as before.
  It extends the new waiting items, and not those that it drops.
- The bid on the listing that a group leads can't be lowered or withdrawn, and a listing's terms
  can't be changed. A listing's name is never reused, even after a withdrawal.
- A withdrawal is refused for the first of these that applies: the name is unknown; it has closed or
  was withdrawn; its history has a bid; rule 7 keeps it open. Waiting for an item isn't a bid on it.
  So any other waiting item can be withdrawn, and its groups then skip it as they do any closed one.
- A listing from before `withdraw` has no record of the deadline that it was listed with. In its
  last stretch it may have been extended, so a withdrawal then takes it that it could have been
  listed with its present deadline or any earlier one.
- If a listing that could be withdrawn is in someone's group, `withdraw` reads every listing that
  has no result yet, so any damaged one makes it fail. It locks those whose leaders wait for it.
- No damaged listing crashes a command. One that can't do without it reports it, and exits with 3.
- `mine` is one consistent picture, in which expired auctions count as closed. It reads every
  listing, so any damaged one makes it fail. It doesn't show a win whose private file was removed.
- A refused sale leaves no file for its name. If its deadline passes in the moment that it takes to
  lock a new name, the sale counts, and closes unsold.
- The history shows the last step of each side in a contest, and not every step on the way.
- Names are 1 to 200 characters from a-z, 0-9, - and _, and start with a letter or a digit. Amounts
  run from 0.01 to a trillion, and `--for` and `--extension` up to 100 years. Times are shown in
  UTC.
- A command that has waited its 30 seconds fails without doing anything of its own. After a quarter
  of a second's wait for one listing, it lets go of the others until that one is free.
- `close` first writes the results of the free listings. It then waits 30 seconds in all, closes
  each busy one as it comes free, reports the rest, and exits with 3 if any are left.
- If a sale overtakes a plain `show`, further sales wait until that has caught up, or is itself kept
  waiting. A sale that has waited its 30 seconds for this goes on anyway.
- A command needs an open file for each listing that it locks, and a few more. A plain `show` locks
  all the open ones, and `mine` the open ones that its buyer has bid on or has in a group. Both
  close expired ones first, a few at a time. With too few files, a command fails without doing
  anything.
- A command does its own work before it closes other auctions. But once it has waited a second for
  its locks, it closes those that are free by then, and stops as soon as it can go on. Trouble in
  closing is reported, but changes only the exit code of `close`. A result file that's removed is
  written again.
- While a saved change can't be finished, its listings can't be shown, bid on or given their
  results. A command tries it at most three times, and its closing reports it once.

### Decided by the owner
- A group's later items count as accepted when the group was, or when a revision last gave their
  maximum. So a group that arrives late at an item can take it from a newer bid with the same
  maximum.
- A fallback that's already behind isn't specially caught up. So rule 7 takes it that the clock
  isn't set back, and that no earlier program extended the listing that I lead without my fallbacks.
- Rule 7 outranks a withdrawal. After `bid ann lamp=20 vase=15`, with both listed alike, vase can't
  be withdrawn. So a waiting buyer may win a mistyped listing.
- Bids, raises and revisions elsewhere may keep a waiting item open.
- The history shows a beaten maximum.
- The disk is trusted, with no checksum.
- A plain `show` is one consistent picture, so it locks every open listing.
- For now, names are taken on trust, and a refused raise may tell whoever uses the leader's name
  their maximum. Anyone can ask `mine` about any name.
