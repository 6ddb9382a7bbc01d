# Notes

## Open questions
- **Should a fallback that's already behind be caught up?** Rule 7 below takes it that the clock
  isn't set back, and that no earlier program extended the listing that I lead without my fallbacks.
  If either happens, a fallback can still close first, since only a bid in the last stretch extends
  it.

## Rules that must always hold
1. I never pay more than the maximum that I gave.
2. I never lead, or win, two auctions from one group.
3. If someone's maximum equals mine, the bid that was accepted first wins.
4. My last-second bid either counts and extends the deadline, or I'm told that it was refused. A
   closed auction never changes.
5. A bid happens with its whole ripple or not at all, whatever else is running and whatever crashes.
   Once I'm told that it's accepted, it isn't lost.
6. Nobody is shown my maximum unless the bidding has reached it.
7. If my group's items were listed with the same deadline and extension, none that I'm still waiting
   for closes before the one that I lead.
8. Raises alone can't keep an auction open: between two lines of its history, at most one raise on a
   listing moves any deadline.
9. Every accepted bid, a raise included, leaves at least the extension on the listing where it was
   made.

## Other rules
- A new bid has to be at least the opening price, or one step above the current price. A bid at the
  instant of the deadline is late. Its time is when it gets its locks, and not when it was started.
- A group is refused whole if any item is unknown, repeated, closed or too low. An unknown item is
  reported ahead of any other fault.
- A group only moves forward. At each item it bids if it would take the lead or can afford another
  step, and otherwise passes without a trace. A last step may be short, to stop at a maximum.
- Fallbacks are extended once the ripple has ended, for whoever leads then, and even if the price
  has passed their maximum there. An item that has closed is skipped, and so is one that isn't in
  its last stretch, and no fallbacks are extended from either. Passing an item isn't a bid on it.
- A buyer's groups can't overlap. While a group leads or has won, its buyer can't bid on its other
  items. Once it has lost everywhere it's over, and they can bid on any of them afresh.
- A bid on just a listing that the buyer leads raises that maximum and keeps the group. It extends
  the deadline, leaves the price and the history alone, and counts as newly accepted for ties. A
  raise that's refused as too low doesn't use up the last stretch's one raise, and a group that
  passes without bidding doesn't give it back.
- Bids can't be lowered or withdrawn, and listings can't be changed. A listing's name is never reused.
- A refused sale leaves no file for its name. If its deadline passes in the moment that it takes to
  lock a new name, the sale counts, and closes unsold.
- The history shows the last step of each side in a contest, and not every step on the way.
- Names are 1 to 200 characters from a-z, 0-9, - and _, and start with a letter or a digit. Amounts
  run from 0.01 to a trillion, and `--for` and `--extension` up to 100 years. Times are shown in UTC.
- A command waits up to 30 seconds for its locks, and then fails without doing anything. After a
  quarter of a second's wait for one listing, it lets go of the others until that one is free.
- A command needs an open file for each listing that it locks, and a few more. A plain `show` locks
  all the open ones. With too few files, it fails without doing anything.
- A command does its own work before it closes other auctions. Trouble in that closing is reported,
  but changes only the exit code of `close`. A result file that's removed is written again.
- While a saved change can't be finished, its listings can't be shown, bid on or given their
  results. A command tries it at most three times, and its closing reports it once.

### Decided by the owner
- A group's later items count as accepted when the group was. So a group that arrives late at an
  item can take it from a newer bid with the same maximum.
- The history shows a beaten maximum.
- The disk is trusted, with no checksum.
- A plain `show` is one consistent picture, so it locks every open listing.
- For now, names are taken on trust, and a refused raise may tell whoever uses the leader's name
  their maximum.
