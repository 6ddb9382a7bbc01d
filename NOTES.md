# Notes

## Open questions
- **Who is a buyer?** The spec has no sign-in. A buyer is the name given on the command line, and
  the market's files belong to one Unix account. Whoever can run commands as that account can bid
  under any name, and can read the maximums from the files.
- **When is a group's later item "accepted"?** We take it to be when the group was accepted, and not
  when the ripple reaches the item. So a group that arrives late at an item can take it from a newer
  bid with the same maximum.
- **Does a group extend the deadlines of items that it's only waiting for?** We say no. An item is
  extended when a bid is made on it, and one that closes first is skipped.
- **How private is a beaten maximum?** The history shows the last amount bid for an outbid buyer,
  which is their maximum. The new price would give it away in any case.

## Rules that must always hold
1. I never pay more than the maximum that I gave.
2. I never lead, or win, two auctions from one group.
3. If someone's maximum equals mine, the bid that was accepted first wins.
4. My last-second bid either counts and extends the deadline, or I'm told that it was refused. A
   closed auction never changes.
5. A bid happens with its whole ripple or not at all, whatever else is running and whatever crashes.
   Once I'm told that it's accepted, it isn't lost.
6. Nobody is shown my maximum unless the bidding has reached it.
