// Keeps open the listings that a leader would move on to, while the one they lead is in overtime.
part of market

// Ends a bid whose first choice was `first`, and whose ripple has turned `before` into `listings`.
fn extend_fallbacks(edit listings: Listings, before: Listings, first: Name, now: Moment) {
  // A raise is the only bid that adds nothing to a history.
  bid_on = listings.keys()
    .filter(name => name == first or listings[name].history.size > before[name].history.size)
  for name in find_overtime(listings, bid_on, now) { loaded(edit listings, name).extend(now) }
}

// Goes from each of `bid_on` to its leader's later items, and on from those in the same way, but
// only through listings that are in their last stretch.
fn find_overtime(listings: Listings, take bid_on: List<Name>, now: Moment) -> List<Name> {
  var unreached = Set.of(listings.keys()), pending = bid_on, found = List<Name>()
  while pending.pop() is some(name) {
    if not unreached.swap_remove(name) { continue }
    listing = listings[name]
    if not listing.is_in_last_stretch(now) { continue }
    found.push(name)
    if listing.lead is some(lead) { pending.extend(lead.bid.group[lead.bid.position + 1..]) }
  }

  found
}
