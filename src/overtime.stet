// Overtime: a bid in a listing's last stretch extends its leader's later items too, which are the
// listings that they would move on to. waiting_items.stet proves what that does for them.
part of market

// Ends a bid whose first choice was `first`, and whose ripple has turned `before` into `listings`.
fn extend_later_items(edit listings: Listings, before: Listings, first: Name, now: Moment) {
  proved require is_sound(listings)
    and holds_ripple(listings, [])
    and follows(listings, before, now)
  proved require extends_only_bid_on(listings, before, first)
  claim has_extended(listings, old listings, now)
  claim has_exact_deadlines(listings, before, first, now)

  overtime = find_overtime(listings, before, first, now)
  for index, name in overtime {
    invariant has_extended(listings, old listings, now)
    invariant every other, listing in listings {
      if overtime[..index].has(other) {
        listing.deadline == now + listing.terms.extension
      } else {
        listing.deadline == (old listings)[other].deadline
      }
    }

    loaded(edit listings, name).extend(now)
  }

  proof overtime_agrees(listings, before, old listings, before, first, now)
  proof overtime_has_bid_on(listings, before, first, now)
}

// Goes from each listing that was bid on to its leader's later items, and on from those in the same
// way, but only through listings that are in their last stretch.
fn find_overtime(listings: Listings, before: Listings, first: Name, now: Moment) -> List<Name> {
  proved require is_sound(listings)
    and holds_ripple(listings, [])
    and follows(listings, before, now)
  claim terminates
  claim never panics
  claim every name in result { is_ending(before, name, now) }
  claim every name: Name {
    result.has(name) == is_in_overtime(name, listings, before, first, now)
  }

  // A raise is the only bid that adds nothing to a history.
  var pending = listings.keys()
    .filter(name => name == first or listings[name].history.size > before[name].history.size)
  var unreached = Set.of(listings.keys()), found = List<Name>()
  proof overtime_has_bid_on(listings, before, first, now)
  while pending.pop() is some(name) {
    decreases (unreached.size, pending.size)
    invariant every other in unreached { listings.has(other) }
    invariant every other, _ in listings {
      unreached.has(other) or found.has(other) or not is_ending(before, other, now)
    }

    invariant is_finding_overtime(found, pending, listings, before, first, now)

    if not unreached.swap_remove(name) { continue }
    listing = listings[name]
    if not listing.is_in_last_stretch(now) { continue }
    found.push(name)
    proof overtime_has_later_items(listings, before, first, now)
    pending.extend(listing.later_items())
  }

  prove covers_overtime(found, listings, before, first, now)
  proof overtime_is_least(found, listings, before, first, now)
  found
}
