// The steps behind waiting_items.stet's claims. None of this is built into the program.
part of market

// A listing that isn't in its last stretch has never been extended, so it can't be ahead.
proof fn pair_keeps_up(after: Listings, before: Listings, first: Name, pair: Pair, now: Moment) {
  require is_in_step(before, pair, now) and has_exact_deadlines(after, before, first, now)
  require every name: Name { after.has(name) == before.has(name) }
  require every name, listing in after {
    before.get(name) is some(was)
      and listing.terms == was.terms
      and listing.is_closed == was.is_closed
      and listing.is_withdrawn == was.is_withdrawn
      and (listing.lead == was.lead or (was.is_open(now) and is_bid_on(name, after, before, first)))
  }

  claim is_in_step(after, pair, now)

  overtime_has_later_items(after, before, first, now)
  overtime_is_ending(after, before, first, now)
}

proof fn overtime_is_ending(after: Listings, before: Listings, first: Name, now: Moment) {
  claim every name: Name {
    if is_in_overtime(name, after, before, first, now) { is_ending(before, name, now) }
  }

  overtime_is_least(
    before.keys().filter(name => is_ending(before, name, now)),
    after,
    before,
    first,
    now,
  )
}

// A group that leads an open listing has either just been accepted, or led an open one before.
proof fn later_items_stay_open(
  after: Listings,
  before: Listings,
  buyer: Name,
  choices: [Choice],
  group: List<Name>,
  now: Moment,
) {
  require is_sound(before) and is_sound(after) and follows(after, before, now)
  require has_open_later_items(before, group, now)
  require leaders_are_known(after, before, new_bid(buyer, choices))
  require is_acceptable(before, buyer, choices, now)
    or every name, listing in after { before.get(name)?.lead == listing.lead }
  claim has_open_later_items(after, group, now)

  prove every led, listing in after {
    every name, later in after {
      if listing.lead?.bid.group == group
          and listing.is_open(now)
          and is_later_item(name, led, after) {
        later.is_open(now)
      }
    }
  } by {
    if listing.lead != before[led].lead and listing.lead is some(lead) {
      prove every source, was in before {
        if was.lead is some(earlier) and continues(lead.bid, earlier.bid) {
          before[name].is_open(now)
        }
      } by {
        prove group.has(source) and group.has(name)
        prove was.is_open(now)
        prove is_later_item(name, source, before)
      }
    }

    prove before[name].is_open(now)
  }
}
