// The steps behind fallbacks.stet's claims. None of this is built into the program.
part of market

// Whether the listings are as they were, but that some open ones have been extended.
spec fn has_extended(after: Listings, before: Listings, now: Moment) -> Bool {
  (every name: Name { after.has(name) == before.has(name) }) and every name, listing in after {
    before.get(name) is some(was) and listing.is_extension_of(was, now)
  }
}

spec fn extends_only_bid_on(after: Listings, before: Listings, first: Name) -> Bool {
  every name, listing in after {
    is_bid_on(name, after, before, first) or before.get(name)?.deadline == listing.deadline
  }
}

// Whether the two have the same leaders, prices, steps and histories.
spec fn have_same_bids(listings: Listings, twin: Listings) -> Bool {
  every name: Name {
    if listings.get(name) is some(listing) {
      twin.get(name) is some(other)
        and listing.terms == other.terms
        and listing.lead == other.lead
        and listing.history == other.history
    } else {
      not twin.has(name)
    }
  }
}

// Whether the two have the same deadlines, terms and histories, and the same listings are closed.
spec fn have_same_progress(listings: Listings, twin: Listings) -> Bool {
  every name: Name {
    if listings.get(name) is some(listing) {
      twin.get(name) is some(other)
        and listing.terms == other.terms
        and listing.deadline == other.deadline
        and listing.is_closed == other.is_closed
        and listing.history == other.history
    } else {
      not twin.has(name)
    }
  }
}

// Whether a search has met only listings in overtime, and will still come to all the rest.
spec fn is_finding_overtime(
  found: [Name],
  pending: [Name],
  after: Listings,
  before: Listings,
  first: Name,
  now: Moment,
) -> Bool {
  (every name in found {
    is_ending(before, name, now) and is_in_overtime(name, after, before, first, now)
  })
    and (every name in pending {
      if is_ending(before, name, now) { is_in_overtime(name, after, before, first, now) }
    })
    and (every name: Name {
      if is_ending(before, name, now) and is_bid_on(name, after, before, first) {
        found.has(name) or pending.has(name)
      }
    })
    and every led in found {
      every name: Name {
        if is_ending(before, name, now) and is_fallback(name, led, after) {
          found.has(name) or pending.has(name)
        }
      }
    }
}

proof fn overtime_has_bid_on(after: Listings, before: Listings, first: Name, now: Moment) {
  claim every name: Name {
    if is_ending(before, name, now) and is_bid_on(name, after, before, first) {
      is_in_overtime(name, after, before, first, now)
    }
  }
}

proof fn overtime_has_fallbacks(after: Listings, before: Listings, first: Name, now: Moment) {
  claim every led: Name {
    every name: Name {
      if is_in_overtime(led, after, before, first, now)
          and is_fallback(name, led, after)
          and is_ending(before, name, now) {
        is_in_overtime(name, after, before, first, now)
      }
    }
  }
}

proof fn overtime_is_least(
  names: List<Name>,
  after: Listings,
  before: Listings,
  first: Name,
  now: Moment,
) {
  require covers_overtime(names, after, before, first, now)
  claim every name: Name {
    if is_in_overtime(name, after, before, first, now) { names.has(name) }
  }
}

// Which listings are in overtime depends on nothing that's private but the leaders' groups.
proof fn overtime_agrees(
  after: Listings,
  before: Listings,
  twin_after: Listings,
  twin_before: Listings,
  first: Name,
  now: Moment,
) {
  require have_same_bids(after, twin_after) and have_same_progress(before, twin_before)
  claim every name: Name {
    is_in_overtime(name, after, before, first, now)
      == is_in_overtime(name, twin_after, twin_before, first, now)
  }

  prove every name: Name {
    is_ending(before, name, now) == is_ending(twin_before, name, now)
      and is_bid_on(name, after, before, first) == is_bid_on(name, twin_after, twin_before, first)
  }

  prove every led: Name {
    every name: Name {
      is_fallback(name, led, after) == is_fallback(name, led, twin_after)
    }
  }
}

proof fn extension_keeps_moves(
  after: Listings,
  rippled: Listings,
  before: Listings,
  bid: Bid,
  now: Moment,
) {
  require has_extended(after, rippled, now) and has_moved_on(rippled, before, bid, now)
  claim has_moved_on(after, before, bid, now)

  prove every index in 0..bid.group.size {
    (if is_lost(rippled, before, bid, index, now) { is_lost(after, before, bid, index, now) })
      and if leads_at(rippled, bid, index) { leads_at(after, bid, index) }
  }
}

proof fn extension_keeps_the_run(
  after: Listings,
  rippled: Listings,
  before: Listings,
  buyer: Name,
  choices: [Choice],
  now: Moment,
) {
  require have_same_bids(after, rippled)
  claim if has_run_group(rippled, before, buyer, choices, now) {
    has_run_group(after, before, buyer, choices, now)
  }

  first = new_bid(buyer, choices)
  prove every start: Listings {
    if has_rippled(rippled, start, first, now) { has_rippled(after, start, first, now) }
  }
}

// What holds when the ripple has ended still holds once the fallbacks are extended.
proof fn extension_keeps_the_rest(
  after: Listings,
  rippled: Listings,
  before: Listings,
  buyer: Name,
  choices: [Choice],
  now: Moment,
) {
  require has_extended(after, rippled, now) and is_sound(rippled) and follows(rippled, before, now)
  require keeps_maximums(rippled, before, buyer, choices)
    and has_exact_prices(rippled, before, buyer, choices)
    and keeps_order(rippled, before, buyer, choices)
  require leaders_have_moved_on(rippled, before, now)
    and leaders_are_known(rippled, before, new_bid(buyer, choices))
  claim is_sound(after) and follows(after, before, now)
  claim keeps_maximums(after, before, buyer, choices)
  claim has_exact_prices(after, before, buyer, choices)
  claim keeps_order(after, before, buyer, choices)
  claim leaders_have_moved_on(after, before, now)
  claim leaders_are_known(after, before, new_bid(buyer, choices))
  claim every raised: Name? {
    records_late_raises(after, before, raised, now)
      == records_late_raises(rippled, before, raised, now)
  }

  claim if has_settled(rippled, buyer, choices) { has_settled(after, buyer, choices) }
  claim if has_run_group(rippled, before, buyer, choices, now) {
    has_run_group(after, before, buyer, choices, now)
  }

  extension_keeps_the_run(after, rippled, before, buyer, choices, now)
  prove every _, was in before {
    if was.lead is some(lead) { has_moved_on(after, before, lead.bid, now) }
  } by {
    if was.lead is some(lead) { extension_keeps_moves(after, rippled, before, lead.bid, now) }
  }
}

// A group that leads an open listing has either just been accepted, or led an open one before.
proof fn later_items_stay_open(
  after: Listings,
  before: Listings,
  buyer: Name,
  choices: [Choice],
  group: List<Name>,
  now: Moment,
) {
  require is_sound(before) and is_sound(after) and follows(after, before, now)
  require has_open_later_items(before, group, now)
  require leaders_are_known(after, before, new_bid(buyer, choices))
  require is_acceptable(before, buyer, choices, now)
    or every name, listing in after { before.get(name)?.lead == listing.lead }
  claim has_open_later_items(after, group, now)

  prove every led, listing in after {
    every name, later in after {
      if listing.lead?.bid.group == group
          and listing.is_open(now)
          and is_fallback(name, led, after) {
        later.is_open(now)
      }
    }
  } by {
    if listing.lead != before[led].lead and listing.lead is some(lead) {
      prove every source, was in before {
        if was.lead is some(earlier) and continues(lead.bid, earlier.bid) {
          before[name].is_open(now)
        }
      } by {
        prove group.has(source) and group.has(name)
        prove was.is_open(now)
        prove is_fallback(name, source, before)
      }
    }

    prove before[name].is_open(now)
  }
}

// A listing that isn't in its last stretch has never been extended, so it can't be ahead.
proof fn pair_keeps_up(after: Listings, before: Listings, first: Name, pair: Pair, now: Moment) {
  require is_in_step(before, pair, now) and has_exact_deadlines(after, before, first, now)
  require every name: Name { after.has(name) == before.has(name) }
  require every name, listing in after {
    before.get(name) is some(was)
      and listing.terms == was.terms
      and listing.is_closed == was.is_closed
      and listing.is_withdrawn == was.is_withdrawn
      and (listing.lead == was.lead or (was.is_open(now) and is_bid_on(name, after, before, first)))
  }

  claim is_in_step(after, pair, now)

  overtime_has_fallbacks(after, before, first, now)
  overtime_is_ending(after, before, first, now)
}

proof fn overtime_is_ending(after: Listings, before: Listings, first: Name, now: Moment) {
  claim every name: Name {
    if is_in_overtime(name, after, before, first, now) { is_ending(before, name, now) }
  }

  overtime_is_least(
    before.keys().filter(name => is_ending(before, name, now)),
    after,
    before,
    first,
    now,
  )
}

proof fn overtime_starts_late(after: Listings, before: Listings, first: Name, now: Moment) {
  claim if every name: Name {
    not (is_ending(before, name, now) and is_bid_on(name, after, before, first))
  } {
    every name: Name { not is_in_overtime(name, after, before, first, now) }
  }

  if covers_overtime([], after, before, first, now) {
    overtime_is_least([], after, before, first, now)
  }
}
