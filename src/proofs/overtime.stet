// The steps behind overtime.stet's claims. None of this is built into the program.
part of market

// Whether the listings are as they were, but that some open ones have been extended.
spec fn has_extended(after: Listings, before: Listings, now: Moment) -> Bool {
  (every name: Name { after.has(name) == before.has(name) }) and every name, listing in after {
    before.get(name) is some(was) and listing.is_extension_of(was, now)
  }
}

spec fn extends_only_bid_on(after: Listings, before: Listings, first: Name) -> Bool {
  every name, listing in after {
    is_bid_on(name, after, before, first) or before.get(name)?.deadline == listing.deadline
  }
}

// Whether the two have the same leaders, prices, steps and histories.
spec fn have_same_bids(listings: Listings, twin: Listings) -> Bool {
  every name: Name {
    if listings.get(name) is some(listing) {
      twin.get(name) is some(other)
        and listing.terms == other.terms
        and listing.lead == other.lead
        and listing.history == other.history
    } else {
      not twin.has(name)
    }
  }
}

// Whether the two have the same deadlines, terms and histories, and the same listings are closed.
spec fn have_same_progress(listings: Listings, twin: Listings) -> Bool {
  every name: Name {
    if listings.get(name) is some(listing) {
      twin.get(name) is some(other)
        and listing.terms == other.terms
        and listing.deadline == other.deadline
        and listing.is_closed == other.is_closed
        and listing.history == other.history
    } else {
      not twin.has(name)
    }
  }
}

// Whether a search has met only listings in overtime, and will still come to all the rest.
spec fn is_finding_overtime(
  found: [Name],
  pending: [Name],
  after: Listings,
  before: Listings,
  first: Name,
  now: Moment,
) -> Bool {
  (every name in found {
    is_ending(before, name, now) and is_in_overtime(name, after, before, first, now)
  })
    and (every name in pending {
      if is_ending(before, name, now) { is_in_overtime(name, after, before, first, now) }
    })
    and (every name: Name {
      if is_ending(before, name, now) and is_bid_on(name, after, before, first) {
        found.has(name) or pending.has(name)
      }
    })
    and every led in found {
      every name: Name {
        if is_ending(before, name, now) and is_later_item(name, led, after) {
          found.has(name) or pending.has(name)
        }
      }
    }
}

proof fn overtime_has_bid_on(after: Listings, before: Listings, first: Name, now: Moment) {
  claim every name: Name {
    if is_ending(before, name, now) and is_bid_on(name, after, before, first) {
      is_in_overtime(name, after, before, first, now)
    }
  }
}

proof fn overtime_has_later_items(after: Listings, before: Listings, first: Name, now: Moment) {
  claim every led: Name {
    every name: Name {
      if is_in_overtime(led, after, before, first, now)
          and is_later_item(name, led, after)
          and is_ending(before, name, now) {
        is_in_overtime(name, after, before, first, now)
      }
    }
  }
}

proof fn overtime_is_least(
  names: List<Name>,
  after: Listings,
  before: Listings,
  first: Name,
  now: Moment,
) {
  require covers_overtime(names, after, before, first, now)
  claim every name: Name {
    if is_in_overtime(name, after, before, first, now) { names.has(name) }
  }
}

// Which listings are in overtime depends on nothing that's private but the leaders' groups.
proof fn overtime_agrees(
  after: Listings,
  before: Listings,
  twin_after: Listings,
  twin_before: Listings,
  first: Name,
  now: Moment,
) {
  require have_same_bids(after, twin_after) and have_same_progress(before, twin_before)
  claim every name: Name {
    is_in_overtime(name, after, before, first, now)
      == is_in_overtime(name, twin_after, twin_before, first, now)
  }

  prove every name: Name {
    is_ending(before, name, now) == is_ending(twin_before, name, now)
      and is_bid_on(name, after, before, first) == is_bid_on(name, twin_after, twin_before, first)
  }

  prove every led: Name {
    every name: Name {
      is_later_item(name, led, after) == is_later_item(name, led, twin_after)
    }
  }
}

proof fn extension_keeps_moves(
  after: Listings,
  rippled: Listings,
  before: Listings,
  bid: Bid,
  now: Moment,
) {
  require has_extended(after, rippled, now) and has_moved_on(rippled, before, bid, now)
  claim has_moved_on(after, before, bid, now)

  prove every index in 0..bid.group.size {
    (if is_lost(rippled, before, bid, index, now) { is_lost(after, before, bid, index, now) })
      and if leads_at(rippled, bid, index) { leads_at(after, bid, index) }
  }
}

proof fn extension_keeps_the_run(
  after: Listings,
  rippled: Listings,
  before: Listings,
  buyer: Name,
  choices: [Choice],
  now: Moment,
) {
  require have_same_bids(after, rippled)
  claim if has_run_group(rippled, before, buyer, choices, now) {
    has_run_group(after, before, buyer, choices, now)
  }

  first = new_bid(buyer, choices)
  prove every start: Listings {
    if has_rippled(rippled, start, first, now) { has_rippled(after, start, first, now) }
  }
}

// What holds when the ripple has ended still holds once the later items are extended.
proof fn extension_keeps_the_rest(
  after: Listings,
  rippled: Listings,
  before: Listings,
  buyer: Name,
  choices: [Choice],
  now: Moment,
) {
  require has_extended(after, rippled, now) and is_sound(rippled) and follows(rippled, before, now)
  require keeps_maximums(rippled, before, buyer, choices)
    and has_exact_prices(rippled, before, buyer, choices)
    and keeps_order(rippled, before, buyer, choices)
  require leaders_have_moved_on(rippled, before, now)
    and leaders_are_known(rippled, before, new_bid(buyer, choices))
  claim is_sound(after) and follows(after, before, now)
  claim keeps_maximums(after, before, buyer, choices)
  claim has_exact_prices(after, before, buyer, choices)
  claim keeps_order(after, before, buyer, choices)
  claim leaders_have_moved_on(after, before, now)
  claim leaders_are_known(after, before, new_bid(buyer, choices))
  claim every raised: Name? {
    records_late_raises(after, before, raised, now)
      == records_late_raises(rippled, before, raised, now)
  }

  claim if has_settled(rippled, buyer, choices) { has_settled(after, buyer, choices) }
  claim if has_run_group(rippled, before, buyer, choices, now) {
    has_run_group(after, before, buyer, choices, now)
  }

  extension_keeps_the_run(after, rippled, before, buyer, choices, now)
  prove every _, was in before {
    if was.lead is some(lead) { has_moved_on(after, before, lead.bid, now) }
  } by {
    if was.lead is some(lead) { extension_keeps_moves(after, rippled, before, lead.bid, now) }
  }
}

proof fn overtime_starts_late(after: Listings, before: Listings, first: Name, now: Moment) {
  claim if every name: Name {
    not (is_ending(before, name, now) and is_bid_on(name, after, before, first))
  } {
    every name: Name { not is_in_overtime(name, after, before, first, now) }
  }

  if covers_overtime([], after, before, first, now) {
    overtime_is_least([], after, before, first, now)
  }
}
