// The steps behind market.stet's claims. None of this is built into the program.
part of market

proof fn nobody_leads_twice(listings: Listings) {
  require is_sound(listings)
  claim every name, listing in listings {
    if listing.lead is some(lead) {
      lead.bid.group.has(name) and every other in lead.bid.group {
        other == name
          or not (listings.get(other) is some(found) and found.is_led_by(lead.bid.buyer))
      }
    }
  }
}

// Whether a bid that leads nowhere could take the lead anywhere in its group.
spec fn is_free(listings: Listings, bid: Bid) -> Bool {
  has_offers(listings, bid) and every _, listing in listings { is_apart(listing, bid) }
}

spec fn follows_contests(after: Listings, before: Listings, now: Moment) -> Bool {
  every name: Name {
    if before.get(name) is some(was) {
      after.get(name) is some(listing) and listing.follows_contests(was, now)
    } else {
      not after.has(name)
    }
  }
}

// Whether the listings are as they were, but for the buyer's new offers.
spec fn has_added(after: Listings, before: Listings, buyer: Name, choices: [Choice]) -> Bool {
  (every name: Name { after.has(name) == before.has(name) })
    and keeps_maximums(after, before, buyer, choices)
    and keeps_order(after, before, buyer, choices)
    and every name, listing in after {
      before.get(name) is some(was)
        and listing.looks_like(was)
        and (every other: Name { not was.has_offer(other) or listing.has_offer(other) })
        and (listing.has_offer(buyer) or not choices.any(choice => choice.listing == name))
    }
}

// Whether the listings are as they were, but that the buyer has no offer on these that are open.
spec fn has_removed(after: Listings, before: Listings, buyer: Name, names: [Name]) -> Bool {
  (every name: Name { after.has(name) == before.has(name) }) and every name, listing in after {
    before.get(name) is some(was)
      and if names.has(name) and not was.is_closed {
        listing.looks_like(was)
          and not listing.has_offer(buyer)
          and every other: Name { other == buyer or listing.has_same_offer(was, other) }
      } else {
        identical(listing, was)
      }
  }
}

// Whether the listings are as they were, but for offers that are gone.
spec fn has_dropped(after: Listings, before: Listings) -> Bool {
  (every name: Name { after.has(name) == before.has(name) }) and every name, listing in after {
    before.get(name) is some(was)
      and listing.looks_like(was)
      and every buyer: Name { listing.keeps_offer(was, buyer) }
  }
}

spec fn holds_group(listings: Listings, bid: Bid) -> Bool {
  every name in bid.group { listings.has(name) }
}

spec fn moves_left(bid: Bid) -> Int { max(bid.group.size - bid.position, 0) }

spec fn leaders_moves_left(listings: Listings) -> Int {
  listings.values()
    .sum(listing => if listing.lead is some(lead) { moves_left(lead.bid) } else { 0 })
}

spec fn can_bid(listings: Listings, bid: Bid, now: Moment) -> Bool {
  bid.position < bid.group.size
    and listings.get(bid.group[bid.position]) is some(listing)
    and listing.is_open(now)
    and listing.maximum_of(bid.buyer) is some(maximum)
    and maximum >= listing.asking_price()
}

// Whether the listing that the bid was about to enter has been extended, and has answered it.
spec fn has_counted(after: Listings, before: Listings, bid: Bid, now: Moment) -> Bool {
  bid.group.get(bid.position) is some(name)
    and before.get(name)?.maximum_of(bid.buyer) is some(maximum)
    and is_extended(after, name, now)
    and is_answered(after, bid.buyer, Choice { listing: name, maximum })
}

spec fn has_same_offers(after: Listings, before: Listings) -> Bool {
  (every name: Name { after.has(name) == before.has(name) }) and every name, listing in after {
    before.get(name) is some(was) and listing.has_same_offers(was)
  }
}

// What one contest does. `bid` entered it, and `next` is the loser, moved on by one listing.
spec fn is_contest(after: Listings, before: Listings, bid: Bid, next: Bid?, now: Moment) -> Bool {
  opaque
  name = bid.group.get(bid.position) else return false
  was = before.get(name) else return false
  listing = after.get(name) else return false
  (every other: Name {
    other == name or identical(after.get(other), before.get(other))
  })
    and listing.has_same_offers(was)
    and (if was.is_closed or now >= was.deadline { identical(listing, was) })
    and (every buyer: Name {
      not was.has_outbid(was, buyer) or listing.has_outbid(was, buyer)
    })
    and if next is some(loser) {
      is_lost(after, before, loser, loser.position - 1, now)
        and ((is_at(loser, bid, bid.position + 1) and listing.lead?.bid == was.lead?.bid)
          or (was.lead is some(lead)
            and is_at(loser, lead.bid, lead.bid.position + 1)
            and listing.lead?.bid == bid))
    } else {
      was.lead is none and listing.lead?.bid == bid
    }
}

// Whether the bid has lost each listing before `stop`, and leads that one or is about to enter it.
spec fn has_reached(
  after: Listings,
  start: Listings,
  bid: Bid,
  stop: Int,
  moving: Bid?,
  now: Moment,
) -> Bool {
  (every index in bid.position..stop { is_lost(after, start, bid, index, now) })
    and (stop == bid.group.size
      or leads_at(after, bid, stop)
      or (moving is some(other) and is_at(other, bid, stop)))
}

// `has_moved_on`, in the middle of a ripple that began with `start`, while `moving` leads nothing.
spec fn is_moving_on(
  after: Listings,
  start: Listings,
  bid: Bid,
  moving: Bid?,
  now: Moment,
) -> Bool {
  any stop in bid.position..=bid.group.size { has_reached(after, start, bid, stop, moving, now) }
}

spec fn are_moving_on(
  after: Listings,
  start: Listings,
  first: Bid,
  moving: Bid?,
  now: Moment,
) -> Bool {
  opaque
  is_moving_on(after, start, first, moving, now) and every _, was in start {
    if was.lead is some(lead) { is_moving_on(after, start, lead.bid, moving, now) }
  }
}

proof fn all_start_moving(start: Listings, first: Bid, now: Moment) {
  require is_sound(start) and first.position <= first.group.size
  claim are_moving_on(start, start, first, first, now)
}

// A contest leaves a bid where it had stopped, or else the bid has just lost that listing.
proof fn keeps_moving(
  after: Listings,
  before: Listings,
  start: Listings,
  bid: Bid,
  entered: Bid,
  next: Bid?,
  now: Moment,
) {
  require has_same_offers(before, start) and is_contest(after, before, entered, next, now)
  require is_moving_on(before, start, bid, entered, now)
  claim is_moving_on(after, start, bid, next, now)

  prove every stop in bid.position..=bid.group.size {
    if has_reached(before, start, bid, stop, entered, now) {
      is_moving_on(after, start, bid, next, now)
    }
  } by {
    prove every index in bid.position..stop { is_lost(after, start, bid, index, now) }
    if stop < bid.group.size and next is some(loser) and is_at(loser, bid, stop + 1) {
      prove is_lost(after, start, bid, stop, now)
    }
  }
}

proof fn all_keep_moving(
  after: Listings,
  before: Listings,
  start: Listings,
  first: Bid,
  entered: Bid,
  next: Bid?,
  now: Moment,
) {
  require has_same_offers(before, start) and is_contest(after, before, entered, next, now)
  require are_moving_on(before, start, first, entered, now)
  claim are_moving_on(after, start, first, next, now)

  keeps_moving(after, before, start, first, entered, next, now)
  prove every _, was in start {
    if was.lead is some(lead) { is_moving_on(after, start, lead.bid, next, now) }
  } by {
    if was.lead is some(lead) {
      keeps_moving(after, before, start, lead.bid, entered, next, now)
    }
  }
}

// Once no bid has a listing left to enter, dropping the last loser's offers changes nobody's stop.
proof fn has_stopped(
  after: Listings,
  before: Listings,
  start: Listings,
  bid: Bid,
  last: Bid?,
  now: Moment,
) {
  require has_dropped(after, before)
    and if last is some(loser) { loser.position >= loser.group.size }
  require is_moving_on(before, start, bid, last, now)
  claim has_moved_on(after, start, bid, now)

  prove every stop in bid.position..=bid.group.size {
    if has_reached(before, start, bid, stop, last, now) { has_moved_on(after, start, bid, now) }
  } by {
    prove every index in bid.position..stop { is_lost(after, start, bid, index, now) }
    prove stop == bid.group.size or leads_at(after, bid, stop)
  }
}

proof fn all_have_stopped(
  after: Listings,
  before: Listings,
  start: Listings,
  first: Bid,
  last: Bid?,
  now: Moment,
) {
  require has_dropped(after, before)
    and if last is some(loser) { loser.position >= loser.group.size }
  require are_moving_on(before, start, first, last, now)
  claim has_moved_on(after, start, first, now) and leaders_have_moved_on(after, start, now)

  has_stopped(after, before, start, first, last, now)
  prove every _, was in start {
    if was.lead is some(lead) { has_moved_on(after, start, lead.bid, now) }
  } by {
    if was.lead is some(lead) { has_stopped(after, before, start, lead.bid, last, now) }
  }
}

proof fn leaders_stay(after: Listings, before: Listings, now: Moment) {
  require is_sound(before) and every name, was in before {
    after.get(name) is some(listing) and listing.lead == was.lead
  }

  claim leaders_have_moved_on(after, before, now)
}

// A ripple starts once the new offers are added. These two restate its end for a whole bid.
proof fn new_bid_settles(
  after: Listings,
  start: Listings,
  buyer: Name,
  choices: [Choice],
  now: Moment,
) {
  require follows_contests(after, start, now)
    and has_moved_on(after, start, new_bid(buyer, choices), now)
  require every choice in choices {
    start.get(choice.listing) is some(listing)
      and listing.is_open(now)
      and listing.maximum_of(buyer) == choice.maximum
  }

  claim has_settled(after, buyer, choices)
}

proof fn leaders_move_on_from_before(
  after: Listings,
  start: Listings,
  before: Listings,
  buyer: Name,
  choices: [Choice],
  now: Moment,
) {
  require is_sound(before) and is_acceptable(before, buyer, choices, now)
  require has_added(start, before, buyer, choices) and leaders_have_moved_on(after, start, now)
  claim leaders_have_moved_on(after, before, now)

  prove every name, was in before {
    if was.lead is some(lead) { has_moved_on(after, before, lead.bid, now) }
  } by {
    if was.lead is some(lead) {
      prove start[name].lead == lead
      prove has_moved_on(after, start, lead.bid, now)
      prove every index in 0..lead.bid.group.size {
        if is_lost(after, start, lead.bid, index, now) {
          is_lost(after, before, lead.bid, index, now)
        }
      }
    }
  }
}

// No leader needs the offers of a bid that leads nothing.
proof fn dropping_is_sound(after: Listings, before: Listings, bid: Bid) {
  require is_sound(before) and is_free(before, bid)
  require has_removed(after, before, bid.buyer, bid.group)
  claim is_sound(after) and has_dropped(after, before)
}

// What holds after the last contest still holds once the loser's offers are dropped.
proof fn dropping_keeps_the_rest(
  after: Listings,
  before: Listings,
  start: Listings,
  first: Bid,
  now: Moment,
) {
  require has_dropped(after, before)
    and has_same_offers(before, start)
    and follows_contests(before, start, now)
  require has_exact_prices(before, start, first.buyer, [])
    and leaders_are_known(before, start, first)
  claim follows_contests(after, start, now) and keeps_order(after, start, first.buyer, [])
  claim has_exact_prices(after, start, first.buyer, []) and leaders_are_known(after, start, first)
  claim if has_counted(before, start, first, now) { has_counted(after, start, first, now) }
}

proof fn prices_carry_over(
  after: Listings,
  before: Listings,
  start: Listings,
  buyer: Name,
  now: Moment,
) {
  require follows_contests(after, before, now)
    and has_same_offers(after, before)
    and has_same_offers(before, start)
  require has_exact_prices(after, before, buyer, []) and has_exact_prices(before, start, buyer, [])
  claim has_exact_prices(after, start, buyer, [])
}
