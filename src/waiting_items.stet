// Proves rule 7 in NOTES.md: a waiting item, which is a later item that's still open, never closes
// before a like listing that its group leads. Nothing calls this code.
part of market

// Takes any two listings that were listed with one deadline and extension, whatever else is in a
// group with them. Whenever a group leads one and is waiting for the other, that one isn't to close
// first. That's still so after a later command has closed what has expired and placed any bid.
pub fn bid_keeps_waiting_items_open(
  edit market: Market,
  buyer: Name,
  choices: [Choice],
  pair: Pair,
  earlier: Moment,
  now: Moment,
) -> ProofOnly<Bool> fails nothing {
  proved require holds_ripple(market.listings, choices.map(choice => choice.listing))
  proved require earlier <= now and is_in_step(market.listings, pair, earlier)
  claim result

  market.close_expired(now)
  spec before = market.listings
  prove is_in_step(before, pair, now)
  market.place(buyer, choices, now) catch _ {
    return proof_only(is_in_step(market.listings, pair, now))
  }

  proof pair_keeps_up(market.listings, before, choices[0].listing, pair, now)
  proof_only(is_in_step(market.listings, pair, now))
}

// The same goes for any revision.
pub fn revision_keeps_waiting_items_open(
  edit market: Market,
  buyer: Name,
  led: Name,
  items: [Item],
  pair: Pair,
  earlier: Moment,
  now: Moment,
) -> ProofOnly<Bool> fails nothing {
  proved require holds_ripple(market.listings, revised_group(led, items))
  proved require earlier <= now and is_in_step(market.listings, pair, earlier)
  claim result

  market.close_expired(now)
  spec before = market.listings
  prove is_in_step(before, pair, now)
  market.revise(buyer, led, items, now) catch _ {
    return proof_only(is_in_step(market.listings, pair, now))
  }

  if items.any(item => item is :given(_)) {
    proof pair_keeps_up(market.listings, before, led, pair, now)
  } else {
    prove if is_later_item(pair.waiting, pair.led, market.listings) {
      is_later_item(pair.waiting, pair.led, before)
    }
  }

  proof_only(is_in_step(market.listings, pair, now))
}

// No withdrawal closes such a waiting item while the listing that its group leads is open, and the
// rule above still holds after one. The market has to have both listings of the pair.
pub fn withdrawal_keeps_waiting_items_open(
  edit market: Market,
  name: Name,
  pair: Pair,
  earlier: Moment,
  now: Moment,
) -> ProofOnly<Bool> fails nothing {
  proved require earlier <= now and is_in_step(market.listings, pair, earlier)
  claim result

  market.close_expired(now)
  spec before = market.listings
  market.withdraw(name, now) catch _ {}
  proof_only(
    is_in_step(market.listings, pair, now)
      and (if is_waiting(before, pair, now) { is_waiting(market.listings, pair, now) })
  )
}

// The claims above are about a later item that's still open. They would let a group move on to a
// listing whose later items had closed already. This adds that it can't if all of its items are
// alike: for as long as it leads an open listing, every later item is open. A revision can only
// name open items, and a withdrawal is covered above.
pub fn bid_leaves_no_later_item_closed(
  edit market: Market,
  buyer: Name,
  choices: [Choice],
  group: List<Name>,
  listed: Listed,
  earlier: Moment,
  now: Moment,
) -> ProofOnly<Bool> fails nothing {
  proved require holds_ripple(market.listings, choices.map(choice => choice.listing))
  proved require earlier <= now and has_open_later_items(market.listings, group, earlier)
  proved require every led in group {
    every waiting in group {
      is_in_step(market.listings, Pair { led, waiting, listed }, earlier)
    }
  }

  claim result

  market.close_expired(now)
  spec before = market.listings
  prove has_open_later_items(before, group, now)
  market.place(buyer, choices, now) catch _ {
    return proof_only(has_open_later_items(market.listings, group, now))
  }

  proof later_items_stay_open(market.listings, before, buyer, choices, group, now)
  proof_only(has_open_later_items(market.listings, group, now))
}

pub data Listed { deadline: Moment, extension: Duration }
pub data Pair { led: Name, waiting: Name, listed: Listed }

spec fn is_in_step(listings: Listings, pair: Pair, now: Moment) -> Bool {
  were_listed(listings, [pair.led, pair.waiting], pair.listed, now)
    and if is_later_item(pair.waiting, pair.led, listings)
        and listings.get(pair.waiting) is some(waiting)
        and waiting.is_open(now) {
          waiting.deadline >= listings[pair.led].deadline
        }
}

spec fn is_waiting(listings: Listings, pair: Pair, now: Moment) -> Bool {
  is_later_item(pair.waiting, pair.led, listings)
    and listings[pair.led].is_open(now)
    and listings.get(pair.waiting) is some(waiting)
    and waiting.is_open(now)
}

// Whether each item is as it could be at `now`, if it was listed like this.
spec fn were_listed(listings: Listings, group: List<Name>, listed: Listed, now: Moment) -> Bool {
  every name in group {
    if listings.get(name) is some(listing) {
      listing.terms.extension == listed.extension
        and listed.deadline <= listing.deadline <= max(listed.deadline, now + listed.extension)
        and (listing.terms.listed_until else listed.deadline) == listed.deadline
        and if listing.is_closed { listing.deadline <= now or listing.is_withdrawn }
    }
  }
}

spec fn has_open_later_items(listings: Listings, group: List<Name>, now: Moment) -> Bool {
  every led, listing in listings {
    every name, later in listings {
      if listing.lead?.bid.group == group
          and listing.is_open(now)
          and is_later_item(name, led, listings) {
        later.is_open(now)
      }
    }
  }
}
