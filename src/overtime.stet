// Proves that overtime does a waiting buyer no harm. Nothing calls this code.
part of market

// Takes a group whose items were all listed with one deadline and extension, and none of whose
// fallbacks was to close before the item that it leads. That's still so after a later command has
// closed what has expired and placed any bid. It starts out so, since a new listing has no leader.
pub fn keeps_fallbacks_open(
  edit market: Market,
  buyer: Name,
  choices: [Choice],
  group: List<Name>,
  listed: Listed,
  earlier: Moment,
  now: Moment,
) -> ProofOnly<Bool> fails nothing {
  proved require holds_ripple(market.listings, choices.map(choice => choice.listing))
  proved require earlier <= now and waits_safely(market.listings, group, listed, earlier)
  claim result

  market.close_expired(now)
  spec before = market.listings
  prove waits_safely(before, group, listed, now)
  market.place(buyer, choices, now) catch _ {
    return proof_only(waits_safely(market.listings, group, listed, now))
  }

  proof fallbacks_keep_up(market.listings, before, buyer, choices, group, listed, now)
  proof_only(waits_safely(market.listings, group, listed, now))
}

// Takes any two listings that were listed with one deadline and extension, whatever else is in a
// group with them. Whenever a group leads one and is waiting for the other, that one isn't to close
// first. That's still so after a later command has closed what has expired and placed any bid.
pub fn bid_keeps_waiting_items_open(
  edit market: Market,
  buyer: Name,
  choices: [Choice],
  pair: Pair,
  earlier: Moment,
  now: Moment,
) -> ProofOnly<Bool> fails nothing {
  proved require holds_ripple(market.listings, choices.map(choice => choice.listing))
  proved require earlier <= now and is_in_step(market.listings, pair, earlier)
  claim result

  market.close_expired(now)
  spec before = market.listings
  prove is_in_step(before, pair, now)
  market.place(buyer, choices, now) catch _ {
    return proof_only(is_in_step(market.listings, pair, now))
  }

  proof pair_keeps_up(market.listings, before, choices[0].listing, pair, now)
  proof_only(is_in_step(market.listings, pair, now))
}

// The same goes for any revision.
pub fn revision_keeps_waiting_items_open(
  edit market: Market,
  buyer: Name,
  led: Name,
  items: [Item],
  pair: Pair,
  earlier: Moment,
  now: Moment,
) -> ProofOnly<Bool> fails nothing {
  proved require holds_ripple(market.listings, revised_group(led, items))
  proved require earlier <= now and is_in_step(market.listings, pair, earlier)
  claim result

  market.close_expired(now)
  spec before = market.listings
  prove is_in_step(before, pair, now)
  market.revise(buyer, led, items, now) catch _ {
    return proof_only(is_in_step(market.listings, pair, now))
  }

  if items.any(item => item is :given(_)) {
    proof pair_keeps_up(market.listings, before, led, pair, now)
  } else {
    prove if is_fallback(pair.waiting, pair.led, market.listings) {
      is_fallback(pair.waiting, pair.led, before)
    }
  }

  proof_only(is_in_step(market.listings, pair, now))
}

// No withdrawal closes such a waiting item while the listing that its group leads is open, and both
// rules above still hold after one. The market has to have both listings of the pair.
pub fn withdrawal_keeps_waiting_items_open(
  edit market: Market,
  name: Name,
  pair: Pair,
  group: List<Name>,
  earlier: Moment,
  now: Moment,
) -> ProofOnly<Bool> fails nothing {
  proved require earlier <= now and is_in_step(market.listings, pair, earlier)
  claim result

  spec was_safe = waits_safely(market.listings, group, pair.listed, earlier)
  market.close_expired(now)
  spec before = market.listings
  market.withdraw(name, now) catch _ {}
  proof_only(
    is_in_step(market.listings, pair, now)
      and (if is_waiting(before, pair, now) { is_waiting(market.listings, pair, now) })
      and if was_safe { waits_safely(market.listings, group, pair.listed, now) }
  )
}

pub data Listed { deadline: Moment, extension: Duration }
pub data Pair { led: Name, waiting: Name, listed: Listed }

spec fn is_in_step(listings: Listings, pair: Pair, now: Moment) -> Bool {
  were_listed(listings, [pair.led, pair.waiting], pair.listed, now)
    and if is_fallback(pair.waiting, pair.led, listings)
        and listings.get(pair.waiting) is some(waiting)
        and waiting.is_open(now) {
          waiting.deadline >= listings[pair.led].deadline
        }
}

spec fn is_waiting(listings: Listings, pair: Pair, now: Moment) -> Bool {
  is_fallback(pair.waiting, pair.led, listings)
    and listings[pair.led].is_open(now)
    and listings.get(pair.waiting) is some(waiting)
    and waiting.is_open(now)
}

spec fn waits_safely(listings: Listings, group: List<Name>, listed: Listed, now: Moment) -> Bool {
  were_listed(listings, group, listed, now) and has_no_early_fallback(listings, group)
}

// Whether each item is as it could be at `now`, if it was listed like this.
spec fn were_listed(listings: Listings, group: List<Name>, listed: Listed, now: Moment) -> Bool {
  every name in group {
    if listings.get(name) is some(listing) {
      listing.terms.extension == listed.extension
        and listed.deadline <= listing.deadline <= max(listed.deadline, now + listed.extension)
        and (listing.terms.listed_until else listed.deadline) == listed.deadline
        and if listing.is_closed { listing.deadline <= now or listing.is_withdrawn }
    }
  }
}

spec fn has_no_early_fallback(listings: Listings, group: List<Name>) -> Bool {
  every led, listing in listings {
    every name, fallback in listings {
      if listing.lead?.bid.group == group and is_fallback(name, led, listings) {
        fallback.deadline >= listing.deadline and (listing.is_closed or not fallback.is_withdrawn)
      }
    }
  }
}
