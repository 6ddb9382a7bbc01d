// Proves that overtime does a waiting buyer no harm. Nothing calls this code.
part of market

// Takes a group whose items were all listed with one deadline and extension, and none of whose
// fallbacks was to close before the item that it leads. That's still so after a later command has
// closed what has expired and placed any bid. It starts out so, since a new listing has no leader.
pub fn keeps_fallbacks_open(
  edit market: Market,
  buyer: Name,
  choices: [Choice],
  group: List<Name>,
  listed: Listed,
  earlier: Moment,
  now: Moment,
) -> ProofOnly<Bool> fails nothing {
  proved require holds_ripple(market.listings, choices.map(choice => choice.listing))
  proved require earlier <= now and waits_safely(market.listings, group, listed, earlier)
  claim result

  market.close_expired(now)
  spec before = market.listings
  prove waits_safely(before, group, listed, now)
  market.place(buyer, choices, now) catch _ {
    return proof_only(waits_safely(market.listings, group, listed, now))
  }

  proof fallbacks_keep_up(market.listings, before, buyer, choices, group, listed, now)
  proof_only(waits_safely(market.listings, group, listed, now))
}

pub data Listed { deadline: Moment, extension: Duration }

spec fn waits_safely(listings: Listings, group: List<Name>, listed: Listed, now: Moment) -> Bool {
  were_listed(listings, group, listed, now) and has_no_early_fallback(listings, group)
}

// Whether each item is as it could be at `now`, if it was listed like this.
spec fn were_listed(listings: Listings, group: List<Name>, listed: Listed, now: Moment) -> Bool {
  every name in group {
    if listings.get(name) is some(listing) {
      listing.terms.extension == listed.extension
        and listed.deadline <= listing.deadline <= max(listed.deadline, now + listed.extension)
        and if listing.is_closed { listing.deadline <= now }
    }
  }
}

spec fn has_no_early_fallback(listings: Listings, group: List<Name>) -> Bool {
  every led, listing in listings {
    every name, fallback in listings {
      if listing.lead?.bid.group == group and is_fallback(name, led, listings) {
        fallback.deadline >= listing.deadline
      }
    }
  }
}
