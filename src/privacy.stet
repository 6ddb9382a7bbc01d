// Proves that a bid gives away no maximum that it doesn't reach. Nothing calls this code.
part of market

// Places a bid in two markets that differ only in maximums, the bid's own included, which are still
// a step or more above the price afterward. Both accept it or both refuse it, and they end up with
// the same leaders, prices, histories and deadlines.
// - The exception is a raise, which one market may accept and the other refuse.
// - The words of a refusal, a receipt or a result are only tested.
pub fn hides_unreached_maximums(
  edit market: Market,
  edit twin: Market,
  buyer: Name,
  choices: [Choice],
  twin_choices: [Choice],
  now: Moment,
) -> ProofOnly<Bool> fails nothing {
  proved require holds_ripple(market.listings, choices.map(choice => choice.listing))
  proved require holds_ripple(twin.listings, twin_choices.map(choice => choice.listing))
  claim result

  spec before = market.listings
  spec twin_before = twin.listings
  var is_accepted = true, is_twin_accepted = true
  market.place(buyer, choices, now) catch _ { is_accepted = false }
  twin.place(buyer, twin_choices, now) catch _ { is_twin_accepted = false }

  proof groups_agree(
    market.listings, before, twin.listings, twin_before, buyer, choices, twin_choices, now,
  )
  proof if choices.size > 0 {
    deadlines_agree(market.listings, before, twin.listings, twin_before, choices[0].listing, now)
  }

  proof_only(
    if are_twins(before, twin_before, market.listings)
        and are_twin_choices(choices, twin_choices, market.listings) {
      if is_accepted == is_twin_accepted {
        look_alike(market.listings, twin.listings)
      } else {
        choices is [choice] and before.get(choice.listing)?.lead?.bid.buyer == buyer
      }
    }
  )
}

// Whether all that's public is the same.
spec fn look_alike(listings: Listings, twin: Listings) -> Bool {
  every name: Name {
    if listings.get(name) is some(listing) {
      twin.get(name) is some(other) and listing.looks_like(other)
    } else {
      not twin.has(name)
    }
  }
}

// Whether the two differ only in maximums that could still meet the asking prices in `end`.
spec fn are_twins(listings: Listings, twin: Listings, end: Listings) -> Bool {
  look_alike(listings, twin) and every name, listing in listings {
    twin.get(name) is some(other)
      and end.get(name) is some(last)
      and listing.has_same_offers_below(other, last.asking_price())
  }
}

spec fn are_twin_choices(choices: [Choice], twin: [Choice], end: Listings) -> Bool {
  choices.size == twin.size and every index, choice in choices {
    choice.listing == twin[index].listing
      and (choice.maximum == twin[index].maximum
        or (end.get(choice.listing) is some(last)
          and min(choice.maximum, twin[index].maximum) >= last.asking_price()))
  }
}
