// Proves that no bid or revision gives away a maximum that hasn't been reached. Nothing calls this
// code.
part of market

// Places a bid in two markets that differ only in maximums, the bid's own included, which are still
// a step or more above the price afterward. Both accept it or both refuse it, and they end up with
// the same leaders, prices, histories and deadlines.
// - The exception is a raise, which one market may accept and the other refuse.
// - The words of a refusal, a receipt or a result are only tested.
pub fn hides_unreached_maximums(
  edit market: Market,
  edit twin: Market,
  buyer: Name,
  choices: [Choice],
  twin_choices: [Choice],
  now: Moment,
) -> ProofOnly<Bool> fails nothing {
  proved require holds_ripple(market.listings, choices.map(choice => choice.listing))
  proved require holds_ripple(twin.listings, twin_choices.map(choice => choice.listing))
  claim result

  spec before = market.listings
  spec twin_before = twin.listings
  var is_accepted = true, is_twin_accepted = true
  market.place(buyer, choices, now) catch _ { is_accepted = false }
  twin.place(buyer, twin_choices, now) catch _ { is_twin_accepted = false }

  proof groups_agree(
    market.listings, before, twin.listings, twin_before, buyer, choices, twin_choices, now,
  )
  proof if choices.size > 0 {
    deadlines_agree(market.listings, before, twin.listings, twin_before, choices[0].listing, now)
  }

  proof_only(
    if are_twins(before, twin_before, market.listings)
        and are_twin_choices(choices, twin_choices, market.listings) {
      if is_accepted == is_twin_accepted {
        look_alike(market.listings, twin.listings)
      } else {
        choices is [choice] and before.get(choice.listing)?.lead?.bid.buyer == buyer
      }
    }
  )
}

// Makes a revision in two markets that differ in any maximums at all, and whose own maximums differ
// where they meet the asking price. Both accept it or both refuse it, and they still look alike.
pub fn revision_hides_maximums(
  edit market: Market,
  edit twin: Market,
  buyer: Name,
  led: Name,
  items: [Item],
  twin_items: [Item],
  now: Moment,
) -> ProofOnly<Bool> fails nothing {
  proved require holds_ripple(market.listings, revised_group(led, items))
  proved require holds_ripple(twin.listings, revised_group(led, twin_items))
  proved require look_alike(market.listings, twin.listings)
  proved require every name, listing in market.listings {
    listing.has_offer(buyer) == twin.listings[name].has_offer(buyer)
  }

  proved require are_twin_items(items, twin_items, market.listings)
  claim result

  spec before = market.listings
  spec twin_before = twin.listings
  var is_accepted = true, is_twin_accepted = true
  market.revise(buyer, led, items, now) catch _ { is_accepted = false }
  twin.revise(buyer, led, twin_items, now) catch _ { is_twin_accepted = false }

  proof checks_agree(before, twin_before, buyer, led, items, twin_items, now)
  proof if is_accepted {
    regroupings_agree(market.listings, before, twin.listings, twin_before, led, items, twin_items)
    deadlines_agree(market.listings, before, twin.listings, twin_before, led, now)
  }

  proof_only(is_accepted == is_twin_accepted and look_alike(market.listings, twin.listings))
}

// Whether all that's public is the same.
spec fn look_alike(listings: Listings, twin: Listings) -> Bool {
  every name: Name {
    if listings.get(name) is some(listing) {
      twin.get(name) is some(other) and listing.looks_like(other)
    } else {
      not twin.has(name)
    }
  }
}

// Whether the two differ only in maximums that could still meet the asking prices in `end`.
spec fn are_twins(listings: Listings, twin: Listings, end: Listings) -> Bool {
  look_alike(listings, twin) and every name, listing in listings {
    twin.get(name) is some(other)
      and end.get(name) is some(last)
      and listing.has_same_offers_below(other, last.asking_price())
  }
}

spec fn are_twin_choices(choices: [Choice], twin: [Choice], end: Listings) -> Bool {
  choices.size == twin.size and every index, choice in choices {
    choice.listing == twin[index].listing
      and (choice.maximum == twin[index].maximum
        or (end.get(choice.listing) is some(last)
          and min(choice.maximum, twin[index].maximum) >= last.asking_price()))
  }
}

spec fn are_twin_items(items: [Item], twin: [Item], listings: Listings) -> Bool {
  items.size == twin.size and every index, item in items {
    item == twin[index]
      or (item is :given(mine)
        and twin[index] is :given(theirs)
        and mine.listing == theirs.listing
        and listings.get(mine.listing) is some(listing)
        and min(mine.maximum, theirs.maximum) >= listing.asking_price())
  }
}
