// The steps behind revision.stet's claims. None of this is built into the program.
part of market

spec fn has_no_repeats(items: [Item]) -> Bool {
  every index, item in items {
    every earlier in 0..index { items[earlier].listing() != item.listing() }
  }
}

// The offers that were left out have been removed, and then the items' choices have been added.
proof fn offers_are_revised(
  after: Listings,
  between: Listings,
  before: Listings,
  buyer: Name,
  led: Name,
  items: [Item],
  left_out: [Name],
  choices: [Choice],
) {
  require has_removed(between, before, buyer, left_out)
    and has_added(after, between, buyer, choices)
  require has_no_repeats(items)
  require every choice: Choice { choices.has(choice) == items.has(:given(choice)) }
  require every name: Name {
    left_out.has(name)
      == (name != led and is_member(name, led, before) and not is_named(items, name))
  }

  claim has_revised_offers(after, before, buyer, led, items)

  prove every name, listing in after {
    every other: Name {
      other == buyer or listing.has_same_offer(between[name], other)
    }
  }

  prove every name, listing in after {
    listing.has_same_offer(between[name], buyer)
      or any item in items { item is :given(choice) and choice.listing == name }
  }

  prove every item in items {
    if item is :given(choice) and after.get(choice.listing) is some(listing) {
      identical(between[choice.listing], before[choice.listing])
        and listing.has_offer(buyer)
        and listing.is_last_in_line(between[choice.listing], buyer, choice.maximum)
    }
  }
}

// An item that isn't in the old group has no offer of the buyer's, so it's in none of their others.
proof fn regrouping_is_sound(
  after: Listings,
  before: Listings,
  buyer: Name,
  led: Name,
  items: [Item],
  now: Moment,
) {
  require is_sound(before) and holds_ripple(before, [])
  require is_valid_revision(before, buyer, led, items, now)
  require has_regrouped(after, before, led, items)
  require has_revised_offers(after, before, buyer, led, items)
  claim is_sound(after) and holds_ripple(after, [])

  if after[led].lead is some(lead) {
    prove every name in lead.bid.group { name == led or is_named(items, name) }
    prove every name in lead.bid.group {
      after.has(name)
        and after[name].has_offer(buyer)
        and (is_member(name, led, before) or not before[name].has_offer(buyer))
    }

    prove every name, listing in after { name == led or is_apart(listing, lead.bid) }
  }
}

proof fn checks_agree(
  listings: Listings,
  twin: Listings,
  buyer: Name,
  led: Name,
  items: [Item],
  twin_items: [Item],
  now: Moment,
) {
  require look_alike(listings, twin) and are_twin_items(items, twin_items, listings)
  require every name, listing in listings {
    listing.has_offer(buyer) == twin[name].has_offer(buyer)
  }

  claim gives_maximum(items) == gives_maximum(twin_items)
  claim is_revisable(listings, buyer, led, items, now)
    == is_revisable(twin, buyer, led, twin_items, now)

  prove every index in 0..items.size {
    is_valid_item(listings, buyer, led, items, index, now)
      == is_valid_item(twin, buyer, led, twin_items, index, now)
  }
}

proof fn regroupings_agree(
  after: Listings,
  before: Listings,
  twin_after: Listings,
  twin_before: Listings,
  led: Name,
  items: [Item],
  twin_items: [Item],
) {
  require look_alike(before, twin_before) and are_twin_items(items, twin_items, before)
  require has_regrouped(after, before, led, items)
  require has_regrouped(twin_after, twin_before, led, twin_items)
  claim have_same_bids(after, twin_after)
}
