// The steps behind revision.stet's claims. None of this is built into the program.
part of market

// Whether the listings are as they were, but that the buyer has no offer on these that are open.
spec fn has_removed(after: Listings, before: Listings, buyer: Name, names: [Name]) -> Bool {
  (every name: Name { after.has(name) == before.has(name) }) and every name, listing in after {
    before.get(name) is some(was)
      and if names.has(name) and not was.is_closed {
        listing.looks_like(was)
          and not listing.has_offer(buyer)
          and every other: Name { other == buyer or listing.has_same_offer(was, other) }
      } else {
        identical(listing, was)
      }
  }
}

// Whether the listings are as they were, but for the maximums that the items give.
spec fn has_given(after: Listings, before: Listings, buyer: Name, items: [Item]) -> Bool {
  (every name: Name { after.has(name) == before.has(name) }) and every name, listing in after {
    before.get(name) is some(was)
      and listing.looks_like(was)
      and (every other: Name { other == buyer or listing.has_same_offer(was, other) })
      and (every item in items {
        if item.listing == name and item.maximum is some(maximum) {
          listing.has_offer(buyer) and listing.is_last_in_line(was, buyer, maximum)
        }
      })
      and (identical(listing, was)
        or any item in items { item.listing == name and item.maximum is not none })
  }
}

// An item that isn't in the old group has no offer of the buyer's, so it's in none of their others.
proof fn regrouping_is_sound(
  after: Listings,
  before: Listings,
  buyer: Name,
  led: Name,
  items: [Item],
  now: Moment,
) {
  require is_sound(before) and holds_ripple(before, [])
  require is_valid_revision(before, buyer, led, items, now)
  require has_regrouped(after, before, led, items)
  require has_revised_offers(after, before, buyer, led, items)
  claim is_sound(after) and holds_ripple(after, [])

  if after[led].lead is some(lead) {
    prove every name in lead.bid.group { name == led or is_named(items, name) }
    prove every name in lead.bid.group {
      after.has(name)
        and after[name].has_offer(buyer)
        and (is_member(name, led, before) or not before[name].has_offer(buyer))
    }

    prove every name, listing in after { name == led or is_apart(listing, lead.bid) }
  }
}

proof fn checks_agree(
  listings: Listings,
  twin: Listings,
  buyer: Name,
  led: Name,
  items: [Item],
  twin_items: [Item],
  now: Moment,
) {
  require look_alike(listings, twin) and are_twin_items(items, twin_items, listings)
  require every name, listing in listings {
    listing.has_offer(buyer) == twin[name].has_offer(buyer)
  }

  claim gives_maximum(items) == gives_maximum(twin_items)
  claim is_revisable(listings, buyer, led, items, now)
    == is_revisable(twin, buyer, led, twin_items, now)

  prove every index in 0..items.size {
    is_valid_item(listings, buyer, led, items, index, now)
      == is_valid_item(twin, buyer, led, twin_items, index, now)
  }
}

proof fn regroupings_agree(
  after: Listings,
  before: Listings,
  twin_after: Listings,
  twin_before: Listings,
  led: Name,
  items: [Item],
  twin_items: [Item],
) {
  require look_alike(before, twin_before) and are_twin_items(items, twin_items, before)
  require has_regrouped(after, before, led, items)
  require has_regrouped(twin_after, twin_before, led, twin_items)
  claim have_same_bids(after, twin_after)
}
