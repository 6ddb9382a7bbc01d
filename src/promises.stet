// The terms for the claims on bids, overtime, revisions and withdrawals, in that order. The claims
// are in market.stet and its other parts. None of this is built into the program.
part of market

// Each leading bid has an offer in every listing of its group, and overlaps no other of its
// buyer's.
spec fn is_sound(listings: Listings) -> Bool {
  every name, listing in listings {
    if listing.lead is some(lead) {
      lead.bid.group.get(lead.bid.position) == name
        and has_offers(listings, lead.bid)
        and every other, rival in listings { other == name or is_apart(rival, lead.bid) }
    }
  }
}

spec fn has_offers(listings: Listings, bid: Bid) -> Bool {
  every name in bid.group {
    if listings.get(name) is some(listing) { listing.has_offer(bid.buyer) }
  }
}

// Whether the listing's leader is someone else, or has a group with nothing in common with this
// one.
spec fn is_apart(listing: Listing, bid: Bid) -> Bool {
  if listing.lead is some(lead) and lead.bid.buyer == bid.buyer {
    every name in bid.group { not lead.bid.group.has(name) }
  }
}

spec fn follows(after: Listings, before: Listings, now: Moment) -> Bool {
  every name: Name {
    if before.get(name) is some(was) {
      after.get(name) is some(listing) and listing.follows(was, now)
    } else {
      not after.has(name)
    }
  }
}

// Whether every maximum is one that was there before, or one that the buyer has just given.
spec fn keeps_maximums(after: Listings, before: Listings, buyer: Name, given: [Choice]) -> Bool {
  every name, listing in after {
    every someone: Name {
      if listing.maximum_of(someone) is some(maximum) {
        (before.get(name) is some(was) and was.maximum_of(someone) == maximum)
          or (someone == buyer and given.has(Choice { listing: name, maximum }))
      }
    }
  }
}

// Whether the offers that the buyer has just given are last in line, and nobody else's has moved.
spec fn keeps_order(after: Listings, before: Listings, buyer: Name, given: [Choice]) -> Bool {
  every name, listing in after {
    before.get(name) is some(was)
      and (every choice in given {
        choice.listing != name or listing.is_last_in_line(was, buyer, choice.maximum)
      })
      and every someone: Name {
        listing.keeps_offer(was, someone)
          or (someone == buyer and given.any(choice => choice.listing == name))
      }
  }
}

// Whether each listing that has been bid on has its exact price, set by the runner-up's maximum.
spec fn has_exact_prices(after: Listings, before: Listings, buyer: Name, given: [Choice]) -> Bool {
  opaque
  every name, listing in after {
    if before.get(name) is some(was) and listing.history.size > was.history.size {
      listing.has_exact_price()
        and if listing.runner_up() is some(line) {
          was.maximum_of(line.buyer) == line.amount
            or (line.buyer == buyer and given.has(Choice { listing: name, maximum: line.amount }))
        }
    }
  }
}

// Whether the bid's listing at `index` is over, or its buyer has been outbid there.
spec fn is_lost(after: Listings, before: Listings, bid: Bid, index: Int, now: Moment) -> Bool {
  bid.group.get(index) is some(name)
    and after.get(name) is some(listing)
    and before.get(name) is some(was)
    and (listing.is_closed or now >= listing.deadline or listing.has_outbid(was, bid.buyer))
}

spec fn is_at(other: Bid, bid: Bid, index: Int) -> Bool {
  other.buyer == bid.buyer and other.group == bid.group and other.position == index
}

spec fn leads_at(listings: Listings, bid: Bid, index: Int) -> Bool {
  bid.group.get(index) is some(name)
    and listings.get(name) is some(listing)
    and listing.lead is some(lead)
    and is_at(lead.bid, bid, index)
}

// Whether the bid has lost each listing from where it was up to one that it now leads, or else has
// lost all that it had left.
spec fn has_moved_on(after: Listings, before: Listings, bid: Bid, now: Moment) -> Bool {
  opaque
  any stop in bid.position..=bid.group.size {
    (every index in bid.position..stop { is_lost(after, before, bid, index, now) })
      and (stop == bid.group.size or leads_at(after, bid, stop))
  }
}

spec fn leaders_have_moved_on(after: Listings, before: Listings, now: Moment) -> Bool {
  opaque
  every _, was in before {
    if was.lead is some(lead) { has_moved_on(after, before, lead.bid, now) }
  }
}

// Whether the bid is `first` or one that was leading, no further back in its group than it was.
spec fn is_known(bid: Bid, before: Listings, first: Bid) -> Bool {
  continues(bid, first)
    or any _, was in before { was.lead is some(lead) and continues(bid, lead.bid) }
}

spec fn continues(bid: Bid, earlier: Bid) -> Bool {
  bid.buyer == earlier.buyer and bid.group == earlier.group and bid.position >= earlier.position
}

spec fn leaders_are_known(after: Listings, before: Listings, first: Bid) -> Bool {
  every _, listing in after {
    if listing.lead is some(lead) { is_known(lead.bid, before, first) }
  }
}

// `has_moved_on` for a group that has just been accepted, whose listings are all open.
spec fn has_settled(listings: Listings, buyer: Name, choices: [Choice]) -> Bool {
  any stop in 0..=choices.size {
    (every choice in choices[..stop] {
      listings.get(choice.listing) is some(listing)
        and listing.has_outbid_amount(buyer, choice.maximum)
    }) and (stop == choices.size or leads_at(listings, new_bid(buyer, choices), stop))
  }
}

spec fn is_acceptable(listings: Listings, buyer: Name, choices: [Choice], now: Moment) -> Bool {
  choices.size > 0 and every index, choice in choices {
    (every earlier in 0..index { choices[earlier].listing != choice.listing })
      and listings.get(choice.listing) is some(listing)
      and not listing.is_closed
      and now < listing.deadline
      and not listing.has_offer(buyer)
      and choice.maximum >= listing.asking_price()
  }
}

spec fn is_raise(listings: Listings, buyer: Name, choices: [Choice], now: Moment) -> Bool {
  choices is [choice]
    and listings.get(choice.listing) is some(listing)
    and not listing.is_closed
    and now < listing.deadline
    and listing.lead?.bid.buyer == buyer
    and (not listing.has_late_raise or listing.deadline - now > listing.terms.extension)
    and listing.maximum_of(buyer) is some(maximum)
    and choice.maximum > maximum
}

spec fn is_answered(listings: Listings, buyer: Name, choice: Choice) -> Bool {
  listings.get(choice.listing) is some(listing) and listing.has_answered(buyer, choice.maximum)
}

spec fn is_extended(listings: Listings, name: Name, now: Moment) -> Bool {
  listings.get(name) is some(listing) and listing.deadline >= now + listing.terms.extension
}

// Whether these are all the listings that a ripple could reach: the whole group of each leader who
// can still be outbid. Only the `named` ones may be missing, since a bid on those is then refused.
pub spec fn holds_ripple(listings: Listings, named: [Name]) -> Bool {
  every _, listing in listings {
    if not listing.is_closed and listing.lead is some(lead) {
      every member in lead.bid.group { listings.has(member) or named.has(member) }
    }
  }
}

// Whether the listing is in its last stretch.
spec fn is_ending(listings: Listings, name: Name, now: Moment) -> Bool {
  listings.get(name) is some(listing)
    and not listing.is_closed
    and now < listing.deadline <= now + listing.terms.extension
}

// Whether the listing was bid on or raised, by a bid whose first choice was `first`.
spec fn is_bid_on(name: Name, after: Listings, before: Listings, first: Name) -> Bool {
  after.get(name) is some(listing)
    and before.get(name) is some(was)
    and (name == first or listing.history.size > was.history.size)
}

// Whether the listing is a later item of the group that leads `led`.
spec fn is_later_item(name: Name, led: Name, listings: Listings) -> Bool {
  listings.get(led)?.lead is some(lead)
    and any index in lead.bid.position + 1..lead.bid.group.size { lead.bid.group[index] == name }
}

// Of the listings in their last stretch, whether `names` has each that was bid on, and each
// later item of one that it has.
spec fn covers_overtime(
  names: List<Name>,
  after: Listings,
  before: Listings,
  first: Name,
  now: Moment,
) -> Bool {
  every name: Name {
    if is_ending(before, name, now)
        and (is_bid_on(name, after, before, first)
          or any led in names { is_later_item(name, led, after) }) {
      names.has(name)
    }
  }
}

// Whether the listing is one of the fewest that do so.
spec fn is_in_overtime(
  name: Name,
  after: Listings,
  before: Listings,
  first: Name,
  now: Moment,
) -> Bool {
  opaque
  every names: List<Name> {
    if covers_overtime(names, after, before, first, now) { names.has(name) }
  }
}

// Whether each listing in overtime has just its extension left, and no other deadline has moved.
spec fn has_exact_deadlines(after: Listings, before: Listings, first: Name, now: Moment) -> Bool {
  every name, listing in after {
    before.get(name) is some(was)
      and if is_in_overtime(name, after, before, first, now) {
        listing.deadline == now + was.terms.extension
      } else {
        listing.deadline == was.deadline
      }
  }
}

// Whether a late raise is on record just where there was one, or where `raised` has had one now,
// and the history has gained no line.
spec fn records_late_raises(after: Listings, before: Listings, raised: Name?, now: Moment) -> Bool {
  every name, listing in after {
    before.get(name) is some(was)
      and listing.has_late_raise
        == (listing.history.size == was.history.size
          and (was.has_late_raise or (name == raised and is_ending(before, name, now))))
  }
}

spec fn is_named(items: [Item], name: Name) -> Bool {
  any item in items { item.listing() == name }
}

spec fn gives_maximum(items: [Item]) -> Bool {
  any item in items { item is :given(_) }
}

// Whether the listing is in the group that leads `led`.
spec fn is_member(name: Name, led: Name, listings: Listings) -> Bool {
  listings.get(led)?.lead is some(lead) and lead.bid.group.has(name)
}

spec fn is_valid_item(
  listings: Listings,
  buyer: Name,
  led: Name,
  items: [Item],
  index: Int,
  now: Moment,
) -> Bool {
  items.get(index) is some(item)
    and item.listing() != led
    and (every earlier in 0..index { items[earlier].listing() != item.listing() })
    and listings.get(item.listing()) is some(listing)
    and not listing.is_closed
    and now < listing.deadline
    and (not listing.has_offer(buyer) or is_member(item.listing(), led, listings))
    and if item is :given(choice) {
      choice.maximum >= listing.asking_price()
    } else {
      is_later_item(item.listing(), led, listings)
    }
}

spec fn is_valid_revision(
  listings: Listings,
  buyer: Name,
  led: Name,
  items: [Item],
  now: Moment,
) -> Bool {
  listings.get(led) is some(listing)
    and not listing.is_closed
    and now < listing.deadline
    and listing.lead?.bid.buyer == buyer
    and every index in 0..items.size { is_valid_item(listings, buyer, led, items, index, now) }
}

spec fn is_revisable(
  listings: Listings,
  buyer: Name,
  led: Name,
  items: [Item],
  now: Moment,
) -> Bool {
  is_valid_revision(listings, buyer, led, items, now)
    and not (gives_maximum(items)
      and is_ending(listings, led, now)
      and listings[led].has_late_raise)
}

spec fn is_revised_group(group: [Name], led: Name, items: [Item]) -> Bool {
  group.size == items.size + 1
    and group[0] == led
    and every index, item in items { group[index + 1] == item.listing() }
}

// Whether all that's bid is as it was, but for the group that leads `led`.
spec fn has_regrouped(after: Listings, before: Listings, led: Name, items: [Item]) -> Bool {
  (every name: Name { after.has(name) == before.has(name) }) and every name, listing in after {
    before.get(name) is some(was)
      and listing.terms == was.terms
      and listing.is_closed == was.is_closed
      and listing.is_withdrawn == was.is_withdrawn
      and listing.history == was.history
      and if name == led {
        listing.lead is some(lead)
          and was.lead?.bid.buyer == lead.bid.buyer
          and was.lead?.price == lead.price
          and lead.bid.position == 0
          and is_revised_group(lead.bid.group, led, items)
      } else {
        listing.lead == was.lead
      }
  }
}

spec fn has_revised_offers(
  after: Listings,
  before: Listings,
  buyer: Name,
  led: Name,
  items: [Item],
) -> Bool {
  every name, listing in after {
    before.get(name) is some(was)
      and (every other: Name { other == buyer or listing.has_same_offer(was, other) })
      and (every item in items {
        if item.listing() == name {
          if item is :given(choice) {
            listing.has_offer(buyer) and listing.is_last_in_line(was, buyer, choice.maximum)
          } else {
            listing.has_same_offer(was, buyer)
          }
        }
      })
      and if not is_named(items, name) {
        if name != led and is_member(name, led, before) and not was.is_closed {
          not listing.has_offer(buyer)
        } else {
          listing.has_same_offer(was, buyer)
        }
      }
  }
}

spec fn has_same_times(after: Listings, before: Listings) -> Bool {
  every name, listing in after {
    before.get(name) is some(was)
      and listing.deadline == was.deadline
      and listing.has_late_raise == was.has_late_raise
  }
}

spec fn is_withdrawable(listings: Listings, name: Name, now: Moment) -> Bool {
  listings.get(name) is some(listing)
    and not listing.is_closed
    and now < listing.deadline
    and listing.history.size == 0
    and every other, led in listings {
      not (not led.is_closed
        and now < led.deadline
        and is_later_item(name, other, listings)
        and led.could_be_like(listing, now))
    }
}

spec fn has_withdrawn(after: Listings, before: Listings, name: Name) -> Bool {
  (every other: Name { other == name or after.get(other) == before.get(other) })
    and after.get(name) is some(listing)
    and before.get(name) is some(was)
    and listing.is_withdrawn
    and listing.terms == was.terms
    and listing.deadline == was.deadline
    and listing.has_same_offers(was)
}
