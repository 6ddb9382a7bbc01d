// Bids on groups of listings, and the ripple as outbid buyers move on.
import ./listing { Bid, Listing, Terms }
import ./values { Amount, Money, Name }

// The listings that one command works on, which needn't be all that there are.
pub type Market { pub readonly listings: Map<Name, Listing> = Map() }
  // No buyer leads, or has won, two listings from one group.
  claim every name, listing in @listings {
    if listing.lead is some(lead) {
      lead.bid.group.has(name) and every other in lead.bid.group {
        other == name
          or not (@listings.get(other) is some(found) and found.is_led_by(lead.bid.buyer))
      }
    }
  }

  claim is_sound(@listings)

// Each leading bid has an offer in every listing of its group, and overlaps no other of its
// buyer's.
spec fn is_sound(listings: Map<Name, Listing>) -> Bool {
  every name, listing in listings {
    if listing.lead is some(lead) {
      lead.bid.group.has(name)
        and has_offers(listings, lead.bid)
        and every other, rival in listings { other == name or is_apart(rival, lead.bid) }
    }
  }
}

spec fn has_offers(listings: Map<Name, Listing>, bid: Bid) -> Bool {
  every name in bid.group {
    if listings.get(name) is some(listing) { listing.has_offer(bid.buyer) }
  }
}

// Whether the listing's leader is someone else, or has a group with nothing in common with this
// one.
spec fn is_apart(listing: Listing, bid: Bid) -> Bool {
  if listing.lead is some(lead) and lead.bid.buyer == bid.buyer {
    every name in bid.group { not lead.bid.group.has(name) }
  }
}

// Whether a bid that leads nowhere could take the lead anywhere in its group.
spec fn is_free(listings: Map<Name, Listing>, bid: Bid) -> Bool {
  has_offers(listings, bid) and every _, listing in listings { is_apart(listing, bid) }
}

// One item of a group.
pub data Choice { listing: Name, maximum: Amount }

pub type Refusal =
  | name_taken(Name)
  | deadline_passed
  | empty_group
  | unknown(Name)
  | repeated(Name)
  | closed(Name)
  | too_low(Name, asking: Money)
  | already_in_group(Name)
  | not_raised(Name)

// Returns none if the listings contradict each other, as when one is restored from a backup.
pub fn Market.of(take listings: Map<Name, Listing>) -> Market? {
  // For a buyer and a listing in one of their groups, the listing which that group leads.
  var led = Map<(Name, Name), Name>()
  for name, listing in listings {
    lead = listing.lead else continue
    for member in lead.bid.group { led[(lead.bid.buyer, member)] = name }
  }

  is_consistent = listings.all((name, listing) => {
    lead = listing.lead else return true
    buyer = lead.bid.buyer
    lead.bid.group.has(name) and lead.bid.group.all(member => {
      led.get((buyer, member)) == name and (listings.get(member)?.has_offer(buyer) else true)
    })
  })

  if is_consistent { Market { listings } } else { none }
}

pub fn Market.sell(edit self, name: Name, terms: Terms, deadline: Moment, now: Moment) {
  is_in_a_group =
    @listings.any((_, listing) => listing.lead is some(lead) and lead.bid.group.has(name))
  if @listings.has(name) or is_in_a_group { fail Refusal.name_taken(name) }
  if deadline <= now { fail Refusal.deadline_passed }
  @listings[name] = Listing.new(terms, deadline)
}

pub fn Market.close_expired(edit self, now: Moment) {
  for _, edit listing in @listings { listing.close_if_expired(now) }
}

// Accepts a bid on all of its choices or refuses it on all, and then follows the ripple to its end.
// A bid on just a listing that the buyer leads raises their maximum there, and keeps their group.
pub fn Market.place(edit self, buyer: Name, choices: [Choice], now: Moment) {
  if choices is [choice] and @is_leading(buyer, choice.listing, now) {
    is_raised = loaded(edit @listings, choice.listing).raise(buyer, choice.maximum, now)
    if not is_raised { fail Refusal.not_raised(choice.listing) }
  } else {
    @place_group(buyer, choices, now)
  }
}

fn Market.is_leading(self, buyer: Name, name: Name, now: Moment) -> Bool {
  @listings.get(name) is some(listing) and listing.is_open(now) and listing.is_led_by(buyer)
}

fn Market.place_group(edit self, buyer: Name, choices: [Choice], now: Moment) {
  if choices.is_empty() { fail Refusal.empty_group }
  for index, choice in choices {
    if choices[..index].any(earlier => earlier.listing == choice.listing) {
      fail Refusal.repeated(choice.listing)
    }

    if @refusal(buyer, choice, now) is some(refusal) { fail refusal }
  }

  bid = Bid { buyer, group: choices.map(choice => choice.listing) }
  add_offers(edit @listings, buyer, choices)
  ripple(edit @listings, bid, now)
}

fn Market.refusal(self, buyer: Name, choice: Choice, now: Moment) -> Refusal? {
  name = choice.listing
  listing = @listings.get(name) else return :unknown(name)
  if not listing.is_open(now) { return :closed(name) }

  // If a buyer's groups could overlap, one could lead this listing and the other its neighbor.
  if listing.has_offer(buyer) { return :already_in_group(name) }
  if choice.maximum < listing.asking_price() { return :too_low(name, listing.asking_price()) }
  none
}

fn add_offers(edit listings: Map<Name, Listing>, buyer: Name, choices: [Choice]) {
  claim every name: Name { listings.has(name) == (old listings).has(name) }
  claim every name, listing in listings {
    listing.lead == (old listings)[name].lead and every other: Name {
      listing.has_offer(other)
        == ((old listings)[name].has_offer(other)
          or (other == buyer and choices.any(choice => choice.listing == name)))
    }
  }

  for index, choice in choices {
    invariant every name: Name { listings.has(name) == (old listings).has(name) }
    invariant every name, listing in listings {
      listing.lead == (old listings)[name].lead and every other: Name {
        listing.has_offer(other)
          == ((old listings)[name].has_offer(other)
            or (other == buyer and choices[..index].any(done => done.listing == name)))
      }
    }

    loaded(edit listings, choice.listing).add_offer(buyer, choice.maximum)
  }
}

// Each contest leaves at most one bid without a lead, so the ripple is a single chain. It ends at a
// listing that nobody was leading, or with a bid that has run out of listings.
fn ripple(edit listings: Map<Name, Listing>, take first: Bid, now: Moment) {
  proved require is_sound(listings) and is_free(listings, first)
  claim is_sound(listings)

  var bid = first
  while bid.position < bid.group.size {
    invariant is_sound(listings) and is_free(listings, bid)

    name = bid.group[bid.position]
    bid = loaded(edit listings, name).enter(bid, now) else return
    bid.position += 1
  }

  // The bid has lost everywhere, so its buyer is free to bid on these listings again.
  for name in bid.group {
    invariant is_sound(listings) and every _, listing in listings { is_apart(listing, bid) }

    loaded(edit listings, name).remove_offer(bid.buyer)
  }
}

fn loaded(listings: Map<Name, Listing>, name: Name) -> edit Listing {
  listings.get(name) else panic("every listing that a ripple can reach has been loaded")
}
