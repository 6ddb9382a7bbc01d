// Bids on groups of listings, and the ripple as outbid buyers move on.
part proofs/market

import ./listing { Bid, Listing, Terms }
import ./values { Amount, Money, Name }

pub type Listings = Map<Name, Listing>

// The listings that one command works on, which needn't be all that there are.
pub type Market { pub readonly listings: Listings = Map() }
  // No buyer leads, or has won, two listings from one group.
  claim every name, listing in @listings {
    if listing.lead is some(lead) {
      lead.bid.group.has(name) and every other in lead.bid.group {
        other == name
          or not (@listings.get(other) is some(found) and found.is_led_by(lead.bid.buyer))
      }
    }
  }

  claim is_sound(@listings)

// Each leading bid has an offer in every listing of its group, and overlaps no other of its
// buyer's.
spec fn is_sound(listings: Listings) -> Bool {
  every name, listing in listings {
    if listing.lead is some(lead) {
      lead.bid.group.get(lead.bid.position) == name
        and has_offers(listings, lead.bid)
        and every other, rival in listings { other == name or is_apart(rival, lead.bid) }
    }
  }
}

spec fn has_offers(listings: Listings, bid: Bid) -> Bool {
  every name in bid.group {
    if listings.get(name) is some(listing) { listing.has_offer(bid.buyer) }
  }
}

// Whether the listing's leader is someone else, or has a group with nothing in common with this
// one.
spec fn is_apart(listing: Listing, bid: Bid) -> Bool {
  if listing.lead is some(lead) and lead.bid.buyer == bid.buyer {
    every name in bid.group { not lead.bid.group.has(name) }
  }
}

// Whether a bid that leads nowhere could take the lead anywhere in its group.
spec fn is_free(listings: Listings, bid: Bid) -> Bool {
  has_offers(listings, bid) and every _, listing in listings { is_apart(listing, bid) }
}

// One item of a group.
pub data Choice { listing: Name, maximum: Amount }

pub type Refusal =
  | name_taken(Name)
  | deadline_passed
  | empty_group
  | unknown(Name)
  | repeated(Name)
  | closed(Name)
  | too_low(Name, asking: Money)
  | already_in_group(Name)
  | not_raised(Name)

spec fn follows(after: Listings, before: Listings, now: Moment) -> Bool {
  every name: Name {
    if before.get(name) is some(was) {
      after.get(name) is some(listing) and listing.follows(was, now)
    } else {
      not after.has(name)
    }
  }
}

// Whether every maximum is one that was there before, or one that the buyer has just given.
spec fn keeps_maximums(after: Listings, before: Listings, buyer: Name, given: [Choice]) -> Bool {
  every name, listing in after {
    every someone: Name {
      if listing.maximum_of(someone) is some(maximum) {
        (before.get(name) is some(was) and was.maximum_of(someone) == maximum)
          or (someone == buyer and given.has(Choice { listing: name, maximum }))
      }
    }
  }
}

// Whether the offers that the buyer has just given are last in line, and nobody else's has moved.
spec fn keeps_order(after: Listings, before: Listings, buyer: Name, given: [Choice]) -> Bool {
  every name, listing in after {
    before.get(name) is some(was)
      and (every choice in given {
        choice.listing != name or listing.is_last_in_line(was, buyer, choice.maximum)
      })
      and every someone: Name {
        listing.keeps_offer(was, someone)
          or (someone == buyer and given.any(choice => choice.listing == name))
      }
  }
}

// Whether each listing that has been bid on has its exact price, set by the runner-up's maximum.
spec fn has_exact_prices(after: Listings, before: Listings, buyer: Name, given: [Choice]) -> Bool {
  every name, listing in after {
    if before.get(name) is some(was) and listing.history.size > was.history.size {
      listing.has_exact_price()
        and if listing.runner_up() is some(line) {
          was.maximum_of(line.buyer) == line.amount
            or (line.buyer == buyer and given.has(Choice { listing: name, maximum: line.amount }))
        }
    }
  }
}

// Whether the bid's listing at `index` is over, or its buyer has been outbid there.
spec fn is_lost(after: Listings, before: Listings, bid: Bid, index: Int, now: Moment) -> Bool {
  bid.group.get(index) is some(name)
    and after.get(name) is some(listing)
    and before.get(name) is some(was)
    and (listing.is_closed or now >= listing.deadline or listing.has_outbid(was, bid.buyer))
}

spec fn is_at(other: Bid, bid: Bid, index: Int) -> Bool {
  other.buyer == bid.buyer and other.group == bid.group and other.position == index
}

spec fn leads_at(listings: Listings, bid: Bid, index: Int) -> Bool {
  bid.group.get(index) is some(name)
    and listings.get(name) is some(listing)
    and listing.lead is some(lead)
    and is_at(lead.bid, bid, index)
}

// Whether the bid has lost each listing from where it was up to one that it now leads, or else has
// lost all that it had left.
spec fn has_moved_on(after: Listings, before: Listings, bid: Bid, now: Moment) -> Bool {
  any stop in bid.position..=bid.group.size {
    (every index in bid.position..stop { is_lost(after, before, bid, index, now) })
      and (stop == bid.group.size or leads_at(after, bid, stop))
  }
}

spec fn leaders_have_moved_on(after: Listings, before: Listings, now: Moment) -> Bool {
  every _, was in before {
    if was.lead is some(lead) { has_moved_on(after, before, lead.bid, now) }
  }
}

// Whether the bid is `first` or one that was leading, no further back in its group than it was.
spec fn is_known(bid: Bid, before: Listings, first: Bid) -> Bool {
  continues(bid, first)
    or any _, was in before { was.lead is some(lead) and continues(bid, lead.bid) }
}

spec fn continues(bid: Bid, earlier: Bid) -> Bool {
  bid.buyer == earlier.buyer and bid.group == earlier.group and bid.position >= earlier.position
}

spec fn leaders_are_known(after: Listings, before: Listings, first: Bid) -> Bool {
  every _, listing in after {
    if listing.lead is some(lead) { is_known(lead.bid, before, first) }
  }
}

// `has_moved_on` for a group that has just been accepted, whose listings are all open.
spec fn has_settled(listings: Listings, buyer: Name, choices: [Choice]) -> Bool {
  any stop in 0..=choices.size {
    (every choice in choices[..stop] {
      listings.get(choice.listing) is some(listing)
        and listing.has_outbid_amount(buyer, choice.maximum)
    }) and (stop == choices.size or leads_at(listings, new_bid(buyer, choices), stop))
  }
}

// Returns none if the listings contradict each other, as when one is restored from a backup.
pub fn Market.of(take listings: Listings) -> Market? {
  // For a buyer and a listing in one of their groups, the listing which that group leads.
  var led = Map<(Name, Name), Name>()
  for name, listing in listings {
    lead = listing.lead else continue
    for member in lead.bid.group { led[(lead.bid.buyer, member)] = name }
  }

  is_consistent = listings.all((name, listing) => {
    lead = listing.lead else return true
    buyer = lead.bid.buyer
    lead.bid.group.get(lead.bid.position) == name and lead.bid.group.all(member => {
      led.get((buyer, member)) == name and (listings.get(member)?.has_offer(buyer) else true)
    })
  })

  if is_consistent { Market { listings } } else { none }
}

pub fn Market.sell(edit self, name: Name, terms: Terms, deadline: Moment, now: Moment) {
  claim every other, was in old @listings { @listings.get(other) == was }

  is_in_a_group =
    @listings.any((_, listing) => listing.lead is some(lead) and lead.bid.group.has(name))
  if @listings.has(name) or is_in_a_group { fail Refusal.name_taken(name) }
  if deadline <= now { fail Refusal.deadline_passed }
  @listings[name] = Listing.new(terms, deadline)
}

pub fn Market.close_expired(edit self, now: Moment) {
  claim every name, was in old @listings {
    @listings.get(name) is some(listing)
      and listing.is_closed == (was.is_closed or now >= was.deadline)
      and listing.lead == was.lead
      and listing.history == was.history
      and listing.deadline == was.deadline
      and every buyer: Name { listing.maximum_of(buyer) == was.maximum_of(buyer) }
  }

  for _, edit listing in @listings { listing.close_if_expired(now) }
}

// Accepts a bid on all of its choices or refuses it on all, and then follows the ripple to its end.
// A bid on just a listing that the buyer leads raises their maximum there, and keeps their group.
pub fn Market.place(edit self, buyer: Name, choices: [Choice], now: Moment) {
  claim terminates
  claim if fails { @listings == old @listings }
  claim succeeds
    == (is_acceptable(old @listings, buyer, choices, now)
      or is_raise(old @listings, buyer, choices, now))

  // A bid is accepted only in time, and then it extends the deadline of its first choice.
  claim if succeeds {
    every choice in choices {
      (old @listings).get(choice.listing) is some(listing)
        and not listing.is_closed
        and now < listing.deadline
    }
  }

  claim if succeeds {
    choices.size > 0 and is_extended(@listings, choices[0].listing, now)
  }

  // The ripple extends each listing that it bids on, and leaves the expired ones alone. It lowers
  // no price, and only adds to a history.
  claim follows(@listings, old @listings, now)

  claim keeps_maximums(@listings, old @listings, buyer, choices)
  claim has_exact_prices(@listings, old @listings, buyer, choices)
  claim if succeeds { keeps_order(@listings, old @listings, buyer, choices) }

  // The buyer, and every leader, ends up leading the first of their listings that they haven't
  // lost.
  claim if is_acceptable(old @listings, buyer, choices, now) {
    has_settled(@listings, buyer, choices)
  }

  claim leaders_have_moved_on(@listings, old @listings, now)
  claim leaders_are_known(@listings, old @listings, new_bid(buyer, choices))

  // A bid that loses its first choice still drives the price up.
  claim if is_acceptable(old @listings, buyer, choices, now) {
    is_answered(@listings, buyer, choices[0])
  }

  // A raise changes no lead, price or history.
  claim if is_raise(old @listings, buyer, choices, now) {
    every name, listing in @listings { (old @listings).get(name)?.history == listing.history }
  }

  if choices is [choice] and @is_leading(buyer, choice.listing, now) {
    is_raised = loaded(edit @listings, choice.listing).raise(buyer, choice.maximum, now)
    proof leaders_stay(@listings, old @listings, now)
    if not is_raised { fail Refusal.not_raised(choice.listing) }
    prove keeps_order(@listings, old @listings, buyer, choices)
  } else {
    proof leaders_stay(@listings, @listings, now)
    @check_group(buyer, choices, now)
    accept_group(edit @listings, buyer, choices, now)
  }
}

fn Market.is_leading(self, buyer: Name, name: Name, now: Moment) -> Bool {
  @listings.get(name) is some(listing) and listing.is_open(now) and listing.is_led_by(buyer)
}

fn Market.check_group(self, buyer: Name, choices: [Choice], now: Moment) {
  claim succeeds == is_acceptable(@listings, buyer, choices, now)

  if choices.is_empty() { fail Refusal.empty_group }
  for index, choice in choices {
    if choices[..index].any(earlier => earlier.listing == choice.listing) {
      fail Refusal.repeated(choice.listing)
    }

    if @refusal(buyer, choice, now) is some(refusal) { fail refusal }
  }
}

fn Market.refusal(self, buyer: Name, choice: Choice, now: Moment) -> Refusal? {
  name = choice.listing
  listing = @listings.get(name) else return :unknown(name)
  if not listing.is_open(now) { return :closed(name) }

  // If a buyer's groups could overlap, one could lead this listing and the other its neighbor.
  if listing.has_offer(buyer) { return :already_in_group(name) }
  if choice.maximum < listing.asking_price() { return :too_low(name, listing.asking_price()) }
  none
}

spec fn is_acceptable(listings: Listings, buyer: Name, choices: [Choice], now: Moment) -> Bool {
  choices.size > 0 and every index, choice in choices {
    (every earlier in 0..index { choices[earlier].listing != choice.listing })
      and listings.get(choice.listing) is some(listing)
      and not listing.is_closed
      and now < listing.deadline
      and not listing.has_offer(buyer)
      and choice.maximum >= listing.asking_price()
  }
}

spec fn is_raise(listings: Listings, buyer: Name, choices: [Choice], now: Moment) -> Bool {
  choices is [choice]
    and listings.get(choice.listing) is some(listing)
    and not listing.is_closed
    and now < listing.deadline
    and listing.lead?.bid.buyer == buyer
    and listing.maximum_of(buyer) is some(maximum)
    and choice.maximum > maximum
}

spec fn is_answered(listings: Listings, buyer: Name, choice: Choice) -> Bool {
  listings.get(choice.listing) is some(listing) and listing.has_answered(buyer, choice.maximum)
}

fn accept_group(edit listings: Listings, buyer: Name, choices: [Choice], now: Moment) {
  proved require is_sound(listings) and is_acceptable(listings, buyer, choices, now)
  claim is_sound(listings)
  claim follows(listings, old listings, now)
  claim keeps_maximums(listings, old listings, buyer, choices)
  claim has_exact_prices(listings, old listings, buyer, choices)
  claim keeps_order(listings, old listings, buyer, choices)
  claim is_extended(listings, choices[0].listing, now)
  claim is_answered(listings, buyer, choices[0])
  claim has_settled(listings, buyer, choices)
  claim leaders_are_known(listings, old listings, new_bid(buyer, choices))
  claim leaders_have_moved_on(listings, old listings, now)

  bid = new_bid(buyer, choices)
  add_offers(edit listings, buyer, choices)
  spec start = listings
  prove listings[choices[0].listing].maximum_of(buyer) == choices[0].maximum
  ripple(edit listings, bid, now)
  proof new_bid_settles(listings, start, buyer, choices, now)
  proof leaders_move_on_from_before(listings, start, old listings, buyer, choices, now)
}

fn new_bid(buyer: Name, choices: [Choice]) -> Bid {
  claim result.buyer == buyer and result.position == 0 and result.group.size == choices.size
  claim every index, choice in choices { result.group[index] == choice.listing }

  Bid { buyer, group: choices.map(choice => choice.listing) }
}

// Whether the listings are as they were, but for the buyer's new offers.
spec fn has_added(after: Listings, before: Listings, buyer: Name, choices: [Choice]) -> Bool {
  (every name: Name { after.has(name) == before.has(name) })
    and keeps_maximums(after, before, buyer, choices)
    and keeps_order(after, before, buyer, choices)
    and every name, listing in after {
      before.get(name) is some(was)
        and listing.looks_like(was)
        and (every other: Name { not was.has_offer(other) or listing.has_offer(other) })
        and (listing.has_offer(buyer) or not choices.any(choice => choice.listing == name))
    }
}

fn add_offers(edit listings: Listings, buyer: Name, choices: [Choice]) {
  proved require every index, choice in choices {
    every earlier in 0..index { choices[earlier].listing != choice.listing }
  }

  claim has_added(listings, old listings, buyer, choices)

  for index, choice in choices {
    invariant has_added(listings, old listings, buyer, choices[..index])

    loaded(edit listings, choice.listing).add_offer(buyer, choice.maximum)
  }
}

// Each contest leaves at most one bid without a lead, so the ripple is a single chain. It ends at a
// listing that nobody was leading, or with a bid that has run out of listings.
fn ripple(edit listings: Listings, take first: Bid, now: Moment) {
  proved require is_sound(listings)
    and is_free(listings, first)
    and first.position <= first.group.size
  claim is_sound(listings)
  claim follows(listings, old listings, now)
  claim keeps_order(listings, old listings, (old first).buyer, [])
  claim has_exact_prices(listings, old listings, (old first).buyer, [])
  claim has_moved_on(listings, old listings, old first, now)
  claim leaders_are_known(listings, old listings, old first)
  claim leaders_have_moved_on(listings, old listings, now)
  claim if can_bid(old listings, old first, now) {
    has_counted(listings, old listings, old first, now)
  }

  proof all_start_moving(listings, first, now)
  var bid = first
  while bid.position < bid.group.size {
    decreases moves_left(bid) + leaders_moves_left(listings)
    invariant is_sound(listings) and is_free(listings, bid)
    invariant follows(listings, old listings, now)
    invariant has_same_offers(listings, old listings)
    invariant has_exact_prices(listings, old listings, (old first).buyer, [])
    invariant are_moving_on(listings, old listings, old first, bid, now)
    invariant leaders_are_known(listings, old listings, old first)
      and is_known(bid, old listings, old first)
    invariant if can_bid(old listings, old first, now) {
      (bid == old first and identical(listings, old listings))
        or has_counted(listings, old listings, old first, now)
    }

    spec before = listings
    spec entered = bid
    next = contest(edit listings, bid, now)
    proof all_keep_moving(listings, before, old listings, old first, entered, next, now)
    bid = next else {
      proof all_have_stopped(listings, listings, old listings, old first, none, now)
      return
    }
  }

  spec before = listings
  drop_offers(edit listings, bid)
  proof all_have_stopped(listings, before, old listings, old first, bid, now)
}

// Enters a bid at the listing that it has reached, and moves the loser on to their next one.
fn contest(edit listings: Listings, take bid: Bid, now: Moment) -> Bid? {
  proved require is_sound(listings) and is_free(listings, bid) and bid.position < bid.group.size
  claim is_sound(listings)
  claim is_contest(listings, old listings, old bid, result, now)
  claim if can_bid(old listings, old bid, now) { has_counted(listings, old listings, old bid, now) }
  claim every buyer: Name {
    every choice: Choice {
      if is_answered(old listings, buyer, choice) { is_answered(listings, buyer, choice) }
    }
  }

  claim if result is some(next) {
    is_free(listings, next)
      and 0 <= leaders_moves_left(listings)
      and moves_left(next) + leaders_moves_left(listings)
        < moves_left(old bid) + leaders_moves_left(old listings)
  }

  name = bid.group[bid.position]
  var loser = try loaded(edit listings, name).enter(bid, now)
  loser.position += 1
  loser
}

// The bid has lost everywhere, so its buyer is free to bid on these listings again.
fn drop_offers(edit listings: Listings, bid: Bid) {
  proved require is_sound(listings) and is_free(listings, bid)
  claim is_sound(listings) and has_dropped(listings, old listings)

  for name in bid.group {
    invariant is_sound(listings) and every _, listing in listings { is_apart(listing, bid) }
    invariant has_dropped(listings, old listings)

    loaded(edit listings, name).remove_offer(bid.buyer)
  }
}

// Whether the listings are as they were, but for offers that are gone.
spec fn has_dropped(after: Listings, before: Listings) -> Bool {
  (every name: Name { after.has(name) == before.has(name) }) and every name, listing in after {
    before.get(name) is some(was)
      and listing.looks_like(was)
      and every buyer: Name { listing.keeps_offer(was, buyer) }
  }
}

spec fn moves_left(bid: Bid) -> Int { max(bid.group.size - bid.position, 0) }

spec fn leaders_moves_left(listings: Listings) -> Int {
  listings.values()
    .sum(listing => if listing.lead is some(lead) { moves_left(lead.bid) } else { 0 })
}

spec fn can_bid(listings: Listings, bid: Bid, now: Moment) -> Bool {
  bid.position < bid.group.size
    and listings.get(bid.group[bid.position]) is some(listing)
    and listing.is_open(now)
    and listing.maximum_of(bid.buyer) is some(maximum)
    and maximum >= listing.asking_price()
}

// Whether the listing that the bid was about to enter has been extended, and has answered it.
spec fn has_counted(after: Listings, before: Listings, bid: Bid, now: Moment) -> Bool {
  bid.group.get(bid.position) is some(name)
    and before.get(name)?.maximum_of(bid.buyer) is some(maximum)
    and is_extended(after, name, now)
    and is_answered(after, bid.buyer, Choice { listing: name, maximum })
}

spec fn is_extended(listings: Listings, name: Name, now: Moment) -> Bool {
  listings.get(name) is some(listing) and listing.deadline >= now + listing.terms.extension
}

fn loaded(listings: Listings, name: Name) -> edit Listing {
  listings.get(name) else panic("every listing that a ripple can reach has been loaded")
}
