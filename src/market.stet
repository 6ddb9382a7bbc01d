// Bids on groups of listings, and the ripple as outbid buyers move on.
part overtime, privacy, promises, revision, waiting_items, withdrawal
part proofs/market, proofs/overtime, proofs/privacy, proofs/revision, proofs/waiting_items

import ./listing { Bid, Listing, Terms, contests_agree }
import ./values { Amount, Money, Name }

pub type Listings = Map<Name, Listing>

// The listings that one command works on, which needn't be all that there are.
pub type Market { pub readonly listings: Listings = Map() }
  // No buyer leads, or has won, two listings from one group.
  claim every name, listing in @listings {
    if listing.lead is some(lead) {
      lead.bid.group.has(name) and every other in lead.bid.group {
        other == name
          or not (@listings.get(other) is some(found) and found.is_led_by(lead.bid.buyer))
      }
    }
  }

  claim is_sound(@listings)

// One item of a group, with the maximum that its buyer gives for it.
pub data Choice { listing: Name, maximum: Amount }

pub type Refusal =
  | name_taken(Name)
  | deadline_passed
  | empty_group
  | empty_input
  | unknown(Name)
  | repeated(Name)
  | closed(Name)
  | too_low(Name, asking: Money)
  | already_in_group(Name)
  | not_raised(Name)
  | already_raised(Name)
  | not_leading(Name)
  | not_waiting(Name)
  | has_bids(Name)
  | kept_open(Name)

// Returns none if the listings contradict each other, as when one is restored from a backup.
pub fn Market.of(take listings: Listings) -> Market? {
  claim if result is some(market) { identical(market.listings, old listings) }

  // For a buyer and a listing in one of their groups, the listing which that group leads.
  var led = Map<(Name, Name), Name>()
  for name, listing in listings {
    lead = listing.lead else continue
    for member in lead.bid.group { led[(lead.bid.buyer, member)] = name }
  }

  is_consistent = listings.all((name, listing) => {
    lead = listing.lead else return true
    buyer = lead.bid.buyer
    lead.bid.group.get(lead.bid.position) == name and lead.bid.group.all(member => {
      led.get((buyer, member)) == name and (listings.get(member)?.has_offer(buyer) else true)
    })
  })

  if is_consistent { Market { listings } } else { none }
}

pub fn Market.sell(edit self, name: Name, terms: Terms, now: Moment) {
  proved require terms.listed_until is not none
  claim every other, was in old @listings { @listings.get(other) == was }

  is_in_a_group =
    @listings.any((_, listing) => listing.lead is some(lead) and lead.bid.group.has(name))
  if @listings.has(name) or is_in_a_group { fail Refusal.name_taken(name) }
  listed = Listing.new(terms)
  if listed.deadline <= now { fail Refusal.deadline_passed }
  @listings[name] = listed
}

pub fn Market.close_expired(edit self, now: Moment) {
  claim every name, was in old @listings {
    @listings.get(name) is some(listing)
      and listing.is_closed == (was.is_closed or now >= was.deadline)
      and listing.is_withdrawn == was.is_withdrawn
      and listing.lead == was.lead
      and listing.history == was.history
      and listing.deadline == was.deadline
      and listing.terms == was.terms
      and listing.has_late_raise == was.has_late_raise
      and listing.has_same_offers(was)
  }

  claim every name, _ in @listings { (old @listings).has(name) }

  for _, edit listing in @listings { listing.close_if_expired(now) }
}

// Accepts a bid on all of its choices or refuses it on all, follows the ripple to its end, and then
// extends later items. A bid on just a listing that the buyer leads raises their maximum there, and
// keeps their group.
pub fn Market.place(edit self, buyer: Name, choices: [Choice], now: Moment) {
  proved require holds_ripple(@listings, choices.map(choice => choice.listing))
  claim terminates
  claim never panics except [Listing.record_offer]  // That counts tickets, up to 2^63.
  claim if fails { @listings == old @listings }
  claim succeeds
    == (is_acceptable(old @listings, buyer, choices, now)
      or is_raise(old @listings, buyer, choices, now))

  // A bid is accepted only in time, and then it extends the deadline of its first choice.
  claim if succeeds {
    every choice in choices {
      (old @listings).get(choice.listing) is some(listing)
        and not listing.is_closed
        and now < listing.deadline
    }
  }

  claim if succeeds {
    choices.size > 0 and is_extended(@listings, choices[0].listing, now)
  }

  // The ripple extends each listing that it bids on, and leaves the expired ones alone. It lowers
  // no price, and only adds to a history.
  claim follows(@listings, old @listings, now)

  // It extends their leaders' later items too, and theirs in turn, and moves no other deadline.
  claim if succeeds {
    has_exact_deadlines(@listings, old @listings, choices[0].listing, now)
  }

  // Only a raise in the last stretch uses that raise up, and only a new line gives it back.
  claim if is_raise(old @listings, buyer, choices, now) {
    records_late_raises(@listings, old @listings, choices[0].listing, now)
  } else {
    records_late_raises(@listings, old @listings, none, now)
  }

  // So between two lines of a listing's history, at most one raise there moves any deadline.
  claim if is_raise(old @listings, buyer, choices, now)
      and any name, listing in @listings { listing.deadline != (old @listings)[name].deadline } {
    not (old @listings)[choices[0].listing].has_late_raise
      and @listings[choices[0].listing].has_late_raise
  }

  claim keeps_maximums(@listings, old @listings, buyer, choices)
  claim has_exact_prices(@listings, old @listings, buyer, choices)
  claim if succeeds { keeps_order(@listings, old @listings, buyer, choices) }

  // The buyer, and every leader, ends up leading the first of their listings that they haven't
  // lost.
  claim if is_acceptable(old @listings, buyer, choices, now) {
    has_settled(@listings, buyer, choices)
  }

  claim leaders_have_moved_on(@listings, old @listings, now)
  claim leaders_are_known(@listings, old @listings, new_bid(buyer, choices))

  // A bid that loses its first choice still drives the price up.
  claim if is_acceptable(old @listings, buyer, choices, now) {
    is_answered(@listings, buyer, choices[0])
  }

  // This is for the proof in privacy.stet.
  claim if is_acceptable(old @listings, buyer, choices, now) {
    has_run_group(@listings, old @listings, buyer, choices, now)
  }

  // A raise changes no lead, price or history.
  claim if is_raise(old @listings, buyer, choices, now) {
    every name, listing in @listings {
      (old @listings).get(name) is some(was)
        and listing.history == was.history
        and listing.lead == was.lead
    }
  }

  before = copy @listings
  if choices is [choice] and @is_leading(buyer, choice.listing, now) {
    if @listings[choice.listing].is_out_of_raises(now) {
      fail Refusal.already_raised(choice.listing)
    }

    is_raised = loaded(edit @listings, choice.listing).raise(buyer, choice.maximum, now)
    proof leaders_stay(@listings, old @listings, now)
    if not is_raised { fail Refusal.not_raised(choice.listing) }
    prove keeps_order(@listings, old @listings, buyer, choices)

    // Without this, the claim on late raises takes a long search.
    prove records_late_raises(@listings, old @listings, choice.listing, now)
  } else {
    @check_group(buyer, choices, now)
    accept_group(edit @listings, buyer, choices, now)
  }

  spec rippled = @listings
  extend_later_items(edit @listings, before, choices[0].listing, now)
  proof extension_keeps_the_rest(@listings, rippled, before, buyer, choices, now)
  proof nobody_leads_twice(@listings)
  proof overtime_starts_late(@listings, before, choices[0].listing, now)
}

fn Market.is_leading(self, buyer: Name, name: Name, now: Moment) -> Bool {
  @listings.get(name) is some(listing) and listing.is_open(now) and listing.is_led_by(buyer)
}

fn Market.check_group(self, buyer: Name, choices: [Choice], now: Moment) {
  claim succeeds == is_acceptable(@listings, buyer, choices, now)

  if choices.is_empty() { fail Refusal.empty_group }
  for index, choice in choices {
    if choices[..index].any(earlier => earlier.listing == choice.listing) {
      fail Refusal.repeated(choice.listing)
    }

    if @refusal(buyer, choice, now) is some(refusal) { fail refusal }
  }
}

fn Market.refusal(self, buyer: Name, choice: Choice, now: Moment) -> Refusal? {
  name = choice.listing
  listing = @listings.get(name) else return :unknown(name)
  if not listing.is_open(now) { return :closed(name) }

  // If a buyer's groups could overlap, one could lead this listing and the other its neighbor.
  if listing.has_offer(buyer) { return :already_in_group(name) }
  if choice.maximum < listing.asking_price() { return :too_low(name, listing.asking_price()) }
  none
}

fn accept_group(edit listings: Listings, buyer: Name, choices: [Choice], now: Moment) {
  proved require is_sound(listings) and is_acceptable(listings, buyer, choices, now)
  proved require holds_ripple(listings, [])
  claim is_sound(listings) and holds_ripple(listings, [])
  claim follows_contests(listings, old listings, now)
  claim keeps_maximums(listings, old listings, buyer, choices)
  claim has_exact_prices(listings, old listings, buyer, choices)
  claim keeps_order(listings, old listings, buyer, choices)
  claim is_extended(listings, choices[0].listing, now)
  claim is_answered(listings, buyer, choices[0])
  claim has_settled(listings, buyer, choices)
  claim has_run_group(listings, old listings, buyer, choices, now)
  claim leaders_are_known(listings, old listings, new_bid(buyer, choices))
  claim leaders_have_moved_on(listings, old listings, now)

  bid = new_bid(buyer, choices)
  add_offers(edit listings, buyer, choices)
  spec start = listings
  prove listings[choices[0].listing].maximum_of(buyer) == choices[0].maximum
  ripple(edit listings, bid, now)
  proof new_bid_settles(listings, start, buyer, choices, now)
  proof leaders_move_on_from_before(listings, start, old listings, buyer, choices, now)
}

fn new_bid(buyer: Name, choices: [Choice]) -> Bid {
  claim result.buyer == buyer and result.position == 0 and result.group.size == choices.size
  claim every index, choice in choices { result.group[index] == choice.listing }

  Bid { buyer, group: choices.map(choice => choice.listing) }
}

fn add_offers(edit listings: Listings, buyer: Name, choices: [Choice]) {
  proved require every index, choice in choices {
    listings.get(choice.listing) is some(listing)
      and choice.maximum >= listing.asking_price()
      and every earlier in 0..index { choices[earlier].listing != choice.listing }
  }

  claim has_added(listings, old listings, buyer, choices)

  for index, choice in choices {
    invariant has_added(listings, old listings, buyer, choices[..index])

    loaded(edit listings, choice.listing).add_offer(buyer, choice.maximum)
  }
}

fn remove_offers(edit listings: Listings, buyer: Name, names: [Name]) {
  proved require every name in names {
    listings.get(name) is some(listing) and not listing.is_led_by(buyer)
  }

  claim has_removed(listings, old listings, buyer, names)

  for index, name in names {
    invariant has_removed(listings, old listings, buyer, names[..index])

    loaded(edit listings, name).remove_offer(buyer)
  }
}

// Each contest leaves at most one bid without a lead, so the ripple is a single chain. It ends at a
// listing that nobody was leading, or with a bid that has run out of listings.
fn ripple(edit listings: Listings, take first: Bid, now: Moment) {
  proved require is_sound(listings)
    and is_free(listings, first)
    and first.position <= first.group.size
  proved require holds_ripple(listings, []) and holds_group(listings, first)
  claim is_sound(listings) and holds_ripple(listings, [])
  claim follows_contests(listings, old listings, now)
  claim keeps_order(listings, old listings, (old first).buyer, [])
  claim has_exact_prices(listings, old listings, (old first).buyer, [])
  claim has_moved_on(listings, old listings, old first, now)
  claim leaders_are_known(listings, old listings, old first)
  claim has_rippled(listings, old listings, old first, now)
  claim leaders_have_moved_on(listings, old listings, now)
  claim if can_bid(old listings, old first, now) {
    has_counted(listings, old listings, old first, now)
  }

  proof all_start_moving(listings, first, now)
  spec var stages = first_stage(listings, first, now)
  var bid = first
  while bid.position < bid.group.size {
    decreases moves_left(bid) + leaders_moves_left(listings)

    // The moving bid leads nothing, so it can take a lead without its group leading two.
    invariant is_sound(listings) and is_free(listings, bid)

    // Every listing that it, or a leader whom it displaces, could move on to is loaded.
    invariant holds_ripple(listings, []) and holds_group(listings, bid)
    invariant follows_contests(listings, old listings, now)
    invariant has_same_offers(listings, old listings)
    invariant has_exact_prices(listings, old listings, (old first).buyer, [])
    invariant leads_to(stages, listings, bid, old listings, old first, now)

    // Each bid has lost the listings that it has moved past.
    invariant are_moving_on(listings, old listings, old first, bid, now)
    invariant leaders_are_known(listings, old listings, old first)
      and is_known(bid, old listings, old first)
    invariant if can_bid(old listings, old first, now) {
      (bid == old first and identical(listings, old listings))
        or has_counted(listings, old listings, old first, now)
    }

    spec before = listings
    spec entered = bid
    next = contest(edit listings, bid, now)

    // Without this, the claim on the prices takes a long search.
    proof prices_carry_over(listings, before, old listings, (old first).buyer, now)
    proof all_keep_moving(listings, before, old listings, old first, entered, next, now)
    spec stages = next_stage(stages, listings, next, before, entered, old listings, old first, now)
    bid = next else {
      proof dropping_keeps_the_rest(listings, listings, old listings, old first, now)
      proof ends_ripple(stages, listings, listings, none, old listings, old first, now)
      proof all_have_stopped(listings, listings, old listings, old first, none, now)
      return
    }
  }

  spec before = listings

  // The bid has lost everywhere, so its buyer is free to bid on these listings again.
  remove_offers(edit listings, bid.buyer, bid.group)

  proof dropping_is_sound(listings, before, bid)
  proof dropping_keeps_the_rest(listings, before, old listings, old first, now)

  // As at the other exit, this ends the chain of contests that privacy.stet compares.
  proof ends_ripple(stages, listings, before, bid, old listings, old first, now)
  proof all_have_stopped(listings, before, old listings, old first, bid, now)
}

// Enters a bid at the listing that it has reached, and moves the loser on to their next one.
fn contest(edit listings: Listings, take bid: Bid, now: Moment) -> Bid? {
  proved require is_sound(listings) and is_free(listings, bid) and bid.position < bid.group.size
  proved require holds_ripple(listings, []) and holds_group(listings, bid)
  claim is_sound(listings) and holds_ripple(listings, [])
  claim is_contest(listings, old listings, old bid, result, now)
  claim is_step(listings, old listings, old bid, result, now)
  claim has_exact_prices(listings, old listings, (old bid).buyer, [])
  claim if can_bid(old listings, old bid, now) { has_counted(listings, old listings, old bid, now) }
  claim every buyer: Name {
    every choice: Choice {
      if is_answered(old listings, buyer, choice) { is_answered(listings, buyer, choice) }
    }
  }

  claim if result is some(next) {
    is_free(listings, next)
      and holds_group(listings, next)
      and 0 <= leaders_moves_left(listings)
      and moves_left(next) + leaders_moves_left(listings)
        < moves_left(old bid) + leaders_moves_left(old listings)
  }

  name = bid.group[bid.position]
  var loser = try loaded(edit listings, name).enter(bid, now)
  loser.position += 1
  loser
}

fn loaded(listings: Listings, name: Name) -> edit Listing {
  listings.get(name) else panic("every listing that a ripple can reach has been loaded")
}
