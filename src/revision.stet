// Lets a buyer change the rest of a group, while its bid on the listing that it leads stands.
part of market

// One item of a revision: a waiting item that keeps its offer, or a choice such as a bid has.
pub type Item = bare(Name) | given(Choice)

pub fn Item.listing(self) -> read Name {
  claim self == :bare(result) or (self is :given(choice) and choice.listing == result)

  match self {
    :bare(name) => name
    :given(choice) => choice.listing
  }
}

fn choices_in(items: [Item]) -> List<Choice> {
  claim every choice: Choice { result.has(choice) == items.has(:given(choice)) }
  claim if has_no_repeats(items) {
    every index, choice in result {
      every earlier in 0..index { result[earlier].listing != choice.listing }
    }
  }

  items.filter_map(item => if item is :given(choice) { some(choice) } else { none })
}

// The listings of the revised group, in order.
pub fn revised_group(led: Name, items: [Item]) -> List<Name> {
  claim is_revised_group(result, led, items)

  var group: List<Name> = [led]
  for item in items { group.push(item.listing()) }
  group
}

// Makes the group that leads `led` that listing and then the items, or else refuses all of it.
// Giving any maximum counts as a raise on `led`, though the maximum there stays as it is.
pub fn Market.revise(edit self, buyer: Name, led: Name, items: [Item], now: Moment) {
  proved require holds_ripple(@listings, revised_group(led, items))
  claim terminates
  claim never panics except [Listing.record_offer]
  claim if fails { identical(@listings, old @listings) }
  claim succeeds == is_revisable(old @listings, buyer, led, items, now)

  // The group is the led listing and then the items. No leader, price or history changes, and nor
  // does any other group.
  claim if succeeds { has_regrouped(@listings, old @listings, led, items) }

  // Each given maximum is last in line, each open item that's left out loses its offer, and every
  // other offer is as it was.
  claim if succeeds {
    has_revised_offers(@listings, old @listings, buyer, led, items)
  }

  // With a maximum, it moves the deadlines that a raise would for the new group, and uses up the
  // same late raise. Without one, it does neither.
  claim if succeeds and gives_maximum(items) {
    has_exact_deadlines(@listings, old @listings, led, now)
      and records_late_raises(@listings, old @listings, led, now)
  }

  claim if not gives_maximum(items) { has_same_times(@listings, old @listings) }

  // So between two lines of a listing's history, at most one raise or revision there moves any
  // deadline.
  claim if any name, listing in @listings { listing.deadline != (old @listings)[name].deadline } {
    not (old @listings)[led].has_late_raise and @listings[led].has_late_raise
  }

  // An expired auction keeps its deadline.
  claim every name, was in old @listings {
    was.is_open(now) or @listings.get(name)?.deadline == was.deadline
  }

  @check_revision(buyer, led, items, now)
  is_a_raise = items.any(item => item is :given(_))
  if is_a_raise and @listings[led].is_out_of_raises(now) { fail Refusal.already_raised(led) }

  regroup(edit @listings, buyer, led, items, now)
  if is_a_raise {
    before = copy @listings
    loaded(edit @listings, led).count_raise(now)
    prove records_late_raises(@listings, old @listings, led, now)
    extend_later_items(edit @listings, before, led, now)

    // Without this, showing that nobody leads twice takes a long search.
    prove is_sound(@listings)
    proof overtime_agrees(@listings, before, @listings, old @listings, led, now)
    proof overtime_starts_late(@listings, old @listings, led, now)
  }

  proof nobody_leads_twice(@listings)
}

fn Market.check_revision(self, buyer: Name, led: Name, items: [Item], now: Moment) {
  claim succeeds == is_valid_revision(@listings, buyer, led, items, now)

  listing = @listings.get(led) else fail Refusal.unknown(led)
  for item in items {
    if not @listings.has(item.listing()) { fail Refusal.unknown(item.listing()) }
  }

  if not listing.is_open(now) { fail Refusal.closed(led) }
  lead = listing.lead else fail Refusal.not_leading(led)
  if lead.bid.buyer != buyer { fail Refusal.not_leading(led) }

  members = Set.of(lead.bid.group)
  later = Set.of(listing.later_items())
  var named = Set.of([led])
  for index, item in items {
    invariant every other: Name {
      named.has(other) == (other == led or is_named(items[..index], other))
    }

    invariant every earlier in 0..index {
      is_valid_item(@listings, buyer, led, items, earlier, now)
    }

    name = item.listing()
    wanted = @listings[name]
    if named.has(name) { fail Refusal.repeated(name) }
    named.add(name)
    if not wanted.is_open(now) { fail Refusal.closed(name) }
    if wanted.has_offer(buyer) and not members.has(name) { fail Refusal.already_in_group(name) }
    if item is :given(choice) {
      if choice.maximum < wanted.asking_price() {
        fail Refusal.too_low(name, wanted.asking_price())
      }
    } else if not later.has(name) {
      fail Refusal.not_waiting(name)
    }
  }
}

fn regroup(edit listings: Listings, buyer: Name, led: Name, items: [Item], now: Moment) {
  proved require is_sound(listings) and holds_ripple(listings, [])
  proved require is_valid_revision(listings, buyer, led, items, now)
  claim is_sound(listings) and holds_ripple(listings, [])
  claim has_regrouped(listings, old listings, led, items)
  claim has_revised_offers(listings, old listings, buyer, led, items)
  claim has_same_times(listings, old listings)

  group = revised_group(led, items)
  kept = Set.of(group)
  lead = listings[led].lead else panic("the buyer leads it")
  left_out = lead.bid.group.filter(name => not kept.has(name))
  remove_offers(edit listings, buyer, left_out)
  choices = choices_in(items)
  spec between = listings
  add_offers(edit listings, buyer, choices)
  proof offers_are_revised(listings, between, old listings, buyer, led, items, left_out, choices)
  loaded(edit listings, led).set_group(group)
  proof regrouping_is_sound(listings, old listings, buyer, led, items, now)
}
