// Lets a buyer change the rest of a group, while its bid on the listing that it leads stands.
part of market

// One item of a revision. Without a maximum, it's a waiting item that keeps its offer.
pub data Item { listing: Name, maximum: Amount? = none }

// The listings of the revised group, in order.
pub fn revised_group(led: Name, items: [Item]) -> List<Name> {
  var group: List<Name> = [led]
  for item in items { group.push(item.listing) }
  group
}

// Makes the group that leads `led` that listing and then the items, or else refuses all of it.
// Giving any maximum counts as a raise on `led`, though the maximum there stays as it is.
pub fn Market.revise(edit self, buyer: Name, led: Name, items: [Item], now: Moment) {
  @check_revision(buyer, led, items, now)
  is_raise = items.any(item => item.maximum is not none)
  if is_raise and @listings[led].is_out_of_raises(now) { fail Refusal.already_raised(led) }

  regroup(edit @listings, buyer, led, items)
  if is_raise {
    before = copy @listings
    loaded(edit @listings, led).count_raise(now)
    extend_fallbacks(edit @listings, before, led, now)
  }
}

fn Market.check_revision(self, buyer: Name, led: Name, items: [Item], now: Moment) {
  listing = @listings.get(led) else fail Refusal.unknown(led)
  for item in items {
    if not @listings.has(item.listing) { fail Refusal.unknown(item.listing) }
  }

  if not listing.is_open(now) { fail Refusal.closed(led) }
  lead = listing.lead else fail Refusal.not_leading(led)
  if lead.bid.buyer != buyer { fail Refusal.not_leading(led) }

  members = Set.of(lead.bid.group)
  later = Set.of(listing.later_items())
  var named = Set.of([led])
  for item in items {
    name = item.listing
    wanted = @listings[name]
    if named.has(name) { fail Refusal.repeated(name) }
    named.add(name)
    if not wanted.is_open(now) { fail Refusal.closed(name) }
    if wanted.has_offer(buyer) and not members.has(name) { fail Refusal.already_in_group(name) }
    if item.maximum is some(maximum) {
      if maximum < wanted.asking_price() { fail Refusal.too_low(name, wanted.asking_price()) }
    } else if not later.has(name) {
      fail Refusal.not_waiting(name)
    }
  }
}

fn regroup(edit listings: Listings, buyer: Name, led: Name, items: [Item]) {
  group = revised_group(led, items)
  kept = Set.of(group)
  was = copy (listings[led].lead else panic("the buyer leads it")).bid.group
  for name in was {
    if not kept.has(name) { loaded(edit listings, name).remove_offer(buyer) }
  }

  for item in items {
    if item.maximum is some(maximum) {
      loaded(edit listings, item.listing).add_offer(buyer, maximum)
    }
  }

  loaded(edit listings, led).set_group(group)
}
