// Bids on groups of listings, and the ripple as outbid buyers move on.
import ./listing { Bid, Listing, Terms }
import ./values { Amount, Money, Name }

// The listings that one command works on, which needn't be all that there are.
pub type Market { pub readonly listings: Map<Name, Listing> = Map() }

// One item of a group.
pub data Choice { listing: Name, maximum: Amount }

pub type Refusal =
  | name_taken(Name)
  | deadline_passed
  | empty_group
  | unknown(Name)
  | repeated(Name)
  | closed(Name)
  | too_low(Name, asking: Money)
  | already_in_group(Name)
  | not_raised(Name)

pub fn Market.of(take listings: Map<Name, Listing>) -> Market { Market { listings } }

pub fn Market.sell(edit self, name: Name, terms: Terms, deadline: Moment, now: Moment) {
  if @listings.has(name) { fail Refusal.name_taken(name) }
  if deadline <= now { fail Refusal.deadline_passed }
  @listings[name] = Listing.new(terms, deadline)
}

pub fn Market.close_expired(edit self, now: Moment) {
  for _, edit listing in @listings { listing.close_if_expired(now) }
}

// Accepts a bid on all of its choices or refuses it on all, and then follows the ripple to its end.
// A bid on just a listing that the buyer leads raises their maximum there, and keeps their group.
pub fn Market.place(edit self, buyer: Name, choices: [Choice], now: Moment) {
  if choices is [choice] and @is_leading(buyer, choice.listing, now) {
    is_raised = @listing(choice.listing).raise(buyer, choice.maximum, now)
    if not is_raised { fail Refusal.not_raised(choice.listing) }
  } else {
    @place_group(buyer, choices, now)
  }
}

fn Market.is_leading(self, buyer: Name, name: Name, now: Moment) -> Bool {
  @listings.get(name) is some(listing) and listing.is_open(now) and listing.is_led_by(buyer)
}

fn Market.place_group(edit self, buyer: Name, choices: [Choice], now: Moment) {
  if choices.is_empty() { fail Refusal.empty_group }
  for index, choice in choices {
    if choices[..index].any(earlier => earlier.listing == choice.listing) {
      fail Refusal.repeated(choice.listing)
    }

    if @refusal(buyer, choice, now) is some(refusal) { fail refusal }
  }

  for choice in choices { @listing(choice.listing).add_offer(buyer, choice.maximum) }
  @ripple(Bid { buyer, group: choices.map(choice => choice.listing) }, now)
}

fn Market.refusal(self, buyer: Name, choice: Choice, now: Moment) -> Refusal? {
  name = choice.listing
  listing = @listings.get(name) else return :unknown(name)
  if not listing.is_open(now) { return :closed(name) }

  // If a buyer's groups could overlap, one could lead this listing and the other its neighbor.
  if listing.has_offer(buyer) { return :already_in_group(name) }
  if choice.maximum < listing.asking_price() { return :too_low(name, listing.asking_price()) }
  none
}

// Each contest leaves at most one bid without a lead, so the ripple is a single chain. It ends at a
// listing that nobody was leading, or with a bid that has run out of listings.
fn Market.ripple(edit self, take first: Bid, now: Moment) {
  var bid = first
  while bid.position < bid.group.size {
    name = bid.group[bid.position]
    bid = @listing(name).enter(bid, now) else return
    bid.position += 1
  }

  // The bid has lost everywhere, so its buyer is free to bid on these listings again.
  for name in bid.group { @listing(name).remove_offer(bid.buyer) }
}

fn Market.listing(self, name: Name) -> edit Listing {
  @listings.get(name) else panic("every listing that a ripple can reach has been loaded")
}
