// One auction, and the automatic bidding in it. Only this module can read a maximum.
part proofs/listing

import bytes { Bytes }
import ./values { Amount, Money, Name }

// What the seller chose. After any bid, at least `extension` is left before the deadline.
pub data Terms {
  title: Text,
  opening: Amount,
  step: Amount,
  extension: Duration,
  listed_until: Moment? = none,  // The first deadline. It's none only if an older program saved it.
}

// A buyer's private maximum. Tickets are handed out in the order that offers are accepted.
data Offer { maximum: Amount, ticket: Int }

// A buyer's bid on a group of listings, and how far along the group it has got. It's stored only in
// the listing that it leads, and moves on from there when it's outbid.
pub data Bid { buyer: Name, group: List<Name>, position: Size = 0 }

pub data Lead { bid: Bid, price: Amount }

// A line of the public history.
pub data PublicBid { at: Moment, buyer: Name, amount: Amount }

pub type Listing {
  pub readonly terms: Terms,
  pub readonly deadline: Moment,
  pub readonly is_closed: Bool = false,
  pub readonly lead: Lead? = none,
  pub readonly history: List<PublicBid> = [],
  offers: Map<Name, Offer> = Map(),
  next_ticket: Int = 0,
  // Whether the leader has raised in the last stretch since the history's last line.
  pub readonly has_late_raise: Bool = false,
  pub readonly is_withdrawn: Bool = false,
}
  // The leader never pays more than their maximum, or less than the opening price.
  claim if @lead is some(lead) {
    @offers.get(lead.bid.buyer) is some(offer) and @terms.opening <= lead.price <= offer.maximum
  }

  claim if @lead is some(lead) { lead.bid.position < lead.bid.group.size }

  // The history ends with the lead, and gives away no amount that the price hasn't reached.
  claim if @lead is some(lead) {
    @history.last() is some(last) and last.buyer == lead.bid.buyer and last.amount == lead.price
  }

  claim every bid in @history { @lead is some(lead) and bid.amount <= lead.price }
  claim every _, offer in @offers {
    offer.maximum >= @terms.opening and offer.ticket < @next_ticket
  }

  // Nobody leads, has won or has ever bid on a withdrawn listing.
  claim if @is_withdrawn { @is_closed and @lead is none and @history.is_empty() }

pub Listing is Bytes { is_saved = true }

pub spec fn Listing.maximum_of(self, buyer: Name) -> Amount? { @offers.get(buyer)?.maximum }

// Whether `first` has an offer that was accepted before the one that `second` has.
spec fn Listing.is_earlier(self, first: Name, second: Name) -> Bool {
  @offers.get(first) is some(a) and @offers.get(second) is some(b) and a.ticket < b.ticket
}

// Whether `first` has the higher maximum, or an equal one that was accepted earlier.
spec fn Listing.is_ahead(self, first: Name, second: Name) -> Bool {
  @maximum_of(first) is some(a)
    and @maximum_of(second) is some(b)
    and (a > b or (a == b and @is_earlier(first, second)))
}

// Whether the buyer's offer is the latest, and nothing about anyone else's has changed.
spec fn Listing.has_latest_offer(self, before: Listing, buyer: Name, maximum: Amount) -> Bool {
  @maximum_of(buyer) == maximum and every other: Name {
    other == buyer
      or (@offers.get(other) == before.offers.get(other)
        and (not @offers.has(other) or @is_earlier(other, buyer)))
  }
}

// Whether the buyer's offer, unless it's gone, has the maximum and the place in line that it had.
pub spec fn Listing.keeps_offer(self, before: Listing, buyer: Name) -> Bool {
  not @offers.has(buyer) or @offers.get(buyer) == before.offers.get(buyer)
}

// Whether the buyer has just the offer that they had, or still has none.
pub spec fn Listing.has_same_offer(self, before: Listing, buyer: Name) -> Bool {
  @offers.get(buyer) == before.offers.get(buyer)
}

// Whether the buyer's offer, unless it's gone, has this maximum and is behind all that there were.
pub spec fn Listing.is_last_in_line(self, before: Listing, buyer: Name, maximum: Amount) -> Bool {
  if @offers.get(buyer) is some(offer) {
    offer.maximum == maximum and every _, earlier in before.offers { earlier.ticket < offer.ticket }
  }
}

// Whether the offer that the buyer had in `before` can do no more here. Someone else leads, with a
// higher maximum or an equal one that's no later, and another step would be more than the offer.
pub spec fn Listing.has_outbid(self, before: Listing, buyer: Name) -> Bool {
  before.offers.get(buyer) is some(mine)
    and @has_outbid_amount(buyer, mine.maximum)
    and @lead is some(lead)
    and @offers.get(lead.bid.buyer) is some(theirs)
    and (theirs.maximum > mine.maximum or theirs.ticket <= mine.ticket)
}

// The same for an offer that's last in line, and so loses every tie.
pub spec fn Listing.has_outbid_amount(self, buyer: Name, maximum: Amount) -> Bool {
  @lead is some(lead)
    and lead.bid.buyer != buyer
    and @maximum_of(lead.bid.buyer) is some(leading)
    and maximum <= leading
    and maximum < lead.price + @terms.step
}

// Whether the buyer leads, or else the leader has had to go a step past this maximum, or as far
// toward that as their own allows.
pub spec fn Listing.has_answered(self, buyer: Name, maximum: Amount) -> Bool {
  @lead is some(lead)
    and @maximum_of(lead.bid.buyer) is some(leading)
    and maximum <= leading
    and (lead.bid.buyer == buyer or lead.price >= min(leading, maximum + @terms.step))
}

pub spec fn Listing.has_same_offers(self, other: Listing) -> Bool {
  identical(@offers, other.offers)
}

// Whether everything but the offers is the same.
pub spec fn Listing.looks_like(self, other: Listing) -> Bool {
  @terms == other.terms
    and @deadline == other.deadline
    and @is_closed == other.is_closed
    and @is_withdrawn == other.is_withdrawn
    and @lead == other.lead
    and @history == other.history
    and @has_late_raise == other.has_late_raise
}

// Whether nothing has changed, except that an open listing may have been extended.
pub spec fn Listing.is_extension_of(self, before: Listing, now: Moment) -> Bool {
  @terms == before.terms
    and @is_closed == before.is_closed
    and @is_withdrawn == before.is_withdrawn
    and @lead == before.lead
    and @history == before.history
    and @has_late_raise == before.has_late_raise
    and @has_same_offers(before)
    and (@deadline == before.deadline
      or (before.is_open(now) and @deadline == max(before.deadline, now + @terms.extension)))
}

// All that bidding at the time `now` may do to a listing, however many bids are made.
pub spec fn Listing.follows(self, before: Listing, now: Moment) -> Bool {
  @looks_like(before)
    or (not before.is_closed
      and now < before.deadline
      and not @is_closed
      and @terms == before.terms
      and @deadline == max(before.deadline, now + @terms.extension)
      and @adds_to(before, now))
}

// A contest does no more than that, and changes a listing only as it adds to the history.
pub spec fn Listing.follows_contests(self, before: Listing, now: Moment) -> Bool {
  @follows(before, now)
    and (@looks_like(before) or (@history.size > before.history.size and not @has_late_raise))
}

// Whether the price hasn't fallen, and the history has only had lines added, which are dated `now`.
spec fn Listing.adds_to(self, before: Listing, now: Moment) -> Bool {
  (if before.lead is some(was) { @lead is some(lead) and lead.price >= was.price })
    and before.history.is_prefix_of(@history)
    and (every index in before.history.size..@history.size { @history[index].at == now })
    and (@history.size > before.history.size or @lead == before.lead)
}

// The bid that the leader last answered, which is the history's last line but one.
pub spec fn Listing.runner_up(self) -> PublicBid? { @history.get(@history.size - 2) }

// Whether the leader pays a step more than someone else bid, or their maximum if that's less, or
// the opening price if they're the only bidder.
pub spec fn Listing.has_exact_price(self) -> Bool {
  @lead is some(lead)
    and @maximum_of(lead.bid.buyer) is some(maximum)
    and if @runner_up() is some(line) {
      line.buyer != lead.bid.buyer and lead.price == min(maximum, line.amount + @terms.step)
    } else {
      lead.price == @terms.opening
    }
}

// Whether all that's saved fits its having been listed with this deadline.
pub spec fn Listing.fits_listing_until(self, listed: Moment, now: Moment) -> Bool {
  if @terms.listed_until is some(recorded) {
    listed == recorded
  } else {
    listed == @deadline
      or (listed < @deadline and not @is_closed and now < @deadline <= now + @terms.extension)
  }
}

pub spec fn Listing.could_be_like(self, other: Listing, now: Moment) -> Bool {
  @terms.extension == other.terms.extension and any listed: Moment {
    @fits_listing_until(listed, now) and other.fits_listing_until(listed, now)
  }
}

pub fn Listing.new(terms: Terms) -> Listing {
  proved require terms.listed_until is not none
  claim result.terms == terms and terms.listed_until == result.deadline

  Listing {
    terms,
    deadline: terms.listed_until else panic("a new listing's terms have a deadline"),
  }
}

// Finds damage that the claims above let through: a leader who's at another listing in their group,
// or a count of tickets that no bidding could reach, and that further offers could overflow.
pub fn Listing.is_damaged(self, name: Name) -> Bool {
  @next_ticket > Int.max_value() / 2
    or (@lead is some(lead) and lead.bid.group[lead.bid.position] != name)
}

// Closing is recorded, so that a clock that's set back can't reopen an auction.
pub fn Listing.is_open(self, now: Moment) -> Bool { not @is_closed and now < @deadline }

// Extending a listing leaves it in its last stretch, and changes nothing before then.
pub fn Listing.is_in_last_stretch(self, now: Moment) -> Bool {
  @is_open(now) and @deadline <= now + @terms.extension
}

pub fn Listing.close_if_expired(edit self, now: Moment) {
  claim identical(self, Listing { ..old self, is_closed: old @is_closed or now >= @deadline })

  if now >= @deadline { @is_closed = true }
}

// The offers of those who were waiting stay, as on any closed listing.
pub fn Listing.withdraw(edit self) {
  proved require not @is_closed and @history.is_empty()
  claim identical(self, Listing { ..old self, is_closed: true, is_withdrawn: true })

  @is_closed = true
  @is_withdrawn = true
}

// Whether the two were listed with the same deadline and extension, or may have been.
pub fn Listing.is_like(self, other: Listing, now: Moment) -> Bool {
  claim result == @could_be_like(other, now)

  latest = min(@terms.listed_until else @deadline, other.terms.listed_until else other.deadline)
  @terms.extension == other.terms.extension
    and @may_be_listed_until(latest, now)
    and other.may_be_listed_until(latest, now)
}

// Without a record, a listing that's in its last stretch may have been extended from any time.
fn Listing.may_be_listed_until(self, deadline: Moment, now: Moment) -> Bool {
  if @terms.listed_until is some(listed) { return deadline == listed }
  deadline == @deadline or (deadline < @deadline and @is_in_last_stretch(now))
}

// The least that a new bid may offer.
pub fn Listing.asking_price(self) -> Money {
  claim if @lead is some(lead) {
    result - lead.price == @terms.step
  } else {
    result == @terms.opening
  }

  if @lead is some(lead) { lead.price + @terms.step } else { @terms.opening }
}

pub fn Listing.has_offer(self, buyer: Name) -> Bool { @offers.has(buyer) }

// Whether nobody has bid here, but a group may yet move on to it.
pub fn Listing.is_only_awaited(self) -> Bool {
  not @is_closed and @lead is none and not @offers.is_empty()
}

pub fn Listing.is_led_by(self, buyer: Name) -> Bool {
  @lead is some(lead) and lead.bid.buyer == buyer
}

// Whether the buyer has an offer here, or has ever bid here.
pub fn Listing.involves(self, buyer: Name) -> Bool {
  claim if @is_led_by(buyer) { result }

  @has_offer(buyer) or @history.any(bid => bid.buyer == buyer)
}

// The items after this one in its leader's group. Those that are open are the waiting items.
pub fn Listing.later_items(self) -> [Name] {
  lead = @lead else return []
  lead.bid.group[lead.bid.position + 1..]
}

// In the last stretch, the leader gets one raise for each line of the history.
pub fn Listing.is_out_of_raises(self, now: Moment) -> Bool {
  @has_late_raise and @is_in_last_stretch(now)
}

// Records a buyer's maximum and its place in line, without bidding yet.
pub fn Listing.add_offer(edit self, buyer: Name, maximum: Amount) {
  require maximum >= @asking_price()
  claim @has_latest_offer(old self, buyer, maximum)

  @record_offer(buyer, maximum)
}

// Raises the leader's maximum, which leaves the price as it is. The new maximum is accepted now, so
// it goes to the back of the line for ties. Returns false if it's no higher than the old one.
pub fn Listing.raise(edit self, buyer: Name, maximum: Amount, now: Moment) -> Bool {
  require @is_open(now) and @is_led_by(buyer)
  proved require not @is_out_of_raises(now)
  claim if result { @has_latest_offer(old self, buyer, maximum) } else { identical(self, old self) }

  if maximum <= @offer_of(buyer).maximum { return false }
  @record_offer(buyer, maximum)
  @count_raise(now)
  true
}

// In the last stretch, extends the deadline and uses up the late raise.
pub fn Listing.count_raise(edit self, now: Moment) {
  proved require @is_open(now) and not @is_out_of_raises(now)

  if @is_in_last_stretch(now) { @has_late_raise = true }
  @extend(now)
}

// Gives the leader a new group, which starts with this listing.
pub fn Listing.set_group(edit self, take group: List<Name>) {
  proved require not group.is_empty()

  lead = @lead else panic("only a leader has a group")
  @lead = Lead { bid: Bid { buyer: lead.bid.buyer, group }, price: lead.price }
}

fn Listing.record_offer(edit self, buyer: Name, maximum: Amount) {
  proved require maximum >= (@lead?.price else @terms.opening)

  @offers[buyer] = Offer { maximum, ticket: @next_ticket }
  @next_ticket += 1
}

pub fn Listing.remove_offer(edit self, buyer: Name) {
  require not @is_led_by(buyer)
  claim every other: Name {
    other == buyer or @offers.get(other) == (old @offers).get(other)
  }

  if not @is_closed { _ = @offers.swap_remove(buyer) }
}

fn Listing.offer_of(self, buyer: Name) -> Offer {
  @offers.get(buyer) else panic("a buyer only bids after making an offer")
}

fn Offer.beats(self, other: Offer) -> Bool {
  @maximum > other.maximum or (@maximum == other.maximum and @ticket < other.ticket)
}

// The winner of a contest pays one step more than the loser offered, if their maximum allows.
fn winning_price(winner: Offer, loser: Offer, step: Amount) -> Amount {
  min(winner.maximum, loser.maximum + step)
}

// Bids for a buyer who has made an offer, against the leader. Returns whichever of the two is left
// without the lead. The history gets the last step of each, and not all the steps on the way there.
pub fn Listing.enter(edit self, take bid: Bid, now: Moment) -> Bid? {
  proved require @has_offer(bid.buyer) and bid.position < bid.group.size
  claim identical(@offers, old @offers) and @follows_contests(old self, now)
  claim if old @is_closed or now >= old @deadline {
    identical(self, old self) and result == old bid
  } else if old @lead is some(lead) {
    if @is_ahead((old bid).buyer, lead.bid.buyer) {
      @lead?.bid == old bid and result == lead.bid
    } else {
      @lead?.bid == lead.bid and result == old bid
    }
  } else {
    @lead == Lead { bid: old bid, price: @terms.opening } and result is none
  }

  // The price never goes further than one step past the maximum that has just been beaten.
  claim if @lead != old @lead and result is some(loser) {
    @lead is some(lead)
      and @maximum_of(loser.buyer) is some(beaten)
      and beaten <= lead.price <= beaten + @terms.step
  }

  // A contest ends with the loser's whole maximum, and the least that it takes to answer that.
  claim if @history.size > old @history.size and not (old self).is_led_by((old bid).buyer) {
    @has_exact_price() and if @runner_up() is some(line) { @maximum_of(line.buyer) == line.amount }
  }

  if not @is_open(now) { return bid }
  offer = @offer_of(bid.buyer)
  lead = @lead else {
    @set_lead(bid, @terms.opening, now)
    return none
  }

  leading = @offer_of(lead.bid.buyer)
  if offer.beats(leading) {
    if leading.maximum > lead.price { @set_lead(lead.bid, leading.maximum, now) }
    @set_lead(bid, winning_price(offer, leading, @terms.step), now)
    return lead.bid
  }

  // An offer that the price has left behind makes no bid.
  if offer.maximum >= @asking_price() {
    @set_lead(bid, offer.maximum, now)
    @set_lead(lead.bid, winning_price(leading, offer, @terms.step), now)
  }

  bid
}

fn Listing.set_lead(edit self, take bid: Bid, price: Amount, now: Moment) {
  proved require @is_open(now) and (@lead?.price else @terms.opening) <= price
  proved require @maximum_of(bid.buyer) is some(maximum) and price <= maximum
  proved require bid.position < bid.group.size

  @history.push(PublicBid { at: now, buyer: bid.buyer, amount: price })
  @lead = Lead { bid, price }
  @has_late_raise = false
  @extend(now)
}

pub fn Listing.extend(edit self, now: Moment) {
  proved require @is_open(now)

  @deadline = max(@deadline, now + @terms.extension)
}
