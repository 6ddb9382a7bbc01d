// Why one contest gives away no maximum that it doesn't reach. Only proofs use this.
part of listing

// Whether the two have the same offers in the same order, but for maximums of `floor` or more.
pub spec fn Listing.has_same_offers_below(self, other: Listing, floor: Money) -> Bool {
  every buyer: Name {
    (if @maximum_of(buyer) is some(mine) {
      other.maximum_of(buyer) is some(theirs) and (mine == theirs or min(mine, theirs) >= floor)
    } else {
      not other.has_offer(buyer)
    }) and every rival: Name { @is_earlier(buyer, rival) == other.is_earlier(buyer, rival) }
  }
}

fn entered(listing: Listing, bid: Bid, now: Moment) -> (Listing, Bid?)? {
  claim terminates
  claim never panics

  if not listing.has_offer(bid.buyer) or bid.position >= bid.group.size { return none }
  var after = copy listing
  loser = after.enter(bid, now)
  (after, loser)
}

// Whether this listing and this loser are what `enter` makes of `before`.
pub spec fn Listing.is_entered(self, before: Listing, bid: Bid, loser: Bid?, now: Moment) -> Bool {
  entered(before, bid, now) is some((after, left)) and identical(self, after) and loser == left
}

pub proof fn contests_agree(
  before: Listing,
  after: Listing,
  loser: Bid?,
  twin_before: Listing,
  twin_after: Listing,
  twin_loser: Bid?,
  bid: Bid,
  now: Moment,
  floor: Money,
) {
  require after.is_entered(before, bid, loser, now)
  require twin_after.is_entered(twin_before, bid, twin_loser, now)
  require before.looks_like(twin_before) and before.has_same_offers_below(twin_before, floor)
  require after.asking_price() <= floor
  claim after.looks_like(twin_after) and loser == twin_loser
}
