fn start() -> Moment { Moment.epoch() }

fn lamp(opening: Amount = 10, step: Amount = 1) -> Listing {
  Listing.new(Terms { title: "", opening, step, extension: 2m, listed_until: start() + 10m })
}

fn Listing.enter_alone(edit self, buyer: Name, elapsed: Duration = 0s) -> Name? {
  @enter(Bid { buyer, group: ["lamp"] }, start() + elapsed)?.buyer
}

fn Listing.bid(edit self, buyer: Name, maximum: Amount, elapsed: Duration = 0s) -> Name? {
  @add_offer(buyer, maximum)
  @enter_alone(buyer, elapsed)
}

fn Listing.summary(self) -> Text { @history.map(bid => "{bid.buyer} {bid.amount}").join(", ") }

test "the first bid pays the opening price" {
  var listing = lamp()
  expect listing.asking_price() == 10
  expect listing.bid("ann", 50) is none
  expect listing.summary() == "ann 10.00" and listing.asking_price() == 11
}

test "the leader answers a lower maximum with one step more" {
  var listing = lamp()
  _ = listing.bid("ann", 50)
  expect listing.bid("bo", 20) == "bo"
  expect listing.summary() == "ann 10.00, bo 20.00, ann 21.00"
}

test "a higher maximum takes the lead by one step" {
  var listing = lamp()
  _ = listing.bid("ann", 50)
  expect listing.bid("bo", 80) == "ann"
  expect listing.summary() == "ann 10.00, ann 50.00, bo 51.00"
}

test "the last step is cut short at the maximum" {
  var listing = lamp()
  _ = listing.bid("ann", 50)
  _ = listing.bid("bo", 50.25)
  expect listing.summary() == "ann 10.00, ann 50.00, bo 50.25"
}

test "of equal maximums the first accepted wins, whichever bids first" {
  var listing = lamp()
  listing.add_offer("ann", 50)
  listing.add_offer("bo", 50)
  (first, second): (Name, Name) = each(("ann", "bo"), ("bo", "ann"))
  _ = listing.enter_alone(first)
  expect listing.enter_alone(second) == "bo"
  expect listing.is_led_by("ann") and listing.lead?.price == 50
}

test "an offer that the price has left behind makes no bid" {
  var listing = lamp()
  listing.add_offer("cy", 21.50)
  _ = listing.bid("ann", 50)
  _ = listing.bid("bo", 20)
  expect listing.enter_alone("cy") == "cy"
  expect listing.summary() == "ann 10.00, bo 20.00, ann 21.00"
}

test "the largest amounts don't overflow" {
  var listing = lamp(1_000_000_000_000, 1_000_000_000_000)
  _ = listing.bid("ann", 1_000_000_000_000)
  expect listing.asking_price() == 2_000_000_000_000
}

test "an early bid leaves the deadline alone, and each late one extends it" {
  var listing = lamp()
  _ = listing.bid("ann", 50, 8m)
  expect listing.deadline == start() + 10m
  _ = listing.bid("bo", 20, 10m - 1us)
  expect listing.deadline == start() + 12m - 1us
  _ = listing.bid("cy", 60, 11m)
  expect listing.deadline == start() + 13m
}

test "a bid at the deadline is too late" {
  var listing = lamp()
  expect listing.bid("ann", 50, 10m) == "ann"
  expect listing.lead is none and listing.deadline == start() + 10m
}

test "a closed auction stays closed when the clock is set back" {
  var listing = lamp()
  listing.close_if_expired(start() + 10m - 1us)
  expect not listing.is_closed
  listing.close_if_expired(start() + 10m)
  listing.close_if_expired(start())
  expect listing.is_closed and listing.bid("ann", 50) == "ann"
}

test "a withdrawn listing takes no bid, even from a buyer who was waiting for it" {
  var listing = lamp()
  listing.add_offer("ann", 50)
  listing.withdraw()
  listing.close_if_expired(start() + each(0s, 1h))
  expect listing.enter_alone("ann", each(-1h, 0s)) == "ann"
  expect listing.is_withdrawn and listing.lead is none and listing.summary() == ""
}

test "listings are alike by the deadlines that they were listed with, and not their present ones" {
  var extended = lamp()
  _ = extended.bid("ann", 50, 9m)
  later = Listing.new(Terms { ..lamp().terms, listed_until: extended.deadline })
  slower = Listing.new(Terms { ..lamp().terms, extension: 3m })
  now = start() + 9m
  expect extended.is_like(lamp(), now) and lamp().is_like(extended, now)
  expect not extended.is_like(later, now) and not later.is_like(extended, now)
  expect not lamp().is_like(slower, now)
}

// A listing as an older program saved it.
fn unrecorded(length: Duration) -> Listing {
  Listing { terms: Terms { ..lamp().terms, listed_until: none }, deadline: start() + length }
}

test "an older listing may have had an earlier deadline, but only once it's in its last stretch" {
  (length, elapsed, is_like) = each((10m, 0s, true), (11m, 9m - 1us, false), (11m, 9m, true))
  other = each(lamp(), unrecorded(10m))
  expect unrecorded(length).is_like(other, start() + elapsed) == is_like
  expect other.is_like(unrecorded(length), start() + elapsed) == is_like
  expect not unrecorded(10m - 1us).is_like(lamp(), start() + 9m)
}
