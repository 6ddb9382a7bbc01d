import random
import ./listing { PublicBid }
import ./model { Model, Request }
import ./options
import ./report

fn start() -> Moment { Moment.epoch() }

fn terms(length: Duration, extension: Duration = 2m) -> Terms {
  Terms { title: "", opening: 10, step: 1, extension, listed_until: start() + length }
}

// Listing a ends after 10 minutes, b after 5 and c after 11.
fn three_listings() -> Market {
  var market = Market {}
  market.sell("a", terms(10m), start())
  market.sell("b", terms(5m), start())
  market.sell("c", terms(11m), start())
  market
}

fn Market.bid(edit self, buyer: Name, choices: [(Name, Amount)], elapsed: Duration = 0s) {
  @place(buyer, choices.map(((listing, maximum)) => Choice { listing, maximum }), start() + elapsed)
}

fn Market.summary(self) -> Text {
  @listings
    .filter_map((name, listing) => {
      lead = try listing.lead
      "{name}: {lead.bid.buyer} {lead.price}"
    })
    .join(", ")
}

test "a group bids on its first item only" {
  var market = three_listings()
  market.bid("ann", [("a", 20), ("b", 20)])
  expect market.summary() == "a: ann 10.00"
}

test "one bid ripples through every auction" {
  var market = three_listings()
  market.bid("ann", [("a", 20), ("b", 40)])
  market.bid("bo", [("b", 30), ("c", 30)])
  market.bid("cy", [("a", 25)])
  expect market.summary() == "a: cy 21.00, b: ann 31.00, c: bo 10.00"
}

test "a ripple can come back to the bid that started it" {
  var market = three_listings()
  market.bid("ann", [("a", 20), ("b", 40)])
  market.bid("bo", [("b", 30), ("a", 50)])
  market.bid("cy", [("a", 25), ("c", 25)])
  expect market.summary() == "a: bo 26.00, b: ann 31.00, c: cy 10.00"
}

test "a group that arrives late wins a tie with a newer bid" {
  var market = three_listings()
  market.bid("ann", [("a", 20), ("b", 30)])
  market.bid("bo", [("b", 30)])
  market.bid("cy", [("a", 25)])
  expect market.summary() == "a: cy 21.00, b: ann 30.00"
}

test "a ripple skips an expired listing, and extends those that it bids on" {
  var market = three_listings()
  market.bid("ann", [("a", 20), ("b", 20), ("c", 20)])
  market.bid("bo", [("a", 25)], 9m + 30s)
  expect market.summary() == "a: bo 21.00, c: ann 10.00"
  expect market.listings.map((_, listing) => listing.deadline - start()) == [690s, 5m, 690s]
}

test "a buyer can't bid on any item of a group that leads or has won" {
  var market = three_listings()
  market.bid("ann", [("a", 20), ("b", 20), ("c", 20)])
  market.bid("bo", [("a", 25)])
  elapsed = each(0s, 6m)
  market.close_expired(start() + elapsed)
  expect market.bid("ann", [("a", 90)], elapsed) fails Refusal.already_in_group("a")
  expect market.bid("ann", [("c", 90)], elapsed) fails Refusal.already_in_group("c")
}

test "a buyer whose group has lost everywhere can bid again" {
  var market = three_listings()
  market.bid("ann", [("a", 20), ("b", 20)])
  market.bid("bo", [("a", 25)])
  market.bid("cy", [("b", 25)])
  market.bid("ann", [("b", 30), ("a", 30)])
  expect market.summary() == "a: bo 21.00, b: ann 26.00"
}

test "one bad item refuses the whole group" {
  var market = three_listings()
  before = copy market
  expect market.bid("ann", []) fails Refusal.empty_group
  expect market.bid("ann", [("a", 20), ("d", 20)]) fails Refusal.unknown("d")
  expect market.bid("ann", [("a", 20), ("a", 30)]) fails Refusal.repeated("a")
  expect market.bid("ann", [("a", 20), ("b", 9.99)]) fails Refusal.too_low("b", 10)
  expect market.bid("ann", [("a", 20), ("b", 20)], 5m) fails Refusal.closed("b")
  expect market.listings == before.listings
}

test "a listing needs a free name and a deadline in the future" {
  var market = three_listings()
  expect market.sell("a", terms(1h), start()) fails Refusal.name_taken("a")
  expect market.sell("d", terms(0s), start()) fails Refusal.deadline_passed
}

test "a leader can raise their maximum, which extends the deadline but not the price" {
  var market = three_listings()
  market.bid("ann", [("a", 20), ("c", 20)])
  expect market.bid("ann", [("a", 20)]) fails Refusal.not_raised("a")
  market.bid("ann", [("a", 40)], 9m)
  expect market.summary() == "a: ann 10.00" and market.listings["a"].deadline == start() + 11m
  market.bid("bo", [("a", 45)], 9m)
  expect market.summary() == "a: bo 41.00, c: ann 10.00"
  expect market.bid("bo", [("a", 90)], 11m) fails Refusal.closed("a")
}

test "a raised maximum loses a tie with one that was accepted before the raise" {
  var market = three_listings()
  market.bid("ann", [("a", 20)])
  market.bid("bo", [("b", 20), ("a", 40)])
  market.bid("ann", [("a", 40)])
  market.bid("cy", [("b", 30)])
  expect market.summary() == "a: bo 40.00, b: cy 21.00"
}

// Each listing is given by its name, the minutes that it runs and the minutes of its extension.
fn market_of(listings: [(Name, Int, Int)]) -> Market {
  var market = Market {}
  for (name, length, extension) in listings {
    market.sell(name, terms(1m * length, 1m * extension), start())
  }

  market
}

fn Market.lengths(self) -> List<Duration> {
  @listings.map((_, listing) => listing.deadline - start())
}

test "a late bid or raise extends each later item by its own extension, and so on from there" {
  var market = market_of([("a", 10, 2), ("b", 10, 3), ("c", 10, 4), ("d", 10, 5), ("e", 10, 2)])
  market.bid("ann", [("a", 20), ("b", 20), ("c", 20)])
  market.bid("bo", [("c", 20), ("d", 20), ("a", 20)])
  market.bid("cy", [("e", 20), ("a", 20)])
  (buyer, maximum): (Name, Amount) = each(("di", 15), ("ann", 30))
  market.bid(buyer, [("a", maximum)], 9m)
  expect market.lengths() == [11m, 12m, 13m, 14m, 10m]
  expect market.listings.map((_, listing) => listing.history.size)[1..] == [0, 1, 0, 1]
}

test "later items are followed only through listings in their last stretch" {
  (length, last) = each((9, 10m), (11, 11m), (12, 10m))
  var market = market_of([("a", 10, 2), ("b", length, 2), ("c", 10, 2)])
  market.bid("ann", [("a", 20), ("b", 20)])
  market.bid("bo", [("b", 20), ("c", 20)])
  market.bid("cy", [("a", 15)], 9m)
  expect market.lengths() == [11m, 1m * length, last]
}

test "a bid extends later items from the first instant of the last stretch" {
  var market = market_of([("a", 10, 2), ("b", 9, 2)])
  market.bid("ann", [("a", 20), ("b", 20)])
  market.bid("bo", [("a", 12)], 8m - 1us)
  expect market.lengths() == [10m, 9m]
  market.bid("bo", [("a", 15)], 8m)
  expect market.lengths() == [10m, 10m]
}

test "a listing that a group passes without bidding, or has left behind, isn't extended" {
  var market = market_of([("a", 10, 2), ("b", 10, 2), ("c", 10, 2), ("d", 10, 2)])
  market.bid("bo", [("b", 50), ("d", 20)])
  market.bid("ann", [("a", 20), ("b", 11), ("c", 20)])
  market.bid("cy", [("b", 30)])
  market.bid("di", [("a", 25)], 9m)
  expect market.summary() == "a: di 21.00, b: bo 31.00, c: ann 10.00"
  market.bid("ed", [("c", 15)], 9m + 30s)
  expect market.lengths() == [11m, 10m, 690s, 10m]
}

test "a late raise is refused after another, until that listing's history gains a line" {
  var market = market_of([("a", 10, 2), ("b", 10, 2)])
  market.bid("ann", [("a", 20)])
  market.bid("bo", [("b", 20), ("a", 11)])
  market.bid("cy", [("a", 12)])
  market.bid("ann", [("a", 21)], 8m - 1us)
  expect market.bid("ann", [("a", 21)], 8m) fails Refusal.not_raised("a")
  market.bid("ann", [("a", 22)], 8m)
  expect market.bid("ann", [("a", 23)], 8m) fails Refusal.already_raised("a")

  market.bid("di", [("b", 30)], 9m)  // Bo passes a without bidding.
  expect market.bid("ann", [("a", 23)], 9m) fails Refusal.already_raised("a")
  market.bid("cy", [("a", 15)], 9m)
  market.bid("ann", [("a", 23)], 10m)
  expect market.bid("ann", [("a", 24)], 11m) fails Refusal.already_raised("a")
  expect market.bid("ann", [("a", 24)], 12m) fails Refusal.closed("a")
}

test "setting the clock back doesn't give a late raise back" {
  var market = market_of([("a", 10, 2)])
  market.bid("ann", [("a", 20)])
  market.bid("ann", [("a", 21)], 9m)
  market.bid("ann", [("a", 22)], 1m)
  expect market.bid("ann", [("a", 23)], 10m) fails Refusal.already_raised("a")
  expect market.lengths() == [11m]
}

// Takes items as they're typed, such as "b c=20".
fn Market.revise_to(edit self, buyer: Name, led: Name, typed: Str, elapsed: Duration = 0s) {
  items = options.parse_revision(typed.words().map(word => Text(word))) catch _ { panic("a typo") }
  @revise(buyer, led, items, start() + elapsed)
}

fn four_listings() -> Market {
  market_of([("a", 10, 2), ("b", 10, 2), ("c", 10, 2), ("d", 10, 2)])
}

test "a revised group moves on through its new items, in their order" {
  var market = four_listings()
  market.bid("ann", [("a", 20), ("b", 20), ("c", 20)])
  market.revise_to("ann", "a", "d=15 c")
  expect market.summary() == "a: ann 10.00"
  market.bid("bo", [("a", 30)])
  expect market.summary() == "a: bo 21.00, d: ann 10.00"
  market.bid("bo", [("d", 30)])
  market.bid("bo", [("c", 30)])
  expect market.summary() == "a: bo 21.00, c: bo 21.00, d: bo 16.00"
}

test "a bare item and the led listing keep their places in ties, and a given maximum goes last" {
  (typed, leader) = each(("b", "ann"), ("b=30", "bo"))
  var market = four_listings()
  market.bid("ann", [("a", 20), ("b", 30)])
  market.bid("bo", [("b", 30)])
  market.bid("cy", [("c", 20), ("a", 20)])
  market.revise_to("ann", "a", typed)
  market.bid("di", [("c", 25)])
  expect market.listings["a"].is_led_by("ann") and market.listings["a"].lead?.price == 20
  market.bid("ed", [("a", 25)])
  expect market.summary() == "a: ed 21.00, b: {leader} 30.00, c: di 21.00"
}

test "a waiting item's maximum can be lowered, or kept though the price has passed it" {
  var market = four_listings()
  market.bid("ann", [("a", 20), ("b", 11), ("c", 50)])
  market.bid("bo", [("b", 30), ("d", 30)])
  market.bid("cy", [("b", 20)])
  market.revise_to("ann", "a", "b c=12")
  market.bid("di", [("a", 25)])
  market.bid("di", [("c", 25)])
  expect market.summary() == "a: di 21.00, b: bo 21.00, c: di 13.00"
}

test "a passed item can be waited for again, and one that's left out can be won as well" {
  var market = four_listings()
  market.bid("ann", [("a", 20), ("b", 20), ("c", 20), ("d", 20)])
  market.bid("bo", [("a", 25)])
  market.bid("bo", [("b", 25)])
  market.revise_to("ann", "c", "a=40")
  expect market.bid("ann", [("a", 50)]) fails Refusal.already_in_group("a")
  market.bid("ann", [("b", 50)])
  market.bid("ann", [("d", 50)])
  market.bid("cy", [("c", 25)])
  expect market.summary() == "a: ann 26.00, b: ann 26.00, c: cy 21.00, d: ann 10.00"
}

test "a revision is refused for the first reason that applies, and changes nothing" {
  var market = market_of([
    ("a", 10, 2),
    ("b", 10, 2),
    ("c", 10, 2),
    ("d", 10, 2),
    ("won", 5, 2),
    ("gone", 5, 2),
  ])
  market.bid("ann", [("a", 20), ("b", 20), ("gone", 20), ("c", 20)])
  market.bid("ann", [("won", 20), ("d", 20)])
  market.bid("bo", [("a", 25)])
  market.bid("ann", [("b", 21)], 9m)
  before = copy market
  (led, typed, refusal): (Name, Str, Refusal) = each(
    ("x", "y", :unknown("x")),
    ("won", "won y", :unknown("y")),
    ("gone", "gone", :closed("gone")),
    ("a", "a", :not_leading("a")),
    ("c", "", :not_leading("c")),
    ("b", "b=30", :repeated("b")),
    ("b", "c c=1 gone", :repeated("c")),
    ("b", "gone c c", :closed("gone")),
    ("b", "won", :closed("won")),
    ("b", "d", :already_in_group("d")),
    ("b", "d=1", :already_in_group("d")),
    ("b", "a c=1", :not_waiting("a")),
    ("b", "a=21.99 d", :too_low("a", 22)),
    ("b", "a=22", :already_raised("b")),
    ("b", "c=20", :already_raised("b")),
  )
  var given: Refusal? = none
  market.revise_to("ann", led, typed, 9m) catch e { given = e }
  expect given == refusal and market.listings == before.listings
}

test "a late revision with a maximum extends the new waiting items and onward, and only once" {
  var market = four_listings()
  market.bid("ann", [("a", 20), ("b", 20)])
  market.bid("bo", [("c", 20), ("d", 20)])
  for _ in 0..3 { market.revise_to("ann", "a", "b=15", 8m - 1us) }
  market.revise_to("ann", "a", "c=15", 9m)
  expect market.lengths() == [11m, 10m, 11m, 11m]
  expect market.bid("ann", [("a", 30)], 9m) fails Refusal.already_raised("a")
  expect market.revise_to("ann", "a", "c=15", 9m) fails Refusal.already_raised("a")
  market.bid("cy", [("a", 12)], 9m)
  market.revise_to("ann", "a", "c=15", 10m)
  expect market.lengths() == [12m, 10m, 12m, 12m]
}

test "dropping and reordering move no deadline, and neither use nor give back the late raise" {
  var market = four_listings()
  market.bid("ann", [("a", 20), ("b", 20), ("c", 20)])
  market.revise_to("ann", "a", "c b", 9m)
  expect market.lengths() == [10m, 10m, 10m, 10m]
  market.bid("ann", [("a", 21)], 9m)
  for typed in ["b c", "c", ""] { market.revise_to("ann", "a", typed, 10m) }
  expect market.lengths() == [11m, 11m, 11m, 10m]
  expect market.bid("ann", [("a", 22)], 10m) fails Refusal.already_raised("a")
}

test "a withdrawal is refused for the first reason that applies, and changes nothing" {
  var market = market_of([
    ("a", 10, 2),
    ("b", 10, 2),
    ("c", 10, 2),
    ("taken", 10, 2),
    ("won", 5, 2),
    ("gone", 5, 2),
  ])
  market.bid("ann", [("a", 20), ("b", 20), ("c", 20)])
  market.bid("bo", [("b", 20)])
  market.bid("cy", [("won", 20), ("gone", 20)])
  market.withdraw("taken", start())
  before = copy market
  (name, refusal): (Name, Refusal) = each(
    ("x", :unknown("x")),
    ("won", :closed("won")),
    ("gone", :closed("gone")),
    ("taken", :closed("taken")),
    ("a", :has_bids("a")),
    ("b", :has_bids("b")),
    ("c", :kept_open("c")),
  )
  var given: Refusal? = none
  market.withdraw(name, start() + 5m) catch e { given = e }
  expect given == refusal and market.listings == before.listings
}

test "a group skips a withdrawn item, and neither extends it nor can name it again" {
  (length, extension) = each((9, 2), (11, 2), (10, 3))
  var market = market_of([("a", 10, 2), ("b", length, extension), ("c", 10, 2)])
  market.bid("ann", [("a", 20), ("b", 20), ("c", 20)])
  market.withdraw("b", start())
  expect market.bid("bo", [("b", 20)]) fails Refusal.closed("b")
  expect market.revise_to("ann", "a", "b") fails Refusal.closed("b")
  market.bid("bo", [("a", 12)], 8m + 30s)
  market.bid("bo", [("a", 25)], 9m)
  expect market.summary() == "a: bo 21.00, c: ann 10.00"
  expect market.lengths() == [11m, 1m * length, 11m]
}

test "a like waiting item can't be withdrawn, even once the two deadlines have parted" {
  var market = four_listings()
  market.bid("ann", [("a", 20), ("b", 20)])
  market.bid("bo", [("c", 20), ("b", 20)])
  market.bid("cy", [("c", 12)], 9m)
  market.revise_to("bo", "c", "", 9m)
  expect market.lengths() == [10m, 11m, 11m, 10m]
  expect market.withdraw("b", start() + 10m - 1us) fails Refusal.kept_open("b")
  market.withdraw("b", start() + 10m)
}

test "an unlike waiting item can be withdrawn, even once the two deadlines have met" {
  var market = market_of([("a", 10, 2), ("b", 9, 2)])
  market.bid("ann", [("a", 20), ("b", 20)])
  market.bid("bo", [("a", 12)], 8m + 30s)
  expect market.lengths() == [630s, 630s]
  market.withdraw("b", start() + 9m)
}

test "only the listing that a group leads now keeps its like waiting items open" {
  var market = market_of([("a", 10, 2), ("b", 12, 2), ("c", 10, 2), ("d", 12, 2), ("e", 12, 2)])
  market.bid("ann", [("a", 20), ("b", 20), ("c", 20), ("d", 20), ("e", 20)])
  expect market.withdraw("c", start()) fails Refusal.kept_open("c")
  market.withdraw("d", start())
  market.bid("bo", [("a", 25)])
  market.withdraw("c", start())
  expect market.withdraw("e", start()) fails Refusal.kept_open("e")
  market.revise_to("ann", "b", "")
  market.withdraw("e", start())
}

fn dollars(count: Int) -> Amount {
  Amount.of(Money(count)) else panic("a test's amounts are small")
}

fn numbered(number: Int) -> Name { Name.of("n{number}") else panic("that's a name") }

fn expect_same_revision(edit market: Market, edit plain: Model, request: Request, minute: Int) {
  lead = request.lead else panic("that's a revision")
  items = request.pairs.map(((item, top)) => {
    listing = numbered(item)
    if top == model.bare {
      Item.bare(listing)
    } else {
      :given(Choice { listing, maximum: dollars(top) })
    }
  })

  var reason: Text? = none
  market.revise(numbered(request.buyer), numbered(lead), items, start() + 1m * minute) catch e {
    reason = report.reason(e)
  }

  match plain.revise(request.buyer, lead, request.pairs, minute) {
    some(words) => expect reason is some(text) and text.contains(words)
    none => expect reason is none
  }
}

fn expect_same_withdrawal(edit market: Market, edit plain: Model, item: Int, minute: Int) {
  var reason: Text? = none
  market.withdraw(numbered(item), start() + 1m * minute) catch e { reason = report.reason(e) }
  match plain.withdraw(item, minute) {
    some(words) => expect reason is some(text) and text.contains(words)
    none => expect reason is none
  }
}

// The maximums stay close to each other and rise slowly, so that ties and long ripples are common.
test "the market agrees with a plain model" (seed: u64) {
  (has_revisions, has_withdrawals) = each((false, false), (true, false), (true, true))
  var rng = random.new(seed), market = Market {}, minute = 0

  // With withdrawals, the deadlines are close together, so that many listings are alike.
  deadlines = List.filled_by(6, _ => 1 + rng.below(if has_withdrawals { 2 } else { 12 }))
  var plain = Model.new(deadlines)
  for item, edit auction in plain.auctions {
    auction.extension = 1 + rng.below(4)
    terms = Terms {
      title: "",
      opening: dollars(model.opening),
      step: dollars(model.step),
      extension: 1m * auction.extension,
      listed_until: start() + 1m * auction.deadline,
    }

    market.sell(numbered(item), terms, start())
  }

  for turn in 0..150 {
    if rng.below(10) == 0 { minute += 1 }
    now = start() + 1m * minute
    if rng.below(2) == 0 { market.close_expired(now) }
    buyer = rng.below(7)
    pairs = List.filled_by(1 + rng.below(3), _ => (rng.below(6), 1 + turn / 10 * 3 + rng.below(6)))
    choices = pairs.map(((item, top)) => Choice { listing: numbered(item), maximum: dollars(top) })
    var is_accepted = true
    market.place(numbered(buyer), choices, now) catch _ { is_accepted = false }
    expect is_accepted == plain.bid(buyer, pairs, minute)
    if has_revisions {
      expect_same_revision(edit market, edit plain, plain.random_revision(edit rng), minute)
    }

    // An item that nobody is waiting for is seldom tried, or there would soon be none left.
    if has_withdrawals {
      waiting = plain.later_items(rng.below(6))
      if (if rng.below(10) == 0 { some(rng.below(6)) } else { rng.choice(waiting) }) is some(item) {
        expect_same_withdrawal(edit market, edit plain, item, minute)
      }
    }

    for item, auction in plain.auctions {
      listing = market.listings[numbered(item)]
      expect listing.is_withdrawn == auction.is_withdrawn
      if not auction.is_withdrawn { expect listing.deadline == start() + 1m * auction.deadline }
      expect listing.later_items() == plain.later_items(item).map(later => numbered(later))
      expect listing.lead?.bid.buyer == plain.leading_buyer(item).map(leader => numbered(leader))
      expect listing.history == auction.history.map(line => PublicBid {
        at: start() + 1m * line.minute,
        buyer: numbered(line.buyer),
        amount: dollars(line.amount),
      })

      if listing.lead is some(lead) {
        expect lead.price == dollars(auction.price)
        expect listing.history.last() is some(last)
          and last.buyer == lead.bid.buyer
          and last.amount == lead.price
        expect listing.history.map(bid => bid.amount).is_sorted()
      }
    }
  }
}

// Each listing is of one of two kinds, and those of a kind have the same deadline and extension.
fn two_kinds(edit rng: random.Rng) -> (Market, Map<Name, Int>) {
  var market = Market {}, kinds = Map<Name, Int>()
  lengths = List.filled_by(2, _ => 1m * (1 + rng.below(5)))
  for item in 0..8 {
    kind = rng.below(2)
    kinds[numbered(item)] = kind
    extension = 1m * (2 + kind)
    market.sell(numbered(item), terms(lengths[kind], extension), start())
  }

  (market, kinds)
}

// Makes a bid on one to three listings, which may be a raise and may be refused.
fn Market.bid_at_random(edit self, edit rng: random.Rng, now: Moment) {
  choices = List.filled_by(1 + rng.below(3), _ => {
    name = numbered(rng.below(@listings.size))
    maximum = Amount.of(@listings[name].asking_price() + Money(rng.below(4))) else panic("small")
    Choice { listing: name, maximum }
  })

  @place(numbered(rng.below(12)), choices, now) catch _ {}
}

// Has a leader revise to some of their later items, and maybe one more. It may be refused.
fn Market.revise_at_random(edit self, edit rng: random.Rng, led: Name, now: Moment) {
  buyer = copy (@listings[led].lead else return).bid.buyer
  var items = List<Item>()
  for listing in @listings[led].later_items() {
    if rng.below(4) > 0 { items.push(:bare(listing)) }
  }

  if rng.below(2) == 0 {
    listing = numbered(rng.below(@listings.size))
    maximum = Amount.of(@listings[listing].asking_price()) else panic("small")
    items.push(:given(Choice { listing, maximum }))
  }

  rng.shuffle(edit items)
  @revise(buyer, led, items, now) catch _ {}
}

test "however I revise, no waiting item closes before the like listing that I lead" (seed: u64) {
  var rng = random.new(seed), now = start()
  var (market, kinds) = two_kinds(edit rng)
  for _ in 0..250 {
    now += 1s * rng.below(6)
    market.close_expired(now)
    if rng.below(2) == 0 {
      market.bid_at_random(edit rng, now)
    } else {
      market.revise_at_random(edit rng, numbered(rng.below(market.listings.size)), now)
    }

    for name, led in market.listings {
      for later in led.later_items() {
        waiting = market.listings[later]
        if kinds[later] == kinds[name] and waiting.is_open(now) {
          expect waiting.deadline >= led.deadline
        }
      }
    }
  }
}

test "no withdrawal closes a waiting item before the like listing that I lead" (seed: u64) {
  var rng = random.new(seed), now = start()
  var (market, kinds) = two_kinds(edit rng)
  for _ in 0..100 {
    now += 1s * rng.below(20)
    market.close_expired(now)
    market.bid_at_random(edit rng, now)
    for name, _ in kinds {
      var after = copy market
      after.withdraw(name, now) catch _ { continue }
      for other, led in after.listings {
        if kinds[other] == kinds[name] and led.later_items().has(name) { expect led.is_closed }
      }
    }
  }
}

test "nothing that I'm waiting for closes before the like listing that I lead" (seed: u64) {
  var rng = random.new(seed), now = start()
  var (market, kinds) = two_kinds(edit rng)
  for _ in 0..150 {
    now += 1s * rng.below(10)
    market.close_expired(now)
    market.bid_at_random(edit rng, now)
    for name, led in market.listings {
      bid = led.lead?.bid else continue
      if bid.group.any(item => kinds[item] != kinds[name]) { continue }
      for later in bid.group[bid.position..] {
        expect market.listings[later].deadline >= led.deadline
      }
    }
  }
}

test "between two lines of a history, at most one raise there moves any deadline" (seed: u64) {
  has_revisions = each(false, true)
  var rng = random.new(seed), now = start(), moves = Map<(Name, Int), Int>()
  var (market, _) = two_kinds(edit rng)
  for turn in 0..200 {
    now += 1s * rng.below(10)
    market.close_expired(now)
    if rng.below(3) == 0 { market.bid_at_random(edit rng, now) }

    name = numbered(rng.below(market.listings.size))
    leader = copy (market.listings[name].lead else continue).bid.buyer
    lengths = market.lengths()
    if has_revisions and rng.below(2) == 0 {
      market.revise_at_random(edit rng, name, now)
    } else {
      market.bid(leader, [(name, dollars(20 + turn))], now - start()) catch _ {}
    }

    if market.lengths() != lengths { moves.increment((name, market.listings[name].history.size)) }
    expect moves.all((_, count) => count == 1)
  }
}
