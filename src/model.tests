// A slow, plain model of the market, which shares no code or types with it. It keeps all the groups
// in one list, counts in whole dollars and minutes, and works each price out by stepping up to it.
import random

pub const opening = 2
pub const step = 2
pub const extension = 2

// `accepted` orders the wishes across the whole market.
data Wish { item: Int, maximum: Int, accepted: Int }

// `at` is the wish that the group has reached. It's past the end once the group has lost.
data Group { buyer: Int, wishes: List<Wish>, at: Int = 0 }

pub data Line { minute: Int, buyer: Int, amount: Int }

// `late_raises` has the size of the history at each raise that was made in the last stretch.
pub data Auction {
  listed_until: Int,
  deadline: Int,
  extension: Int,
  is_withdrawn: Bool = false,
  leader: Int? = none,
  price: Int = 0,
  history: List<Line> = [],
  late_raises: List<Int> = [],
}

// `reached` has each buyer and item that a group has come to.
pub type Model {
  pub auctions: List<Auction>,
  groups: List<Group> = [],
  accepted: Int = 0,
  reached: List<(Int, Int)> = [],
}

pub fn Model.new(deadlines: [Int]) -> Model {
  Model {
    auctions: deadlines.map(deadline => Auction { listed_until: deadline, deadline, extension }),
  }
}

// A buyer's bid, as pairs of an item and a maximum. With a `lead`, it's a revision. With
// `withdrawn`, it's a seller's withdrawal of that item.
pub data Request { buyer: Int, pairs: List<(Int, Int)>, lead: Int? = none, withdrawn: Int? = none }

// Stands for the maximum of an item that's named without one.
pub const bare = 0

// The maximums stay close to the prices, so that ties and long ripples are common. Some are too
// low.
pub fn Model.random_request(self, edit rng: random.Rng) -> Request {
  pairs = List.filled_by(1 + rng.below(4), _ => {
    item = rng.below(@auctions.size)
    (item, @least_bid(item) + if rng.below(20) == 0 { -1 } else { rng.below(8) })
  })

  Request { buyer: rng.below(20), pairs }
}

// Most are by the leader, and mix waiting items with others. Each reason for a refusal comes up.
pub fn Model.random_revision(self, edit rng: random.Rng) -> Request {
  lead = rng.below(@auctions.size)
  later = @later_items(lead)
  pairs = List.filled_by(rng.below(4), _ => {
    item = (if rng.below(2) == 0 { rng.choice(later) } else { none }) else rng.below(@auctions.size)
    is_bare = rng.below(if later.has(item) { 2 } else { 10 }) == 0
    (item, if is_bare { bare } else { @least_bid(item) - 1 + rng.below(12) })
  })

  buyer = (if rng.below(10) == 0 { none } else { @leading_buyer(lead) }) else rng.below(7)
  Request { buyer, pairs, lead }
}

// One in three is a revision.
pub fn Model.random_change(self, edit rng: random.Rng) -> Request {
  if rng.below(3) == 0 { @random_revision(edit rng) } else { @random_request(edit rng) }
}

// Most are of an item that the other request names, or that it could send a group on to.
pub fn Model.random_withdrawal(self, edit rng: random.Rng, other: Request) -> Request {
  named = other.pairs.map(((item, _)) => item)
  reached = named + (named + [other.lead else 0]).flat_map(item => @later_items(item))
  unbid = reached.filter(item => @auctions[item].leader is none)
  item = (if rng.below(5) == 0 { none } else { rng.choice(unbid) }) else rng.below(@auctions.size)
  Request { buyer: other.buyer, pairs: [], withdrawn: item }
}

// The items after this one in the group that leads it.
pub fn Model.later_items(self, item: Int) -> List<Int> {
  group = @groups[@auctions[item].leader else return []]
  group.wishes[group.at + 1..].map(wish => wish.item)
}

pub fn Model.leading_buyer(self, item: Int) -> Int? { @groups[try @auctions[item].leader].buyer }

// Whether any group of the buyer's has got as far as this item.
pub fn Model.has_come_to(self, buyer: Int, item: Int) -> Bool { @reached.has((buyer, item)) }

fn Model.wish(self, group: Int) -> Wish { @groups[group].wishes[@groups[group].at] }

pub fn Model.least_bid(self, item: Int) -> Int {
  if @auctions[item].leader is none { opening } else { @auctions[item].price + step }
}

fn Auction.is_ending(self, now: Int) -> Bool { 0 < @deadline - now <= @extension }

fn Model.extend(edit self, item: Int, now: Int) {
  edit auction = @auctions[item]
  if auction.is_ending(now) { auction.deadline = now + auction.extension }
}

// Takes the items that were bid on or raised. No chain of later items has more links than there are
// items, so that many passes over the groups find them all.
fn Model.extend_later_items(edit self, bid_on: [Int], now: Int) {
  var taken = bid_on.filter(item => @auctions[item].is_ending(now))
  for _ in @auctions {
    for group in @groups {
      if group.wishes.get(group.at) is some(led) and taken.has(led.item) {
        for wish in group.wishes[group.at + 1..] {
          if @auctions[wish.item].is_ending(now) { taken.push_unique(wish.item) }
        }
      }
    }
  }

  for item in taken { @extend(item, now) }
}

// Takes pairs of an item and a maximum, and returns whether the bid is accepted.
pub fn Model.bid(edit self, buyer: Int, pairs: [(Int, Int)], now: Int) -> Bool {
  @accepted += 1
  wishes = pairs.map(((item, maximum)) => Wish { item, maximum, accepted: @accepted })
  if wishes.is_empty() or wishes.any(wish => now >= @auctions[wish.item].deadline) { return false }

  if wishes is [wish] and @auctions[wish.item].leader is some(own) and @groups[own].buyer == buyer {
    if wish.maximum <= @wish(own).maximum { return false }
    edit auction = @auctions[wish.item]
    if auction.is_ending(now) {
      if auction.late_raises.has(auction.history.size) { return false }
      auction.late_raises.push(auction.history.size)
    }

    at = @groups[own].at
    @groups[own].wishes[at] = wish
    @extend(wish.item, now)
    @extend_later_items([wish.item], now)
    return true
  }

  var taken = @groups
    .filter(group => group.buyer == buyer and group.at < group.wishes.size)
    .flat_map(group => group.wishes.map(wish => wish.item))
  for wish in wishes {
    if taken.has(wish.item) or wish.maximum < @least_bid(wish.item) { return false }
    taken.push(wish.item)
  }

  @groups.push(Group { buyer, wishes })
  var bid_on = List<Int>()
  while @group_without_a_lead() is some(group) { @contest(group, edit bid_on, now) }
  @extend_later_items(bid_on, now)
  true
}

// Returns the words that a refusal has to have, or none if the revision is accepted.
pub fn Model.revise(edit self, buyer: Int, lead: Int, pairs: [(Int, Int)], now: Int) -> Text? {
  if now >= @auctions[lead].deadline { return "too late" }
  own = @auctions[lead].leader else return "don't lead"
  if @groups[own].buyer != buyer { return "don't lead" }

  @accepted += 1
  var wishes: List<Wish> = [@wish(own)]
  for (item, maximum) in pairs {
    if wishes.any(wish => wish.item == item) { return "twice" }
    if now >= @auctions[item].deadline { return "too late" }
    for index, group in @groups {
      is_another = index != own and group.buyer == buyer and group.at < group.wishes.size
      if is_another and group.wishes.any(wish => wish.item == item) { return "group of yours" }
    }

    if maximum == bare {
      later = @groups[own].wishes[@groups[own].at + 1..]
      wishes.push(later.first_where(wish => wish.item == item) else return "not waiting")
    } else {
      if maximum < @least_bid(item) { return "at least" }
      wishes.push(Wish { item, maximum, accepted: @accepted })
    }
  }

  is_raise = pairs.any(((_, maximum)) => maximum != bare)
  edit auction = @auctions[lead]
  if is_raise and auction.is_ending(now) {
    if auction.late_raises.has(auction.history.size) { return "already raised" }
    auction.late_raises.push(auction.history.size)
  }

  @groups[own] = Group { buyer, wishes }
  if is_raise { @extend_later_items([lead], now) }
  none
}

// Returns the words that a refusal has to have, or none if the item is withdrawn.
pub fn Model.withdraw(edit self, item: Int, now: Int) -> Text? {
  wanted = @auctions[item]
  if now >= wanted.deadline { return "too late" }
  if wanted.history.size > 0 { return "has bids" }
  for other, led in @auctions {
    is_like = (led.listed_until, led.extension) == (wanted.listed_until, wanted.extension)
    if is_like and now < led.deadline and @later_items(other).has(item) { return "is waiting" }
  }

  // From here on, it's like an auction that ran out before the first minute.
  @auctions[item].deadline = -1
  @auctions[item].is_withdrawn = true
  none
}

fn Model.group_without_a_lead(self) -> Int? {
  for index, group in @groups {
    leads = @auctions.any(auction => auction.leader == index)
    if group.at < group.wishes.size and not leads { return index }
  }

  none
}

fn Model.contest(edit self, group: Int, edit bid_on: List<Int>, now: Int) {
  wish = @wish(group)
  item = wish.item
  @reached.push((@groups[group].buyer, item))
  if now >= @auctions[item].deadline {
    @groups[group].at += 1
    return
  }

  if @auctions[item].leader is some(rival) {
    rival_wish = @wish(rival)
    wins = (wish.maximum, -wish.accepted) > (rival_wish.maximum, -rival_wish.accepted)
    @groups[if wins { rival } else { group }].at += 1
    if not wins and wish.maximum < @least_bid(item) { return }
    if wins { @auctions[item].leader = group }
    (high, low) = if wins { (wish, rival_wish) } else { (rival_wish, wish) }
    edit price = @auctions[item].price
    while price < high.maximum and price < low.maximum + step { price += 1 }
    @announce(item, if wins { rival } else { group }, low.maximum, now)
    @announce(item, if wins { group } else { rival }, @auctions[item].price, now)
  } else {
    @auctions[item].leader = group
    @auctions[item].price = opening
    @announce(item, group, opening, now)
  }

  @extend(item, now)
  bid_on.push(item)
}

// Adds a side's last step to the history, unless that's already the standing bid.
fn Model.announce(edit self, item: Int, group: Int, amount: Int, now: Int) {
  buyer = @groups[group].buyer
  edit history = @auctions[item].history
  if history.last() is some(last) and last.buyer == buyer and last.amount == amount { return }
  history.push(Line { minute: now, buyer, amount })
}
