// The steps behind privacy.stet. Each ripple is shown to be a chain of contests, and then two
// chains are compared a contest at a time.
part of market

// The listings between two contests, and the bid that's to enter the next one.
spec data Stage { listings: Listings, bid: Bid? }
spec data Chain { stages: List<Stage> }

spec fn is_step(after: Listings, before: Listings, bid: Bid, next: Bid?, now: Moment) -> Bool {
  opaque
  name = bid.group.get(bid.position) else return false
  was = before.get(name) else return false
  listing = after.get(name) else return false
  (every other: Name {
    other == name or identical(after.get(other), before.get(other))
  })
    and follows(after, before, now)
    and has_same_offers(after, before)
    and if next is some(moved) {
      any loser: Bid {
        listing.is_entered(was, bid, loser, now) and is_at(moved, loser, loser.position + 1)
      }
    } else {
      listing.is_entered(was, bid, none, now)
    }
}

spec fn is_chain(stages: [Stage], now: Moment) -> Bool {
  stages.size > 0 and every index in 1..stages.size {
    stages[index - 1].bid is some(bid)
      and is_step(stages[index].listings, stages[index - 1].listings, bid, stages[index].bid, now)
  }
}

spec fn is_over(bid: Bid?) -> Bool {
  if bid is some(last) { last.position >= last.group.size }
}

// Whether the stages go from `start` and `first` to `end` and `last`.
spec fn leads_to(
  stages: [Stage],
  end: Listings,
  last: Bid?,
  start: Listings,
  first: Bid,
  now: Moment,
) -> Bool {
  opaque
  is_chain(stages, now)
    and identical(stages[0].listings, start)
    and stages[0].bid == first
    and identical(stages[stages.size - 1].listings, end)
    and stages[stages.size - 1].bid == last
}

spec fn first_stage(start: Listings, first: Bid, now: Moment) -> [Stage] {
  claim leads_to(result, start, first, start, first, now)

  [Stage { listings: start, bid: first }]
}

spec fn next_stage(
  stages: [Stage],
  after: Listings,
  next: Bid?,
  before: Listings,
  bid: Bid,
  start: Listings,
  first: Bid,
  now: Moment,
) -> [Stage] {
  claim if leads_to(stages, before, bid, start, first, now)
      and is_step(after, before, bid, next, now) {
    leads_to(result, after, next, start, first, now)
  }

  stages + [Stage { listings: after, bid: next }]
}

spec fn is_ripple(chain: Chain, after: Listings, start: Listings, first: Bid, now: Moment) -> Bool {
  end = chain.stages.last() else return false
  leads_to(chain.stages, end.listings, end.bid, start, first, now)
    and is_over(end.bid)
    and have_same_bids(after, end.listings)
}

spec fn has_rippled(after: Listings, start: Listings, first: Bid, now: Moment) -> Bool {
  opaque
  any chain: Chain { is_ripple(chain, after, start, first, now) }
}

spec fn has_run_group(
  after: Listings,
  before: Listings,
  buyer: Name,
  choices: [Choice],
  now: Moment,
) -> Bool {
  opaque
  any start: Listings {
    has_added(start, before, buyer, choices)
      and has_rippled(after, start, new_bid(buyer, choices), now)
  }
}

proof fn ends_ripple(
  stages: [Stage],
  after: Listings,
  end: Listings,
  last: Bid?,
  start: Listings,
  first: Bid,
  now: Moment,
) {
  require leads_to(stages, end, last, start, first, now)
    and is_over(last)
    and look_alike(after, end)
  claim has_rippled(after, start, first, now)
}

// Whether no asking price in `listings` is above the one in `end`.
spec fn asks_no_more(listings: Listings, end: Listings) -> Bool {
  every name, listing in listings {
    end.get(name) is some(last) and listing.asking_price() <= last.asking_price()
  }
}

proof fn prices_only_rise(stages: [Stage], index: Int, end: Listings, now: Moment) {
  require is_chain(stages, now)
    and 0 <= index < stages.size
    and have_same_bids(end, stages[stages.size - 1].listings)
  decreases stages.size - index
  claim asks_no_more(stages[index].listings, end)

  if index + 1 < stages.size { prices_only_rise(stages, index + 1, end, now) }
}

proof fn steps_agree(
  before: Listings,
  after: Listings,
  next: Bid?,
  twin_before: Listings,
  twin_after: Listings,
  twin_next: Bid?,
  bid: Bid,
  end: Listings,
  now: Moment,
) {
  require is_step(after, before, bid, next, now)
    and is_step(twin_after, twin_before, bid, twin_next, now)
  require are_twins(before, twin_before, end) and asks_no_more(after, end)
  claim are_twins(after, twin_after, end) and next == twin_next

  name = bid.group[bid.position]
  prove every loser: Bid? {
    every twin_loser: Bid? {
      if after[name].is_entered(before[name], bid, loser, now)
          and twin_after[name].is_entered(twin_before[name], bid, twin_loser, now) {
        after[name].looks_like(twin_after[name]) and loser == twin_loser
      }
    }
  } by {
    contests_agree(
      before[name],
      after[name],
      loser,
      twin_before[name],
      twin_after[name],
      twin_loser,
      bid,
      now,
      end[name].asking_price(),
    )
  }
}

proof fn chains_agree(stages: [Stage], twin: [Stage], index: Int, end: Listings, now: Moment) {
  require is_chain(stages, now) and is_chain(twin, now) and 0 <= index < min(stages.size, twin.size)
  require is_over(stages[stages.size - 1].bid) and is_over(twin[twin.size - 1].bid)
  require have_same_bids(end, stages[stages.size - 1].listings)
  require are_twins(stages[index].listings, twin[index].listings, end)
    and stages[index].bid == twin[index].bid
  decreases stages.size - index
  claim have_same_bids(end, twin[twin.size - 1].listings)

  // Both chains have the same bid here, so neither can end before the other.
  prove (index + 1 < stages.size) == (index + 1 < twin.size)

  if index + 1 < stages.size and stages[index].bid is some(bid) {
    (next, twin_next) = (stages[index + 1], twin[index + 1])
    prices_only_rise(stages, index + 1, end, now)
    steps_agree(
      stages[index].listings,
      next.listings,
      next.bid,
      twin[index].listings,
      twin_next.listings,
      twin_next.bid,
      bid,
      end,
      now,
    )
    chains_agree(stages, twin, index + 1, end, now)
  }
}

proof fn ripples_agree(
  after: Listings,
  start: Listings,
  twin_after: Listings,
  twin_start: Listings,
  first: Bid,
  now: Moment,
) {
  require has_rippled(after, start, first, now) and has_rippled(twin_after, twin_start, first, now)
  require are_twins(start, twin_start, after)
  claim have_same_bids(after, twin_after)

  prove every chain: Chain {
    every twin: Chain {
      if is_ripple(chain, after, start, first, now)
          and is_ripple(twin, twin_after, twin_start, first, now) {
        have_same_bids(after, twin_after)
      }
    }
  } by {
    chains_agree(chain.stages, twin.stages, 0, after, now)
  }
}

proof fn offers_agree(
  start: Listings,
  before: Listings,
  twin_start: Listings,
  twin_before: Listings,
  buyer: Name,
  choices: [Choice],
  twin_choices: [Choice],
  end: Listings,
) {
  require has_added(start, before, buyer, choices)
    and has_added(twin_start, twin_before, buyer, twin_choices)
  require are_twins(before, twin_before, end) and are_twin_choices(choices, twin_choices, end)
  claim are_twins(start, twin_start, end)
}

proof fn groups_agree(
  after: Listings,
  before: Listings,
  twin_after: Listings,
  twin_before: Listings,
  buyer: Name,
  choices: [Choice],
  twin_choices: [Choice],
  now: Moment,
) {
  require follows(after, before, now)
  require if is_acceptable(before, buyer, choices, now) {
    has_run_group(after, before, buyer, choices, now)
  }

  require if is_acceptable(twin_before, buyer, twin_choices, now) {
    has_run_group(twin_after, twin_before, buyer, twin_choices, now)
  }

  claim if are_twins(before, twin_before, after)
      and are_twin_choices(choices, twin_choices, after) {
    is_acceptable(before, buyer, choices, now)
        == is_acceptable(twin_before, buyer, twin_choices, now)
      and if is_acceptable(before, buyer, choices, now) { have_same_bids(after, twin_after) }
  }

  if are_twins(before, twin_before, after) and are_twin_choices(choices, twin_choices, after) {
    prove asks_no_more(before, after)
    prove is_acceptable(before, buyer, choices, now)
      == is_acceptable(twin_before, buyer, twin_choices, now)
    if is_acceptable(before, buyer, choices, now) {
      first = new_bid(buyer, choices)
      prove first == new_bid(buyer, twin_choices)
      prove every start: Listings {
        every twin_start: Listings {
          if has_added(start, before, buyer, choices)
              and has_rippled(after, start, first, now)
              and has_added(twin_start, twin_before, buyer, twin_choices)
              and has_rippled(twin_after, twin_start, first, now) {
            have_same_bids(after, twin_after)
          }
        }
      } by {
        offers_agree(start, before, twin_start, twin_before, buyer, choices, twin_choices, after)
        ripples_agree(after, start, twin_after, twin_start, first, now)
      }
    }
  }
}

// Two accepted bids that agree on the bidding also agree on the deadlines.
proof fn deadlines_agree(
  after: Listings,
  before: Listings,
  twin_after: Listings,
  twin_before: Listings,
  first: Name,
  now: Moment,
) {
  claim if have_same_bids(after, twin_after)
      and look_alike(before, twin_before)
      and has_exact_deadlines(after, before, first, now)
      and has_exact_deadlines(twin_after, twin_before, first, now) {
    every name, listing in after { twin_after.get(name)?.deadline == listing.deadline }
  }

  if have_same_bids(after, twin_after) and look_alike(before, twin_before) {
    overtime_agrees(after, before, twin_after, twin_before, first, now)
  }
}
