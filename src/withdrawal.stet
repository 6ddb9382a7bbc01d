// Lets a seller take back a listing that nobody has bid on.
part of market

// Closes the listing at once, unsold. The market has to have each open listing whose leader is
// waiting for it.
pub fn Market.withdraw(edit self, name: Name, now: Moment) {
  claim terminates
  claim never panics
  claim if fails { identical(@listings, old @listings) }
  claim succeeds == is_withdrawable(old @listings, name, now)

  // It closes that listing as withdrawn, and changes nothing else.
  claim if succeeds { has_withdrawn(@listings, old @listings, name) }

  // Whichever listing it closes, nobody has bid there.
  claim every other, was in old @listings {
    if was.lead is not none or was.history.size > 0 { @listings.get(other) == was }
  }

  listing = @listings.get(name) else fail Refusal.unknown(name)
  if not listing.is_open(now) { fail Refusal.closed(name) }
  if not listing.history.is_empty() { fail Refusal.has_bids(name) }

  // A waiting item never closes before a like listing that its group leads (rule 7 in NOTES.md).
  is_kept_open = @listings.any((_, led) => {
    led.is_open(now) and led.later_items().has(name) and led.is_like(listing, now)
  })

  if is_kept_open { fail Refusal.kept_open(name) }
  loaded(edit @listings, name).withdraw()
}

// Proves that a withdrawal lasts, through closing and then any bid or revision, whatever the clock
// says. Selling and withdrawing claim to leave other listings alone. Nothing calls this code.
pub fn stays_withdrawn(
  edit market: Market,
  name: Name,
  buyer: Name,
  choices: [Choice],
  revised: Name?,
  items: [Item],
  now: Moment,
) fails nothing {
  proved require market.listings.get(name) is some(listing) and listing.is_withdrawn
  proved require if revised is some(led) {
    holds_ripple(market.listings, revised_group(led, items))
  } else {
    holds_ripple(market.listings, choices.map(choice => choice.listing))
  }

  claim market.listings.get(name) is some(listing)
    and listing.is_withdrawn
    and listing.is_closed
    and listing.lead is none

  market.close_expired(now)
  if revised is some(led) {
    market.revise(buyer, led, items, now) catch _ {}
  } else {
    market.place(buyer, choices, now) catch _ {}
  }
}
