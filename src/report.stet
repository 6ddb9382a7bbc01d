// The words that people read. Nothing here can see a maximum.
import ./listing { Listing }
import ./market { Listings, Market, Refusal }
import ./values { Name }

// One line that says how an auction stands.
pub fn status(name: Name, listing: Listing) -> Text {
  lead = listing.lead else {
    if listing.is_withdrawn { return "{name}: withdrawn\n" }
    if listing.is_closed { return "{name}: closed unsold at {listing.deadline}\n" }
    return "{name}: no bids, opens at {listing.terms.opening}, ends {listing.deadline}\n"
  }

  if listing.is_closed {
    "{name}: sold to {lead.bid.buyer} for {lead.price} at {listing.deadline}\n"
  } else {
    "{name}: {lead.bid.buyer} leads at {lead.price}, ends {listing.deadline}\n"
  }
}

// An auction's status, its terms and its public history.
pub fn details(name: Name, listing: Listing) -> Text {
  terms = listing.terms
  var text = status(name, listing)
  if not terms.title.is_empty() { text.add("  title: {terms.title}\n") }
  text.add("  opening {terms.opening}, step {terms.step}, extension {terms.extension}\n")
  for bid in listing.history { text.add("  {bid.at} {bid.buyer} {bid.amount}\n") }
  text
}

// What an accepted bid came to, and then every auction that it named or rippled through.
pub fn receipt(buyer: Name, group: [Name], before: Market, after: Market) -> Text {
  proved require every name in group { after.listings.has(name) }
  proved require every name, _ in after.listings { before.listings.has(name) }

  var text = if group.first_where(name => after.listings[name].is_led_by(buyer)) is some(name) {
    "accepted: {buyer} leads {name}\n"
  } else {
    "accepted, but {buyer} has been outbid\n"
  }

  named = Set.of(group)
  for name in after.listings.keys().sorted() {
    listing = after.listings[name]
    if named.has(name) or listing.history.size > before.listings[name].history.size {
      text.add(status(name, listing))
    }
  }

  text
}

pub fn revision(buyer: Name, led: Name, market: Market) -> Text {
  proved require market.listings.has(led)

  "revised: {buyer} leads {led}\n" + group_status(led, market.listings)
}

pub fn open_auctions(listings: Listings) -> Text {
  var text = ""
  for name in listings.keys().sorted() {
    listing = listings[name]
    if not listing.is_closed { text.add(status(name, listing)) }
  }

  text
}

// Each listing that the buyer leads or has won, and what their prices come to.
pub fn holdings(buyer: Name, listings: Listings) -> Text {
  var text = "", won = i128(0), leading = i128(0)
  for name in listings.keys().sorted() {
    listing = listings[name]
    lead = listing.lead else continue
    if lead.bid.buyer != buyer { continue }
    text.add(group_status(name, listings))
    if listing.is_closed { won += lead.price.units } else { leading += lead.price.units }
  }

  text + "total: won {amount(won)}, leading {amount(leading)}\n"
}

// A sum of prices may be too much for a Money.
fn amount(cents: i128) -> Text { "{cents / 100}.{Int(cents % 100).zero_pad(2)}" }

test amount {
  0                          => "0.00"
  1205                       => "12.05"
  10_000_000_000_000_000_050 => "100000000000000000.50"
}

// A listing's status, and if it's open, that of each item that its leader is waiting for. A later
// item that isn't among the listings has closed.
fn group_status(name: Name, listings: Listings) -> Text {
  proved require listings.has(name)

  listing = listings[name]
  var text = status(name, listing)
  if listing.is_closed { return text }
  for later in listing.later_items() {
    if listings.get(later) is some(item) and not item.is_closed {
      text.add("  then {status(later, item)}")
    }
  }

  text
}

pub fn reason(refusal: Refusal) -> Text {
  match refusal {
    :name_taken(name) => "there's already a listing called {name}"
    :deadline_passed => "the deadline has to be in the future"
    :empty_group => "a bid needs at least one listing"
    :empty_input => "standard input is empty. To drop every item, leave out the -"
    :unknown(name) => "there's no listing called {name}"
    :repeated(name) => "{name} is in the group twice"
    :closed(name) => "too late, bidding on {name} has closed"
    :too_low(name, asking) => "a bid on {name} has to be at least {asking}"
    :already_in_group(name) => "{name} is in a group of yours that leads or has won an auction"
    :not_raised(name) => "you lead {name} already, and that's no higher than your maximum"
    :already_raised(name) =>
      "you've already raised on {name} in its last stretch, and nobody has bid since"
    :not_leading(name) => "you don't lead {name}"
    :not_waiting(name) => "your group is not waiting for {name}, so it needs a maximum"
    :has_bids(name) => "{name} has bids, so it can't be withdrawn"
    :kept_open(name) =>
      "a buyer is waiting for {name}, so it can't close before the auction that they lead"
  }
}
