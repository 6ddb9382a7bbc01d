// Turns the plain model's requests into commands, and its state into what they should print. The
// model's item 3 and buyer 3 are i3 and b3, and it counts minutes from 09:00.
import server/scenarios { CommandResult }
import ../model { Model, Request }
import ./helpers { ok, result_of, to_minutes }

fn timestamp(minute: Int) -> Text { "2027-03-01T09:{minute.zero_pad(2)}" }

pub fn sell_command(item: Int, deadline: Int) -> Text {
  terms = "--opening {model.opening} --step {model.step} --extension {model.extension}m"
  "sell i{item} {terms} --until {timestamp(deadline)}:00Z"
}

pub fn sell_all(deadlines: [Int]) -> Model {
  for item, deadline in deadlines { _ = ok(sell_command(item, deadline)) }
  Model.new(deadlines)
}

pub fn command_for(request: Request) -> Text {
  if request.withdrawn is some(item) { return "withdraw i{item}" }
  items = request.pairs
    .map(((item, maximum)) => if maximum == model.bare { " i{item}" } else { " i{item}={maximum}" })
    .join("")
  match request.lead {
    some(lead) => "revise b{request.buyer} i{lead}{items}"
    none => "bid b{request.buyer}{items}"
  }
}

fn expected_status(plain: Model, item: Int, minute: Int) -> Text {
  auction = plain.auctions[item]
  if auction.is_withdrawn { return "i{item}: withdrawn\n" }
  end = timestamp(auction.deadline)
  match (plain.leading_buyer(item), minute < auction.deadline) {
    (none, true) => "i{item}: no bids, opens at {model.opening}.00, ends {end}\n"
    (none, false) => "i{item}: closed unsold at {end}\n"
    (some(buyer), true) => "i{item}: b{buyer} leads at {auction.price}.00, ends {end}\n"
    (some(buyer), false) => "i{item}: sold to b{buyer} for {auction.price}.00 at {end}\n"
  }
}

fn expected_details(plain: Model, item: Int, minute: Int) -> Text {
  var text = expected_status(plain, item, minute)
  text.add(
    "  opening {model.opening}.00, step {model.step}.00, extension {model.extension * 60}s\n"
  )
  for line in plain.auctions[item].history {
    text.add("  {timestamp(line.minute)} b{line.buyer} {line.amount}.00\n")
  }

  text
}

fn expected_group(plain: Model, item: Int, minute: Int) -> Text {
  waiting = plain.later_items(item)
    .filter(later => minute < min(plain.auctions[item].deadline, plain.auctions[later].deadline))
  expected_status(plain, item, minute)
    + waiting.map(later => "  then " + expected_status(plain, later, minute)).join("")
}

pub fn expected_mine(plain: Model, buyer: Int, minute: Int) -> Text {
  var text = "", won = 0, leading = 0
  for item, auction in plain.auctions {
    if plain.leading_buyer(item) != buyer { continue }
    text.add(expected_group(plain, item, minute))
    if minute < auction.deadline { leading += auction.price } else { won += auction.price }
  }

  text + "total: won {won}.00, leading {leading}.00\n"
}

// Makes the bid in the model, and returns the receipt that it should get, or none for a refusal.
pub fn expected_receipt(edit plain: Model, request: Request, minute: Int) -> Text? {
  if request.withdrawn is some(item) {
    if plain.withdraw(item, minute) is not none { return none }
    return expected_status(plain, item, minute)
  }

  if request.lead is some(lead) {
    if plain.revise(request.buyer, lead, request.pairs, minute) is not none { return none }
    return "revised: b{request.buyer} leads i{lead}\n" + expected_group(plain, lead, minute)
  }

  before = copy plain
  if not plain.bid(request.buyer, request.pairs, minute) { return none }
  named = request.pairs.map(((item, _)) => item)
  var text = match named.first_where(item => plain.leading_buyer(item) == request.buyer) {
    some(item) => "accepted: b{request.buyer} leads i{item}\n"
    none => "accepted, but b{request.buyer} has been outbid\n"
  }

  for item, auction in plain.auctions {
    if named.has(item) or auction.history != before.auctions[item].history {
      text.add(expected_status(plain, item, minute))
    }
  }

  text
}

// What a bid printed, or none if it was refused. Any other ending fails the test.
pub fn receipt(result: CommandResult) -> Text? {
  if result.exit_code == 0 {
    expect result.stderr == ""
    return to_minutes(result.stdout)
  }

  expect result.exit_code == 1 and result.stdout == ""
  expect result.stderr.starts_with("lastbid: refused: ") and result.stderr.lines().size == 1
  none
}

// What `show` prints when it's asked for every item.
pub fn expected_show(plain: Model, minute: Int) -> Text {
  List.filled_by(plain.auctions.size, item => expected_details(plain, item, minute)).join("")
}

pub fn show_all(plain: Model) -> Text {
  to_minutes(ok("show " + List.filled_by(plain.auctions.size, item => "i{item}").join(" ")))
}

pub fn expect_results(plain: Model, minute: Int) {
  for item, auction in plain.auctions {
    expect result_of("i{item}").map(text => to_minutes(text))
      == if minute < auction.deadline { none } else { some(expected_details(plain, item, minute)) }
  }
}
