// The command line.
import cli
import ./listing { Terms }
import ./market { Choice, Item }
import ./values { Amount, Money, Name }

// Runs auctions that bid for their buyers, through the files in a shared folder.
pub data Options {
  market: cli.File?,  // the market's folder (default: $MARKET, or else ./market)
  command: Command,
}

pub type Command =
  | sell(listing: Name, Sale)  // open an auction
  | withdraw(listing: Name)    // close an auction that has no bids, unsold
  // bid on each LISTING=MAXIMUM in turn. With -, read them from stdin
  | bid(buyer: Name, items: Items)
  // follow LEAD with each waiting LISTING or LISTING=MAXIMUM. With -, read them from stdin
  | revise(buyer: Name, lead: Name, items: List<Text>)
  | mine(buyer: Name)  // print what a buyer leads, is waiting for and has won
  | show(listings: List<Name>)  // print these auctions with their histories, or list the open ones
  | close  // close the expired auctions and write their results, as every command does

type Items = List<Text> where it.size > 0

pub data Sale {
  opening: Amount,       // the least that the first bid may be
  step: Amount = 1,      // how far the program raises a bid
  length: Span?,         // how long the auction runs, such as 90m
  until: Moment?,        // when it ends, such as 2027-06-04T17:00:00Z
  extension: Span = 2m,  // the least time that's left after any bid
  title: Title = "",     // what's for sale
} where (length is none) != (until is none), "give either --for or --until"

// The upper limit keeps deadlines within the years that a timestamp can show.
type Span = Duration where 0s < it <= 876_000h, "has to be more than 0s, and at most 100 years"

// A line break in a title could forge a line of the public history.
type Title = Text where is_printable(it), "can't have control characters"

fn is_printable(text: Str) -> Bool { not text.char_list().any(char => char.is_unsafe_to_print()) }

pub Options is cli.Cli { market as "-m --market FOLDER", command as "COMMAND" }
pub Sale is cli.Cli { length as "--for" }

pub fn Sale.terms(self, now: Moment) -> Terms {
  Terms {
    title: @title,
    opening: @opening,
    step: @step,
    extension: @extension,
    listed_until: @deadline(now),
  }
}

pub fn Sale.deadline(self, now: Moment) -> Moment {
  if @length is some(length) {
    now + length
  } else {
    @until else panic("a Sale has one of the two")
  }
}

// Counts from 1. The item's text is left out, since it may hold a maximum.
pub data BadItem { number: Int, form: LogLine }

pub BadItem is Shown {
  fn text(self) -> LogLine {
    "item {@number} has to be {@form}, such as lamp=25.50, from 0.01 to 1000000000000"
  }
}

pub fn parse_bid(texts: [Text]) -> List<Choice> {
  parse_each(texts, "LISTING=MAXIMUM", parse_choice)
}

pub fn parse_revision(texts: [Text]) -> List<Item> {
  parse_each(texts, "LISTING or LISTING=MAXIMUM", parse_item)
}

fn parse_each<T: Owned>(texts: [Text], form: LogLine, parse: fn(Str) -> T?) -> List<T> {
  var parsed = List<T>()
  for index, text in texts {
    parsed.push(parse(text) else fail BadItem { number: index + 1, form })
  }

  parsed
}

fn parse_choice(item: Str) -> Choice? {
  (listing, maximum) = item.cut('=')
  Choice { listing: try Name.of(listing), maximum: try Amount.of(try Money.read(try maximum)) }
}

test parse_choice {
  "lamp=25.5"                 => Choice { listing: "lamp", maximum: 25.50 }
  "lamp"                      => none
  "lamp="                     => none
  "=5"                        => none
  "lamp=0"                    => none
  "lamp=-5"                   => none
  "lamp=1.001"                => none
  "lamp=99999999999999999999" => none
}

fn parse_item(text: Str) -> Item? {
  if Name.of(text) is some(name) { :bare(name) } else { :given(try parse_choice(text)) }
}

test parse_item {
  "lamp"      => :bare("lamp")
  "lamp=25.5" => :given(Choice { listing: "lamp", maximum: 25.50 })
  "lamp="     => none
  "lamp=0"    => none
  "-"         => none
}
