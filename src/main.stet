// lastbid: each run carries out one command on the market's files, and exits.
must only panic explicitly

import cli
import io
import settings
import ./closing { Closing }
import ./holdings
import ./market { Choice, Item, Market, Refusal, revised_group }
import ./open_auctions
import ./options { BadItem, Command, Options, Sale, parse_bid, parse_revision }
import ./report
import ./store { Problem, Scope, Store }
import ./values { Name }

table Exit | code: u8 {
  done     | 0
  refused  | 1
  misused  | 2
  failed   | 3  // The command had no effect.
  unsure   | 4  // The command may have had its effect.
}

fn main() -> u8 {
  options = cli.read<Options>("lastbid") catch e { return cli.report(e) }
  folder = (options.market?.path() else settings.path("MARKET") else "market") catch e {
    return complain(:misused, "{e}").code
  }

  command = options.command
  is_sale = command is :sell(_, _)
  var store = (if is_sale { store.create(folder) } else { store.open(folder) }) catch e {
    return complain(:failed, "{e}").code
  }

  // The command goes first, so that closing other auctions can't make a last-second bid late.
  var closing = Closing.new()
  exit = run(edit store, edit closing, command)
  is_close = command is :close
  is_complete = closing.finish(edit store, if is_close { :wait } else { :skip })
  if is_close and not is_complete { Exit.failed.code } else { exit.code }
}

fn run(edit store: Store, edit closing: Closing, command: Command) -> Exit {
  output = carry_out(edit store, edit closing, command) catch e {
    return match e {
      Refusal(refusal) => complain(:refused, "refused: {report.reason(refusal)}")
      BadItem(_) => complain(:misused, "{e}")
      Problem(:maybe_saved(_)) => complain(:unsure, "{e}")
      Problem(_) | io.Error(_) => complain(:failed, "{e}")
    }
  }

  io.write_stdout(output) catch e {
    return complain(:unsure, "done, but the output was lost: {e}")
  }

  :done
}

// The first try gives up soon on a busy listing (store/waits.stet). It has then had no effect, so
// the command can start again.
fn carry_out(edit store: Store, edit closing: Closing, command: Command) -> Text {
  items = items_of(command)
  attempt(edit store, command, items) catch Problem.busy(name) {
    closing.while_waiting(edit store, name)
    store.begin_second_try()
    attempt(edit store, command, items)
  }
}

fn attempt(edit store: Store, command: Command, items: [Text]) -> Text {
  match command {
    :sell(name, sale) => sell(edit store, name, sale)
    :withdraw(name) => withdraw(edit store, name)
    :bid(buyer, _) => bid(edit store, buyer, parse_bid(items))
    :revise(buyer, led, _) => revise(edit store, buyer, led, parse_revision(items))
    :mine(buyer) => report.holdings(buyer, holdings.find(edit store, buyer))
    :show([]) => report.open_auctions(open_auctions.find(edit store))
    :show(names) => show(edit store, names)
    :close => ""
  }
}

fn sell(edit store: Store, name: Name, sale: Sale) -> Text {
  if store.has_result(name) { fail Refusal.name_taken(name) }
  store.wait_while_sales_are_paused()

  // The first lock on a name leaves a file for good. So a sale that takes it has its deadline
  // judged beforehand, and can't then be refused for the moment that locking took.
  is_first = not store.has_lock_file(name)
  started = Clock.now()
  if is_first and sale.deadline(started) <= started { fail Refusal.deadline_passed }
  store.change(Scope { names: [name] }, (edit market, now) => {
    market.sell(name, sale.terms(now), if is_first { min(started, now) } else { now })
    report.status(name, market.listings[name])
  })
}

fn withdraw(edit store: Store, name: Name) -> Text {
  claim if succeeds { Market.withdraw returned _ }
  claim if succeeds {
    after Market.withdraw returned _ { Store.save_changes returned _ }
  }

  store.check_listed([name])
  store.change(Scope { names: [name], has_waiters: true }, (edit market, now) => {
    market.withdraw(name, now)
    report.status(name, market.listings[name])
  })
}

fn items_of(command: Command) -> List<Text> {
  match command {
    :bid(_, ["-"]) => read_items()
    :bid(_, items) => items
    :revise(_, _, ["-"]) => read_some_items()
    :revise(_, _, items) => items
    else => []
  }
}

// Other users can see a command line with ps, but not standard input.
fn read_items() -> List<Text> { io.read_stdin().utf8_lossy().words().map(word => Text(word)) }

// Empty input more likely means that its writer failed than that every item is to be dropped.
fn read_some_items() -> List<Text> {
  items = read_items()
  if items.is_empty() { fail Refusal.empty_input }
  items
}

fn bid(edit store: Store, buyer: Name, choices: [Choice]) -> Text {
  // There's no receipt unless the bid was placed, and then the changes were saved.
  claim if succeeds { Market.place returned _ }
  claim if succeeds {
    after Market.place returned _ { Store.save_changes returned _ }
  }

  names = choices.map(choice => choice.listing)
  store.check_listed(names)
  store.change(Scope { names, has_ripple: true }, (edit market, now) => {
    before = copy market
    market.place(buyer, choices, now)
    report.receipt(buyer, names, before, market)
  })
}

fn revise(edit store: Store, buyer: Name, led: Name, items: [Item]) -> Text {
  claim if succeeds { Market.revise returned _ }
  claim if succeeds {
    after Market.revise returned _ { Store.save_changes returned _ }
  }

  names = revised_group(led, items)
  store.check_listed(names)
  store.change(Scope { names, has_ripple: true }, (edit market, now) => {
    market.revise(buyer, led, items, now)
    report.revision(buyer, led, market)
  })
}

fn show(edit store: Store, names: [Name]) -> Text {
  store.check_listed(names)
  store.change(Scope { names }, (edit market, _) => {
    var text = ""
    for name in names {
      text.add(report.details(name, market.listings.get(name) else fail Refusal.unknown(name)))
    }

    text
  })
}

fn complain(exit: Exit, message: Str) -> Exit {
  io.print_error("lastbid: {message}")
  exit
}
