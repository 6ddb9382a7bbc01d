// The program and the plain model get the same random bids, revisions and withdrawals.
import random
import sim
import server/scenarios { CommandResult, run_command, start_command, wait }
import ../main { with_tool }
import ../model { Model, Request }
import ./expected {
  command_for, expect_results, expected_mine, expected_receipt, expected_show, receipt, sell_all,
  show_all,
}
import ./helpers { ok, saved_listing, saved_listings, to_minutes }
import ./interruptions { look_while_held }

// Longer than any bid in these tests takes on the simulated disk, if nothing holds it up.
const bid_time = 500ms

// Makes the bids in order in a copy of the model. Returns it if each gets the receipt beside it.
fn replayed(plain: Model, bids: [(Request, Text?)]) -> Model? {
  var after = copy plain
  for (request, printed) in bids {
    if expected_receipt(edit after, request, 0) != printed { return none }
  }

  after
}

// Pauses the first bid at a file operation, and may kill it there, while the second runs. Returns
// each state of the model that the two could have left, judging by their receipts.
fn race(
  models: [Model],
  first: Request,
  second: Request,
  operation: Int,
  is_killed: Bool,
) -> List<Model> {
  process = start_command(command_for(first))
  (exit_code, during) = sim.pause_at_file_operation(
    operation,
    bid_time,
    () => process.wait_for_exit(1m) else panic("a bid ends within a minute"),
    _ => {
      if is_killed { process.signal(:kill) }
      run_command(command_for(second))
    },
  )
  second_bid = (second, receipt(during else run_command(command_for(second))))

  var outcomes = List<Model?>()
  for plain in models {
    if is_killed and during is not none {
      var with_first = copy plain
      _ = expected_receipt(edit with_first, first, 0)
      outcomes.push(replayed(plain, [second_bid]))
      outcomes.push(replayed(with_first, [second_bid]))
    } else {
      ending = CommandResult { exit_code, stdout: process.stdout(), stderr: process.stderr() }
      first_bid = (first, receipt(ending))
      outcomes.push(replayed(plain, [first_bid, second_bid]))
      outcomes.push(replayed(plain, [second_bid, first_bid]))
    }
  }

  outcomes.filter_map(outcome => outcome)
}

test "receipts, histories and results agree with a plain model" (seed: u64) with scenarios {
  set_time_limit(120s)
  with_tool(() => {
    var rng = random.new(seed), minute = 0
    var plain = sell_all(List.filled_by(9, _ => 1 + rng.below(10)))
    for _ in 0..90 {
      if rng.below(15) == 0 {
        wait(1m)
        minute += 1
      }

      if rng.below(3) == 0 {
        buyer = plain.leading_buyer(rng.below(9)) else rng.below(20)
        expect to_minutes(ok("mine b{buyer}")) == expected_mine(plain, buyer, minute)
      }

      request = plain.random_change(edit rng)
      expect receipt(run_command(command_for(request)))
        == expected_receipt(edit plain, request, minute)
      expect_results(plain, minute)
    }

    expect show_all(plain) == expected_show(plain, minute)
    wait(1h)
    expect ok("close") == ""
    expect_results(plain, minute + 60)
  })
}

test "a ripple waits for the lock of each listing that it changes" (seed: u64) with scenarios {
  set_time_limit(120s)
  with_tool(() => {
    var rng = random.new(seed), plain = sell_all(List.filled(9, 30))
    items = List.filled_by(9, item => item)
    names = items.map(item => "i{item}")
    for _ in 0..75 {
      request = plain.random_change(edit rng)
      before = copy plain
      expected = expected_receipt(edit plain, request, 0)

      // Half of the locks are on a listing that's bid on. The rest may only have an offer changed.
      bid_on = items.filter(item => plain.auctions[item] != before.auctions[item])
      held = (if rng.below(2) == 0 { rng.choice(bid_on) } else { none }) else rng.below(9)

      saved = saved_listings(names)
      (run, saved_meanwhile) = look_while_held(
        command_for(request),
        [(names[held], bid_time)],
        () => saved_listings(names),
      )
      expect receipt(run.result) == expected
      expect run.time < bid_time * 2  // So the lock was held for long enough.
      if saved_listing(names[held]) != saved[held] { expect saved_meanwhile == [saved] }
    }
  })
}

// What's printed doesn't always tell which bid came first, so every model that fits is kept.
test "random bids that race or are killed act as if they ran in turn" (seed: u64) with scenarios {
  set_time_limit(120s)
  with_tool(() => {
    var rng = random.new(seed), plain = sell_all(List.filled(6, 30))
    for _ in 0..rng.below(18) {
      request = plain.random_change(edit rng)
      expect receipt(run_command(command_for(request))) == expected_receipt(edit plain, request, 0)
    }

    var models: List<Model> = [plain]
    for _ in 0..12 {
      (first, second) = (models[0].random_change(edit rng), models[0].random_change(edit rng))
      models = race(models, first, second, 1 + rng.below(100), is_killed: rng.below(4) == 0)
      shown = show_all(plain)
      models.retain(outcome => expected_show(outcome, 0) == shown)
      for buyer in [first.buyer, second.buyer] {
        picture = to_minutes(ok("mine b{buyer}"))
        models.retain(outcome => expected_mine(outcome, buyer, 0) == picture)
      }

      expect not models.is_empty()
    }
  })
}

// With more than ten items, their names wouldn't be in the order of their numbers.
test "random withdrawals and bids that race or are killed act as if they ran in turn" (seed: u64)
    with scenarios {
  set_time_limit(120s)
  with_tool(() => {
    var rng = random.new(seed), plain = sell_all(List.filled_by(10, _ => 30 + rng.below(2)))
    for _ in 0..4 {
      request = plain.random_request(edit rng)
      expect receipt(run_command(command_for(request))) == expected_receipt(edit plain, request, 0)
    }

    var models: List<Model> = [plain]
    for _ in 0..8 {
      change = models[0].random_change(edit rng)
      var pair = [change, models[0].random_withdrawal(edit rng, change)]
      rng.shuffle(edit pair)
      models = race(models, pair[0], pair[1], 1 + rng.below(100), is_killed: rng.below(4) == 0)
      (shown, picture) = (show_all(plain), to_minutes(ok("mine b{change.buyer}")))
      models.retain(outcome => expected_show(outcome, 0) == shown)
      models.retain(outcome => expected_mine(outcome, change.buyer, 0) == picture)
      expect not models.is_empty()
      expect_results(models[0], 0)
    }
  })
}
