// That a plain `show` is one picture, and the pause in sales that lets it catch up.
import io
import random
import sim
import tasks
import server/scenarios {
  HostProcess, move_clock, read_file, remove_file, run_command, start_command, wait, write_file,
}
import ../main { with_tool }
import ./helpers { listings_folder, lock_listing, ok, sell_many, sell_until, set_up_overtime }
import ./interruptions { TimedRun, hold, pause_at_each_operation, run_timed }

// Any sale, bid or withdrawal on the items up to `count`, or a jump of the clock. Every third item
// is due after each jump, and none is near enough to its deadline to be extended.
fn random_step(edit rng: random.Rng, edit count: Int, edit jumps: Int) -> Text {
  (item, other) = (count - 1 - rng.below(2), rng.below(count))
  match rng.below(8) {
    0..=2 => {
      count += 1
      "sell i{count - 1} --opening 1 --until 2027-03-01T{10 + jumps + count % 3}:00:00Z"
    }

    3 => "withdraw i{item}"
    4 => {
      jumps += 1
      "jump"
    }

    else => "bid b{rng.below(9)} i{other}={1 + rng.below(99)} i{item}={1 + rng.below(99)}"
  }
}

fn take_step(step: Str) {
  if step == "jump" { move_clock(1h) } else { expect run_command(step).exit_code <= 1 }
}

// Pauses a command after that many more file operations, and takes the steps. It goes on once
// they're done, or after two seconds if they're waiting for it.
fn overtake(process: HostProcess, operation: Int, steps: [Text]) {
  write_file("overtaking", "")
  _ = sim.pause_at_file_operation(
    operation,
    2s,
    () => while read_file("overtaking") is not none and process.wait_for_exit(1ms) is none {},
    _ => {
      for step in steps { take_step(step) }
      remove_file("overtaking")
    },
  )
}

fn are_sales_paused() -> Bool {
  _ = io.lock("{listings_folder}/", 0s, shared: true) catch io.Error { reason: :busy, .. } {
    return true
  }

  false
}

test "a show that has waited gives the whole of a ripple to a new listing" with scenarios {
  with_tool(() => {
    for name in ["lamp", "rug"] { _ = sell_until(name, "10:00") }
    (_, shown, _) = tasks.all(
      () => hold("rug", 5s),
      () => ok("show"),
      () => {
        wait(2s)
        _ = sell_until("lantern", "10:00")
        for bid in ["ann lamp=15 lantern=15", "bo lamp=19"] { _ = ok("bid {bid}") }
      },
    )
    expect shown.lines().map(line => line.cut(',').0)
      == ["lamp: bo leads at 16.00", "lantern: ann leads at 10.00", "rug: no bids"]
  })
}

// The listing's file says that it has expired, but the bid that holds its lock is in time.
test "a plain show includes an auction that a bid in flight extends" with scenarios {
  set_time_limit(120s)
  with_tool(() => {
    set_up_overtime()
    (bid, shown) = pause_at_each_operation(
      20s,
      () => run_command("bid bo lamp=25"),
      () => {
        wait(11s)
        ok("show")
      },
    )
    expect (shown else ok("show")).lines().map(line => line.cut(',').0).join("; ")
      == if bid.exit_code == 0 {
        "lamp: bo leads at 21.00; lantern: ann leads at 10.00"
      } else {
        ""
      }
  })
}

// The steps come in two bursts, so that `show` can be overtaken again as it catches up.
test "a plain show gives the market as it stood after one of the steps that it races with" (
  seed: u64,
) with scenarios {
  set_time_limit(120s)
  var rng = random.new(seed), count = 2, jumps = 0
  steps = List.filled_by(12, _ => random_step(edit rng, edit count, edit jumps))
  var pictures = List<Text>()
  with_tool(() => {
    for name in ["i0", "i1"] { _ = sell_until(name, "11:00") }
    pictures.push(ok("show"))
    for step in steps {
      take_step(step)
      pictures.push(ok("show"))
    }
  })

  for operation in 1..=40 {
    with_tool(() => {
      for name in ["i0", "i1"] { _ = sell_until(name, "11:00") }
      (first, second) = (rng.below(6), 6 + rng.below(4))
      for step in steps[..first] { take_step(step) }
      process = start_command("show")
      overtake(process, operation, steps[first..second])
      overtake(process, 1 + rng.below(60), steps[second..])
      expect process.wait_for_exit(1m) == 0 and pictures[first..].has(process.stdout())
    })
  }
}

// A picture of this many listings takes far more than ten file operations.
test "a plain show finishes, though there's a sale and a bid after every ten of its file operations"
    with scenarios {
  set_time_limit(120s)
  with_tool(() => {
    sell_many(10)
    process = start_command("show")
    var sales = 0
    while process.wait_for_exit(0s) is none {
      sales += 1
      expect sales < 60
      overtake(process, 10, ["sell n{sales} --opening 1 --for 1h", "bid ann n{sales}=20"])
    }

    expect process.wait_for_exit(0s) == 0 and process.stdout().lines().size > 10
  })
}

test "a plain show that has paused sales lets them go on while it waits" with scenarios {
  with_tool(() => {
    _ = sell_until("rug", "10:00")
    rug = lock_listing("rug")
    process = start_command("show")
    wait(2s)
    _ = sell_until("lamp", "10:00")
    lamp = lock_listing("lamp")
    _ = take rug
    while not are_sales_paused() { wait(1ms) }

    started = Clock.monotonic()
    _ = sell_until("vase", "10:00")
    expect Clock.monotonic() - started < 1s
    _ = take lamp
    expect process.wait_for_exit(1m) == 0 and process.stdout() == ok("show")
  })
}

test "a sale goes on after 30 seconds, even if sales are still paused" with scenarios {
  with_tool(() => {
    _ = sell_until("rug", "10:00")
    _pause = io.lock("{listings_folder}/")
    TimedRun { result, time, .. } = run_timed("sell lamp --opening 1 --for 1h")
    expect result.exit_code == 0 and 30s <= time < 31s
  })
}
