// Commands that find a listing locked: how long they wait, and whom they hold up meanwhile.
import io
import random
import sim
import tasks
import server/scenarios { CommandResult, run_command, set_disk_fault, start_command, wait }
import ../main { with_tool }
import ./expected { command_for, expect_results, expected_receipt, receipt, sell_all }
import ./helpers {
  busy, damaged, listings_folder, lock_listing, ok, overwrite_listing, results_folder, sell_many,
  sell_until, set_up_ripple, set_up_waiting,
}
import ./interruptions { TimedRun, hold, look_while_held, pause_at_each_operation, run_while_held }

// Ann leads a and waits for b and then x. Bo leads b and waits for c. Only x, y and z have expired.
fn set_up_holds() {
  for (name, time) in [("a", "10:00"), ("b", "10:00"), ("c", "11:00")] {
    _ = sell_until(name, time)
  }

  for name in ["x", "y", "z"] { _ = sell_until(name, "09:10") }
  for bid in ["ann a=20 b=40 x=20", "bo b=30 c=77", "ann y=20"] { _ = ok("bid {bid}") }
  wait(30m)
}

fn is_locked(item: Int) -> Bool {
  _ = lock_listing("i{item}", 0s) catch io.Error { reason: :busy, .. } { return true }

  false
}

// Runs a command while one of four items is held, and expects the others to be free a second later,
// whether or not the command is still waiting.
fn expect_others_free(command: Str, held: Int) -> CommandResult {
  (run, locked) =
    look_while_held(command, [("i{held}", 1s)], () => [0, 1, 2, 3].filter(item => is_locked(item)))
  expect locked == [[held]]
  run.result
}

test "a bid that can't get a lock gives up, and changes nothing" with scenarios {
  with_tool(() => {
    set_up_ripple()
    before = ok("show a b c")
    {
      _lock = lock_listing("c")
      expect run_command("bid cy a=88")
        == CommandResult { exit_code: 3, stderr: "lastbid: {busy("c")}" }
    }

    expect ok("show a b c") == before
  })
}

test "a withdrawal that can't get a lock gives up, and changes nothing" with scenarios {
  with_tool(() => {
    set_up_waiting()
    before = ok("show")
    {
      held = each("rug", "lamp")
      _lock = lock_listing(held)
      expect run_command("withdraw rug")
        == CommandResult { exit_code: 3, stderr: "lastbid: {busy(held)}" }
    }

    expect ok("show") == before
  })
}

test "a withdrawal waits 30 seconds in all, for its listing and then for the waiting buyer's"
    with scenarios {
  with_tool(() => {
    _ = sell_until("lamp", "10:00")
    _ = sell_until("vase", "11:00")
    _ = ok("bid ann lamp=50 vase=50")
    TimedRun { result, time, .. } = run_while_held("withdraw vase", [("vase", 25s), ("lamp", 58s)])
    expect 30s <= time < 31s
    expect result == CommandResult { exit_code: 3, stderr: "lastbid: {busy("lamp")}" }
  })
}

test "close writes the free listings' results first, and then waits 30 seconds in all"
    with scenarios {
  with_tool(() => {
    for name in ["a", "b", "c", "d", "e"] { _ = sell_until(name, "09:10") }
    wait(1h)
    TimedRun { result, time, written } =
      run_while_held("close", [("a", 125s), ("b", 125s), ("c", 10s), ("d", 125s)])
    expect 30s <= time < 31s
    expect written.keys() == ["e", "c"] and written["e"] < 1s and written["c"] < 11s
    stderr = ["a", "b", "d"].map(name => "lastbid: couldn't close {name}: {busy(name)}")
    expect result == CommandResult { exit_code: 3, stderr: stderr[..].join("") }
  })
}

test "short waits for many listings add up to no more than 30 seconds" with scenarios {
  sim.set_max_delay(0ms)  // Otherwise just reading this many listings would take over a second.
  with_tool(() => {
    sell_many(200)
    var holds = List<(Text, Duration)>()
    for index, name in io.list_names(listings_folder) { holds.push((name, 200ms * (index + 1))) }

    TimedRun { result, time, .. } = run_while_held("show", holds)
    expect result.exit_code == 3 and 30s <= time < 31s
  })
}

test "whatever is held, a command waits 30 seconds at most and holds back no free result" (
  seed: u64,
) with scenarios {
  set_time_limit(120s)
  var rng = random.new(seed)
  for command in [
    "sell a --opening 1 --for 1h",
    "bid cy a=88",
    "revise ann a c=50",
    "withdraw c",
    "mine ann",
    "show",
    "show a c x",
    "close",
  ] {
    holds: List<(Text, Duration)> = ["a", "b", "c", "x", "y", "z"]
      .filter(_ => rng.below(2) == 0)
      .map(name => (Text(name), 1s * (1 + rng.below(50))))
    with_tool(() => {
      set_up_holds()
      TimedRun { result, time, written } = run_while_held(command, holds)
      expect time < 31s
      if result.exit_code == 3 { expect time >= 30s }
      for name in ["x", "y", "z"] {
        held = holds.first_where(((other, _)) => other == name)?.1 else 0s
        if held == 0s or (command == "close" and held < 30s) {
          expect written.get(name) is some(at) and at < held + 2s
        }
      }
    })
  }
}

test "a show that waits for one listing doesn't make a bid on another late" with scenarios {
  with_tool(() => {
    _ = ok("sell a --opening 10 --for 10s")
    _ = sell_until("z", "10:00")
    _lock = lock_listing("z")
    _show = start_command("show")
    wait(2s)
    expect ok("bid cy a=50").starts_with("accepted: cy leads a\n")
  })
}

test "a bid that's held up doesn't hold up bids on other listings" with scenarios {
  set_time_limit(120s)
  with_tool(() => {
    set_up_ripple()
    (held, other) = pause_at_each_operation(
      1h,
      () => run_command("bid cy a=88"),
      () => {
        started = Clock.monotonic()
        _ = ok("bid di d=20")
        Clock.monotonic() - started
      },
    )
    expect held.exit_code == 0
    if other is some(time_taken) { expect time_taken < 1s }
  })
}

test "a command that's kept waiting for one listing holds up no other" (seed: u64) with scenarios {
  set_time_limit(120s)
  with_tool(() => {
    var rng = random.new(seed), plain = sell_all(List.filled(4, 30))
    for _ in 0..12 {
      request = plain.random_change(edit rng)
      expect receipt(expect_others_free(command_for(request), rng.below(4)))
        == expected_receipt(edit plain, request, 0)
      read = if rng.below(2) == 0 { "show" } else { "show i3 i0 i2" }
      expect expect_others_free(read, rng.below(4)) == run_command(read)
    }

    wait(1h)
    expect expect_others_free("close", rng.below(4)) == CommandResult {}
    expect_results(plain, 60)
  })
}

test "groups that name the same listings in opposite orders don't deadlock" with scenarios {
  with_tool(() => {
    for name in ["a", "b", "c"] { _ = sell_until(name, "10:00") }
    bids = ["ann a=100 b=100 c=100", "bo c=200 b=200 a=200", "cy b=300 a=300 c=300"]
    results = simulate(only: [], () => tasks.map(bids, bid => run_command("bid {bid}")))
    expect results.all(result => result.exit_code == 0)
    expect ok("show").lines().map(line => line.cut(',').0)
      == ["a: ann leads at 10.00", "b: cy leads at 10.00", "c: bo leads at 10.00"]
  })
}

// The last of these wait for about three seconds.
test "every command in a crowd gets its turn" with scenarios {
  set_time_limit(120s)
  seed = u64(each(0..8))
  with_tool(() => {
    var rng = random.new(seed), names: List<Text> = ["a", "b", "c", "d"]
    for name in names { _ = sell_until(name, "10:00") }
    commands = List.filled_by(40, buyer => {
      rng.shuffle(edit names)
      items = names.first_items(rng.below(4)).map(name => "{name}={1000 * (buyer + 1)}")
      if items.is_empty() { "show" } else { "bid b{buyer} " + items.join(" ") }
    })

    set_disk_fault(:slow(10ms), checks_next_run: false)
    for result in tasks.map(commands, command => run_command(command)) {
      expect result.exit_code == 0 or result.stderr.contains("has to be at least")
    }
  })
}

test "a bid that closes auctions while it waits goes on once its listing is free" with scenarios {
  set_time_limit(120s)
  with_tool(() => {
    _ = sell_until("lamp", "12:00")
    sell_many(400)
    wait(1h)
    lock = lock_listing("lamp")
    process = start_command("bid ann lamp=20")
    while not io.exists(results_folder) { wait(1ms) }
    _ = take lock
    while process.stdout().is_empty() { wait(1ms) }
    expect io.list_names(results_folder).size == 128  // That's one batch.
    expect process.wait_for_exit(1m) == 0 and io.list_names(results_folder).size == 400
  })
}

test "a command that has waited uses its input, and reports trouble in closing once"
    with scenarios {
  with_tool(() => {
    set_up_holds()
    overwrite_listing("z", "junk")
    (_, result) = tasks.all(() => hold("a", 5s), () => run_command("bid cy -", input: "a=88"))
    expect result.exit_code == 0 and result.stdout.starts_with("accepted: cy leads a\n")
    expect result.stderr == "lastbid: couldn't close z: {damaged("z")}"
  })
}
