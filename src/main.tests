// These tests run the real main on a simulated machine.
import file_details
import io
import random
import sim
import tasks
import server/scenarios {
  CommandResult, read_file, remove_file, run_command, set_disk_fault, start_command, wait,
  write_file,
}
import ./model { Model, Request }
import ./scenes/expected {
  command_for, expect_results, expected_receipt, receipt, sell_all, sell_command,
}
import ./scenes/helpers {
  busy, damaged, has_lock_file, listing_path, listings_folder, lock_listing, ok, overwrite_listing,
  refusal, result_of, results_folder, saved_listing, sell_many, sell_until, set_up_ripple,
  set_up_waiting, to_minutes,
}
import ./scenes/interruptions {
  TimedRun, hold, look_while_held, pause_at_each_operation, run_until_commit, run_while_held,
}

pub fn with_tool(scene: fn()) { scenarios.run(main, autostart: false, scene) }

test "a wrong command line exits with 2" with scenarios {
  arguments = each(
    "sell ../lamp --opening 1 --for 1h",
    "sell lamp --opening 0 --for 1h",
    "sell lamp --opening 1.001 --for 1h",
    "sell lamp --opening 1000000000000.01 --for 1h",
    "sell lamp --opening 1 --step 0 --for 1h",
    "sell lamp --opening 1",
    "bid ann",
    "bid Ann lamp=5",
    "bid ann lamp",
    "withdraw",
    "withdraw Rug",
    "withdraw rug rug",
    "mine",
    "mine Ann",
    "revise ann",
    "revise ann rug=5",
    "revise ann rug lamp=",
    "revise ann rug lamp -",
    "sell lamp --opening 1 --for 1h --until 2028-01-01T00:00:00Z",
    "sell lamp --opening 1 --for 1h --extension 0s",
    "sell lamp --opening 1 --for 1h --title 'a\nb'",
  )
  with_tool(() => {
    _ = sell_until("rug", "10:00")
    expect run_command(arguments).exit_code == 2
  })
}

test "the market is named by an option or a variable, and only sell makes one" with scenarios {
  with_tool(() => {
    status = ok("--market fair sell lamp --opening 1 --for 1h")
    expect ok("MARKET=fair show") == status
    expect run_command("show") == CommandResult {
      exit_code: 3,
      stderr: "lastbid: there's no market in market. The first `sell` makes one\n",
    }
  })
}

test "a damaged listing is reported, and isn't replaced" with scenarios {
  with_tool(() => {
    _ = sell_until("lamp", "10:00")
    overwrite_listing("lamp", "junk")
    result = run_command("sell lamp --opening 1 --for 1h")
    expect result.exit_code == 3
    damage = damaged("lamp")
    expect result.stderr == "lastbid: {damage}lastbid: couldn't close lamp: {damage}"
  })
}

test "a mistyped name leaves no file behind" with scenarios {
  with_tool(() => {
    _ = sell_until("lamp", "10:00")
    expect run_command(
      each(
        "bid ann lamp=20 lmap=20",
        "show lmap",
        "revise ann lamp lmap=20",
        "revise ann lmap",
        "withdraw lmap",
      )
    ) == refusal("there's no listing called lmap")
    expect not has_lock_file("lmap")
  })
}

test "a bid that can't get a lock gives up, and changes nothing" with scenarios {
  with_tool(() => {
    set_up_ripple()
    before = ok("show a b c")
    {
      _lock = lock_listing("c")
      expect run_command("bid cy a=88")
        == CommandResult { exit_code: 3, stderr: "lastbid: {busy("c")}" }
    }

    expect ok("show a b c") == before
  })
}

test "a show that waits for one listing doesn't make a bid on another late" with scenarios {
  with_tool(() => {
    _ = ok("sell a --opening 10 --for 10s")
    _ = sell_until("z", "10:00")
    _lock = lock_listing("z")
    _show = start_command("show")
    wait(2s)
    expect ok("bid cy a=50").starts_with("accepted: cy leads a\n")
  })
}

test "a damaged listing doesn't keep the others from closing" with scenarios {
  with_tool(() => {
    set_up_ripple()
    overwrite_listing("a", "junk")
    wait(1h)
    expect run_command("close")
      == CommandResult { exit_code: 3, stderr: "lastbid: couldn't close a: {damaged("a")}" }

    expect result_of("b") is not none
  })
}

test "groups that name the same listings in opposite orders don't deadlock" with scenarios {
  with_tool(() => {
    for name in ["a", "b", "c"] { _ = sell_until(name, "10:00") }
    bids = ["ann a=100 b=100 c=100", "bo c=200 b=200 a=200", "cy b=300 a=300 c=300"]
    results = simulate(only: [], () => tasks.map(bids, bid => run_command("bid {bid}")))
    expect results.all(result => result.exit_code == 0)
    expect ok("show").lines().map(line => line.cut(',').0)
      == ["a: ann leads at 10.00", "b: cy leads at 10.00", "c: bo leads at 10.00"]
  })
}

// The last of these wait for about three seconds.
test "every command in a crowd gets its turn" with scenarios {
  set_time_limit(120s)
  seed = u64(each(0..8))
  with_tool(() => {
    var rng = random.new(seed), names: List<Text> = ["a", "b", "c", "d"]
    for name in names { _ = sell_until(name, "10:00") }
    commands = List.filled_by(40, buyer => {
      rng.shuffle(edit names)
      items = names.first_items(rng.below(4)).map(name => "{name}={1000 * (buyer + 1)}")
      if items.is_empty() { "show" } else { "bid b{buyer} " + items.join(" ") }
    })

    set_disk_fault(:slow(10ms), checks_next_run: false)
    for result in tasks.map(commands, command => run_command(command)) {
      expect result.exit_code == 0 or result.stderr.contains("has to be at least")
    }
  })
}

test "a bid that's held up doesn't hold up bids on other listings" with scenarios {
  set_time_limit(120s)
  with_tool(() => {
    set_up_ripple()
    (held, other) = pause_at_each_operation(
      1h,
      () => run_command("bid cy a=88"),
      () => {
        started = Clock.monotonic()
        _ = ok("bid di d=20")
        Clock.monotonic() - started
      },
    )
    expect held.exit_code == 0
    if other is some(time_taken) { expect time_taken < 1s }
  })
}

test "maximums can come from standard input" with scenarios {
  with_tool(() => {
    set_up_ripple()
    expect run_command("bid cy -", input: "a=15\n d=15\n").stdout
      .starts_with("accepted: cy leads d\n")
    expect run_command("bid di -") == refusal("a bid needs at least one listing")
    expect run_command("bid di -", input: "a=50 d").exit_code == 2
  })
}

test "a ripple that could reach a removed listing is reported, and isn't begun" with scenarios {
  with_tool(() => {
    set_up_ripple()
    remove_file(listing_path("c"))
    before = ok("show")
    expect run_command("bid cy a=88") == CommandResult {
      exit_code: 3,
      stderr: "lastbid: c is in a buyer's group, but its file has been removed\n",
    }

    expect ok("show") == before
  })
}

// With the old file back, Ann's group would lead both a and b.
test "one listing that's restored from a backup is noticed" with scenarios {
  with_tool(() => {
    set_up_ripple()
    backup = saved_listing("a")
    _ = ok("bid cy a=88")
    overwrite_listing("a", backup)
    result = run_command("bid di a=99")
    expect result.exit_code == 3 and result.stderr.contains("contradict each other")
  })
}

test "mine reports a damaged listing or a removed waiting item" with scenarios {
  with_tool(() => {
    set_up_ripple()
    remove_file(listing_path("c"))
    expect run_command("mine bo") == CommandResult {
      exit_code: 3,
      stderr: "lastbid: c is in a buyer's group, but its file has been removed\n",
    }

    overwrite_listing("d", "junk")
    result = run_command("mine ann")
    expect result.exit_code == 3 and result.stdout == "" and result.stderr.contains("d is damaged")
  })
}

test "a mistyped item's maximum isn't printed" with scenarios {
  with_tool(() => {
    set_up_ripple()
    range = "such as lamp=25.50, from 0.01 to 1000000000000\n"
    expect run_command("revise ann a -", input: "b C=77") == CommandResult {
      exit_code: 2,
      stderr: "lastbid: item 2 has to be LISTING or LISTING=MAXIMUM, {range}",
    }

    expect run_command("bid ann C=77").stderr
      == "lastbid: item 1 has to be LISTING=MAXIMUM, {range}"
  })
}

test "a damaged listing only stops the withdrawal of one that's in a group" with scenarios {
  with_tool(() => {
    set_up_ripple()
    overwrite_listing("b", "junk")
    expect run_command("withdraw d").stdout == "d: withdrawn\n"
    result = run_command("withdraw c")
    expect result.exit_code == 3 and result.stdout == ""
    expect result.stderr.starts_with("lastbid: {damaged("b")}")
  })
}

test "a withdrawal that can't get a lock gives up, and changes nothing" with scenarios {
  with_tool(() => {
    set_up_waiting()
    before = ok("show")
    {
      held = each("rug", "lamp")
      _lock = lock_listing(held)
      expect run_command("withdraw rug")
        == CommandResult { exit_code: 3, stderr: "lastbid: {busy(held)}" }
    }

    expect ok("show") == before
  })
}

test "a bid or a damaged listing in one market leaves another alone" with scenarios {
  with_tool(() => {
    (sat, sun) = ("2099-06-06T17:00:00", "2099-06-07T17:00:00")
    vase = "vase: no bids, opens at 2.00, ends {sun}.000Z\n"
    lamp = "lamp: zed leads at 50.00, ends {sun}.000Z\n"
    expect ok("-m sat sell lamp --opening 1 --until {sat}Z")
      == "lamp: no bids, opens at 1.00, ends {sat}.000Z\n"
    expect ok("-m sat sell vase --opening 2 --until {sun}Z") == vase
    expect ok("-m sun sell lamp --opening 50 --until {sun}Z")
      == "lamp: no bids, opens at 50.00, ends {sun}.000Z\n"
    expect ok("-m sun bid zed lamp=90") == "accepted: zed leads lamp\n{lamp}"
    expect ok("-m sat bid ann lamp=5 vase=5")
      == "accepted: ann leads lamp\nlamp: ann leads at 1.00, ends {sat}.000Z\n{vase}"
    expect ok("-m sun show") == lamp

    write_file("sat/private/listings/lamp", "junk\n")
    result = run_command("-m sat withdraw vase")
    expect result.exit_code == 3 and result.stdout == "" and result.stderr.contains("damaged")
    expect run_command("-m sat show vase").stdout
      == vase + "  opening 2.00, step 1.00, extension 120s\n"
  })
}

test "a bid stays in its market when the link to that is repointed" with scenarios {
  with_tool(() => {
    _ = ok("-m sat sell lamp --opening 1 --for 1h")
    _ = ok("-m sun sell lamp --opening 50 --for 1h")
    _ = ok("-m sun bid zed lamp=90")
    sunday = ok("-m sun show lamp")
    file_details.make_symlink("sat", "market")
    process = run_until_commit("bid ann lamp=5", "lamp", folder: "sat")
    io.remove("market", durable: false)
    file_details.make_symlink("sun", "market")
    expect process.wait_for_exit(1m) == 0
    expect ok("-m sun show lamp") == sunday
    expect ok("-m sat show").starts_with("lamp: ann leads at 1.00")
  })
}

// The ways in which ./market can stop being the folder sat.
type Switch = repointed | replaced | moved_away

// Makes two markets with the same names and other prices, each with an auction that has expired.
fn set_up_markets(switch: Switch) {
  for (market, opening) in [("sat", 1), ("sun", 5)] {
    for (name, time) in [("lamp", "10:00"), ("vase", "11:00"), ("cup", "09:10")] {
      _ = ok("-m {market} sell {name} --opening {opening} --until 2027-03-01T{time}:00Z")
    }

    _ = ok("-m {market} bid ann lamp=20 vase=20")
  }

  if switch is :repointed {
    file_details.make_symlink("sat", "market")
  } else {
    io.rename("sat", "market")
  }

  wait(30m)
}

fn switch_markets(switch: Switch) {
  if switch is :repointed { io.remove("market") } else { io.rename("market", "sat") }
  if switch is not :moved_away { file_details.make_symlink("sun", "market") }
}

// How a command ended, the name of every file, and then what each market holds.
fn outcome_in_markets(result: CommandResult) -> Text {
  var text = "exit {result.exit_code}\n{result.stdout}{result.stderr}"
  for entry in io.walk(".", _ => true) {
    text.add("{entry.name}\n")
    if entry.name.ends_with(".txt") { text.add(read_file(entry.name) else panic("it's a result")) }
  }

  for market in ["sat", "sun"] {
    text.add(ok("-m {market} show") + ok("-m {market} show lamp") + ok("-m {market} mine ann"))
  }

  to_minutes(text)
}

test "a command acts as if its market was switched before it or after it" with scenarios {
  set_time_limit(120s)
  switch = each(Switch.all)
  command = each(
    "sell rug --opening 1 --for 1h",
    "bid bo lamp=30",
    "revise ann lamp",
    "withdraw vase",
    "mine ann",
    "show",
    "show lamp",
    "close",
  )
  var allowed = List<Text>()
  for is_switched_first in [true, false] {
    with_tool(() => {
      set_up_markets(switch)
      if is_switched_first { switch_markets(switch) }
      result = run_command(command)
      if not is_switched_first { switch_markets(switch) }
      allowed.push(outcome_in_markets(result))
    })
  }

  // A sale makes the folder and then opens it. If it has gone by then, the sale changes nothing.
  if switch is :moved_away and command.starts_with("sell") {
    with_tool(() => {
      set_up_markets(switch)
      switch_markets(switch)
      stderr = "lastbid: \"market\": no such file or folder\n"
      allowed.push(outcome_in_markets(CommandResult { exit_code: 3, stderr }))
    })
  }

  var operation = 1, has_ended = false
  while not has_ended {
    with_tool(() => {
      set_up_markets(switch)
      (result, switched) = sim.pause_at_file_operation(
        operation,
        10s,
        () => run_command(command),
        _ => switch_markets(switch),
      )
      has_ended = switched is none
      if not has_ended { expect allowed.has(outcome_in_markets(result)) }
    })

    operation += 1
  }
}

test "a market's folders can be links that stay inside it" with scenarios {
  with_tool(() => {
    _ = sell_until("lamp", "09:10")
    io.make_folders(results_folder)
    (link, target, moved): (Path, Path, Path) = each(
      ("market/results", "moved", "market/moved"),
      ("market/results", "../market/moved", "market/moved"),
      ("market/private", "moved", "market/moved"),
      ("market/private/locks", "../moved", "market/moved"),
    )
    io.rename(link, moved)
    file_details.make_symlink(target, link)
    _ = sell_until("vase", "10:00")
    _ = ok("bid ann lamp=20")
    wait(30m)
    expect ok("show").starts_with("vase: no bids")
    expect io.read_text("market/results/lamp.txt") == ok("show lamp")
  })
}

test "a sale warns of a private folder that's open to others, and refuses a planted one"
    with scenarios {
  with_tool(() => {
    _ = sell_until("lamp", "10:00")
    file_details.chmod("market/private", 0o755)
    result = run_command("sell vase --opening 1 --for 1h")
    expect result.exit_code == 0 and result.stderr.contains("is open to other users")

    file_details.chmod("market", 0o1777)
    io.rename("market/private", "market/planted")
    file_details.make_symlink("planted", "market/private")
    expect run_command("sell rug --opening 1 --for 1h")
      == CommandResult { exit_code: 3, stderr: "lastbid: \"market/private\": access is denied\n" }
  })
}

test "close writes the free listings' results first, and then waits 30 seconds in all"
    with scenarios {
  with_tool(() => {
    for name in ["a", "b", "c", "d", "e"] { _ = sell_until(name, "09:10") }
    wait(1h)
    TimedRun { result, time, written } =
      run_while_held("close", [("a", 125s), ("b", 125s), ("c", 10s), ("d", 125s)])
    expect 30s <= time < 31s
    expect written.keys() == ["e", "c"] and written["e"] < 1s and written["c"] < 11s
    stderr = ["a", "b", "d"].map(name => "lastbid: couldn't close {name}: {busy(name)}")
    expect result == CommandResult { exit_code: 3, stderr: stderr[..].join("") }
  })
}

test "a withdrawal waits 30 seconds in all, for its listing and then for the waiting buyer's"
    with scenarios {
  with_tool(() => {
    _ = sell_until("lamp", "10:00")
    _ = sell_until("vase", "11:00")
    _ = ok("bid ann lamp=50 vase=50")
    TimedRun { result, time, .. } = run_while_held("withdraw vase", [("vase", 25s), ("lamp", 58s)])
    expect 30s <= time < 31s
    expect result == CommandResult { exit_code: 3, stderr: "lastbid: {busy("lamp")}" }
  })
}

// Ann leads a and waits for b and then x. Bo leads b and waits for c. Only x, y and z have expired.
fn set_up_holds() {
  for (name, time) in [("a", "10:00"), ("b", "10:00"), ("c", "11:00")] {
    _ = sell_until(name, time)
  }

  for name in ["x", "y", "z"] { _ = sell_until(name, "09:10") }
  for bid in ["ann a=20 b=40 x=20", "bo b=30 c=77", "ann y=20"] { _ = ok("bid {bid}") }
  wait(30m)
}

test "whatever is held, a command waits 30 seconds at most and holds back no free result" (
  seed: u64,
) with scenarios {
  set_time_limit(120s)
  var rng = random.new(seed)
  for command in [
    "sell a --opening 1 --for 1h",
    "bid cy a=88",
    "revise ann a c=50",
    "withdraw c",
    "mine ann",
    "show",
    "show a c x",
    "close",
  ] {
    holds: List<(Text, Duration)> = ["a", "b", "c", "x", "y", "z"]
      .filter(_ => rng.below(2) == 0)
      .map(name => (Text(name), 1s * (1 + rng.below(50))))
    with_tool(() => {
      set_up_holds()
      TimedRun { result, time, written } = run_while_held(command, holds)
      expect time < 31s
      if result.exit_code == 3 { expect time >= 30s }
      for name in ["x", "y", "z"] {
        held = holds.first_where(((other, _)) => other == name)?.1 else 0s
        if held == 0s or (command == "close" and held < 30s) {
          expect written.get(name) is some(at) and at < held + 2s
        }
      }
    })
  }
}

test "short waits for many listings add up to no more than 30 seconds" with scenarios {
  sim.set_max_delay(0ms)  // Otherwise just reading this many listings would take over a second.
  with_tool(() => {
    sell_many(200)
    var holds = List<(Text, Duration)>()
    for index, name in io.list_names(listings_folder) { holds.push((name, 200ms * (index + 1))) }

    TimedRun { result, time, .. } = run_while_held("show", holds)
    expect result.exit_code == 3 and 30s <= time < 31s
  })
}

test "a bid that closes auctions while it waits goes on once its listing is free" with scenarios {
  set_time_limit(120s)
  with_tool(() => {
    _ = sell_until("lamp", "12:00")
    sell_many(400)
    wait(1h)
    lock = lock_listing("lamp")
    process = start_command("bid ann lamp=20")
    while not io.exists(results_folder) { wait(1ms) }
    _ = take lock
    while process.stdout().is_empty() { wait(1ms) }
    expect io.list_names(results_folder).size == 128  // That's one batch.
    expect process.wait_for_exit(1m) == 0 and io.list_names(results_folder).size == 400
  })
}

test "a command that has waited uses its input, and reports trouble in closing once"
    with scenarios {
  with_tool(() => {
    set_up_holds()
    overwrite_listing("z", "junk")
    (_, result) = tasks.all(() => hold("a", 5s), () => run_command("bid cy -", input: "a=88"))
    expect result.exit_code == 0 and result.stdout.starts_with("accepted: cy leads a\n")
    expect result.stderr == "lastbid: couldn't close z: {damaged("z")}"
  })
}

test "a withdrawal reports a leader's damaged place in their group" with scenarios {
  with_tool(() => {
    for name in ["a", "v"] { _ = sell_until(name, "10:00") }
    _ = ok("bid ann a=50 v=50")
    before = saved_listing("v")
    var saved = saved_listing("a")
    expect saved.pop() == 0
    saved.push(each(4, 1))  // That's past the group's end, or at v.
    overwrite_listing("a", saved)

    result = run_command("withdraw v")
    expect result.exit_code == 3 and result.stdout == ""
    expect result.stderr.starts_with("lastbid: {damaged("a")}")
    expect saved_listing("v") == before
  })
}

// What a damaged byte may become: a small number, a stray bit, or the largest number that can be
// saved. That last is for overflows, which a release doesn't have to rule out.
fn damage_for(byte: u8) -> List<List<u8>> {
  [[4], [byte ^ 1], [0x1f, 0xff, 0xff, 0xff, 0xff, 0xff, 0xff, 0xff, 0x7f]]
}

test "no damage to any byte of a listing crashes a command" with scenarios {
  set_time_limit(120s)
  name = each("a", "v")
  command = each(
    "sell a --opening 1 --for 1h",
    "bid bo a=90 v=90",
    "bid ann a=60",
    "revise ann a v=60",
    "withdraw v",
    "mine ann",
    "show",
    "show a v",
    "close",
  )
  with_tool(() => {
    for item in ["a", "v"] { _ = sell_until(item, "10:00") }
    _ = ok("bid ann a=50 v=50")
    (a, v) = (saved_listing("a"), saved_listing("v"))
    saved = saved_listing(name)
    for at, byte in saved {
      for damage in damage_for(byte) {
        io.remove_tree(results_folder)
        overwrite_listing("a", a)
        overwrite_listing("v", v)
        overwrite_listing(name, concat([saved[..at], damage, saved[at + 1..]]))
        result = run_command(command)
        expect result.exit_code is 0 | 1 | 3
        if result.exit_code != 0 { expect result.stderr.starts_with("lastbid: ") }
      }
    }
  })
}

fn is_locked(item: Int) -> Bool {
  _ = lock_listing("i{item}", 0s) catch io.Error { reason: :busy, .. } { return true }

  false
}

// Runs a command while one of four items is held, and expects the others to be free a second later,
// whether or not the command is still waiting.
fn expect_others_free(command: Str, held: Int) -> CommandResult {
  (run, locked) =
    look_while_held(command, [("i{held}", 1s)], () => [0, 1, 2, 3].filter(item => is_locked(item)))
  expect locked == [[held]]
  run.result
}

test "a command that's kept waiting for one listing holds up no other" (seed: u64) with scenarios {
  set_time_limit(120s)
  with_tool(() => {
    var rng = random.new(seed), plain = sell_all(List.filled(4, 30))
    for _ in 0..12 {
      request = plain.random_change(edit rng)
      expect receipt(expect_others_free(command_for(request), rng.below(4)))
        == expected_receipt(edit plain, request, 0)
      read = if rng.below(2) == 0 { "show" } else { "show i3 i0 i2" }
      expect expect_others_free(read, rng.below(4)) == run_command(read)
    }

    wait(1h)
    expect expect_others_free("close", rng.below(4)) == CommandResult {}
    expect_results(plain, 60)
  })
}

// A bid in a plan, with the minute when it's made and the least that each item's bid could be then.
data Planned { request: Request, minute: Int, least: List<Int> }

// Raises each maximum that the bidding never reached: the price stayed a step or more below it, or
// its buyer never came to that item. One buyer's maximums on one item keep their order, since a
// raise is compared with the maximum before it.
fn with_other_secrets(planned: Planned, end: Model, seed: u64) -> Request {
  buyer = planned.request.buyer
  pairs = planned.request.pairs.map(((item, maximum)) => {
    is_secret = maximum >= end.least_bid(item)
      or (maximum >= planned.least[item] and not end.has_come_to(buyer, item))
    var rng = random.new(seed +% u64(buyer * 100 + item))
    (item, if is_secret { maximum + 1 + rng.below(50) } else { maximum })
  })

  Request { ..planned.request, pairs }
}

// Runs a command in ./market and another in ./twin, and expects them to end in the same way.
fn expect_same_reply(command: Str, twin_command: Str) {
  (result, twin) = (run_command(command), run_command("--market twin {twin_command}"))
  expect result.exit_code == twin.exit_code and result.exit_code <= 1
  expect to_minutes(result.stdout) == to_minutes(twin.stdout)
  expect result.stderr == twin.stderr
}

test "nothing that's printed or published depends on an unreached maximum" (seed: u64)
    with scenarios {
  set_time_limit(120s)
  var rng = random.new(seed), plan = List<Planned>(), minute = 0
  deadlines = List.filled_by(5, _ => 1 + rng.below(6))
  var plain = Model.new(deadlines)
  for _ in 0..=rng.below(38) {
    if rng.below(12) == 0 { minute += 1 }
    request = plain.random_change(edit rng)
    plan.push(Planned { request, minute, least: List.filled_by(5, item => plain.least_bid(item)) })
    _ = expected_receipt(edit plain, request, minute)
  }

  with_tool(() => {
    for item, deadline in deadlines {
      expect_same_reply(sell_command(item, deadline), sell_command(item, deadline))
    }

    var now = 0
    for planned in plan {
      wait(1m * (planned.minute - now))
      now = planned.minute
      expect_same_reply(
        command_for(planned.request),
        command_for(with_other_secrets(planned, plain, seed)),
      )
      read = if rng.below(2) == 0 { "show" } else { "show i0 i1 i2 i3 i4" }
      expect_same_reply(read, read)
      expect_same_reply("mine b{planned.request.buyer}", "mine b{planned.request.buyer}")
      too_low = "bid b{rng.below(20)} i{rng.below(5)}=1"
      expect_same_reply(too_low, too_low)
    }

    wait(1h)
    expect_same_reply("close", "close")
    for item, _ in deadlines {
      expect result_of("i{item}") is some(result)
        and read_file("twin/results/i{item}.txt") is some(twin)
        and to_minutes(result) == to_minutes(twin)
    }
  })
}

// This is the one reply that depends on an unreached maximum. The owner allows it (NOTES.md).
test "a raise under the leader's name tells whether it's above their maximum" with scenarios {
  with_tool(() => {
    set_up_ripple()
    before = ok("show a")
    expect run_command(each("bid ann a=1", "bid ann a=19.99", "bid ann a=20"))
      == refusal("you lead a already, and that's no higher than your maximum")
    expect ok("bid ann a=20.01").starts_with("accepted: ann leads a\n")
    expect ok("show a") == before
  })
}
