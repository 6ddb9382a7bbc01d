// These tests run the real main on a simulated machine.
import file_details
import io
import sim
import server/scenarios { CommandResult, read_file, remove_file, run_command, wait, write_file }
import ./scenes/helpers {
  damaged, has_lock_file, listing_path, ok, overwrite_listing, refusal, result_of, results_folder,
  saved_listing, sell_until, set_up_ripple, to_minutes,
}
import ./scenes/interruptions { run_until_commit }

pub fn with_tool(scene: fn()) { scenarios.run(main, autostart: false, scene) }

test "a wrong command line exits with 2" with scenarios {
  arguments = each(
    "sell ../lamp --opening 1 --for 1h",
    "sell lamp --opening 0 --for 1h",
    "sell lamp --opening 1.001 --for 1h",
    "sell lamp --opening 1000000000000.01 --for 1h",
    "sell lamp --opening 1 --step 0 --for 1h",
    "sell lamp --opening 1",
    "bid ann",
    "bid Ann lamp=5",
    "bid ann lamp",
    "withdraw",
    "withdraw Rug",
    "withdraw rug rug",
    "mine",
    "mine Ann",
    "revise ann",
    "revise ann rug=5",
    "revise ann rug lamp=",
    "revise ann rug lamp -",
    "sell lamp --opening 1 --for 1h --until 2028-01-01T00:00:00Z",
    "sell lamp --opening 1 --for 1h --extension 0s",
    "sell lamp --opening 1 --for 1h --title 'a\nb'",
  )
  with_tool(() => {
    _ = sell_until("rug", "10:00")
    expect run_command(arguments).exit_code == 2
  })
}

test "the market is named by an option or a variable, and only sell makes one" with scenarios {
  with_tool(() => {
    status = ok("--market fair sell lamp --opening 1 --for 1h")
    expect ok("MARKET=fair show") == status
    expect run_command("show") == CommandResult {
      exit_code: 3,
      stderr: "lastbid: there's no market in market. The first `sell` makes one\n",
    }
  })
}

test "a damaged listing is reported, and isn't replaced" with scenarios {
  with_tool(() => {
    _ = sell_until("lamp", "10:00")
    overwrite_listing("lamp", "junk")
    result = run_command("sell lamp --opening 1 --for 1h")
    expect result.exit_code == 3
    damage = damaged("lamp")
    expect result.stderr == "lastbid: {damage}lastbid: couldn't close lamp: {damage}"
  })
}

test "a mistyped name leaves no file behind" with scenarios {
  with_tool(() => {
    _ = sell_until("lamp", "10:00")
    expect run_command(
      each(
        "bid ann lamp=20 lmap=20",
        "show lmap",
        "revise ann lamp lmap=20",
        "revise ann lmap",
        "withdraw lmap",
      )
    ) == refusal("there's no listing called lmap")
    expect not has_lock_file("lmap")
  })
}

test "a damaged listing doesn't keep the others from closing" with scenarios {
  with_tool(() => {
    set_up_ripple()
    overwrite_listing("a", "junk")
    wait(1h)
    expect run_command("close")
      == CommandResult { exit_code: 3, stderr: "lastbid: couldn't close a: {damaged("a")}" }

    expect result_of("b") is not none
  })
}

test "maximums can come from standard input" with scenarios {
  with_tool(() => {
    set_up_ripple()
    expect run_command("bid cy -", input: "a=15\n d=15\n").stdout
      .starts_with("accepted: cy leads d\n")
    expect run_command("bid di -") == refusal("a bid needs at least one listing")
    expect run_command("bid di -", input: "a=50 d").exit_code == 2
  })
}

test "a ripple that could reach a removed listing is reported, and isn't begun" with scenarios {
  with_tool(() => {
    set_up_ripple()
    remove_file(listing_path("c"))
    before = ok("show")
    expect run_command("bid cy a=88") == CommandResult {
      exit_code: 3,
      stderr: "lastbid: c is in a buyer's group, but its file has been removed\n",
    }

    expect ok("show") == before
  })
}

// With the old file back, Ann's group would lead both a and b.
test "one listing that's restored from a backup is noticed" with scenarios {
  with_tool(() => {
    set_up_ripple()
    backup = saved_listing("a")
    _ = ok("bid cy a=88")
    overwrite_listing("a", backup)
    result = run_command("bid di a=99")
    expect result.exit_code == 3 and result.stderr.contains("contradict each other")
  })
}

test "mine reports a damaged listing or a removed waiting item" with scenarios {
  with_tool(() => {
    set_up_ripple()
    remove_file(listing_path("c"))
    expect run_command("mine bo") == CommandResult {
      exit_code: 3,
      stderr: "lastbid: c is in a buyer's group, but its file has been removed\n",
    }

    overwrite_listing("d", "junk")
    result = run_command("mine ann")
    expect result.exit_code == 3 and result.stdout == "" and result.stderr.contains("d is damaged")
  })
}

test "a damaged listing only stops the withdrawal of one that's in a group" with scenarios {
  with_tool(() => {
    set_up_ripple()
    overwrite_listing("b", "junk")
    expect run_command("withdraw d").stdout == "d: withdrawn\n"
    result = run_command("withdraw c")
    expect result.exit_code == 3 and result.stdout == ""
    expect result.stderr.starts_with("lastbid: {damaged("b")}")
  })
}

test "a bid or a damaged listing in one market leaves another alone" with scenarios {
  with_tool(() => {
    (sat, sun) = ("2099-06-06T17:00:00", "2099-06-07T17:00:00")
    vase = "vase: no bids, opens at 2.00, ends {sun}.000Z\n"
    lamp = "lamp: zed leads at 50.00, ends {sun}.000Z\n"
    expect ok("-m sat sell lamp --opening 1 --until {sat}Z")
      == "lamp: no bids, opens at 1.00, ends {sat}.000Z\n"
    expect ok("-m sat sell vase --opening 2 --until {sun}Z") == vase
    expect ok("-m sun sell lamp --opening 50 --until {sun}Z")
      == "lamp: no bids, opens at 50.00, ends {sun}.000Z\n"
    expect ok("-m sun bid zed lamp=90") == "accepted: zed leads lamp\n{lamp}"
    expect ok("-m sat bid ann lamp=5 vase=5")
      == "accepted: ann leads lamp\nlamp: ann leads at 1.00, ends {sat}.000Z\n{vase}"
    expect ok("-m sun show") == lamp

    write_file("sat/private/listings/lamp", "junk\n")
    result = run_command("-m sat withdraw vase")
    expect result.exit_code == 3 and result.stdout == "" and result.stderr.contains("damaged")
    expect run_command("-m sat show vase").stdout
      == vase + "  opening 2.00, step 1.00, extension 120s\n"
  })
}

test "a bid stays in its market when the link to that is repointed" with scenarios {
  with_tool(() => {
    _ = ok("-m sat sell lamp --opening 1 --for 1h")
    _ = ok("-m sun sell lamp --opening 50 --for 1h")
    _ = ok("-m sun bid zed lamp=90")
    sunday = ok("-m sun show lamp")
    file_details.make_symlink("sat", "market")
    process = run_until_commit("bid ann lamp=5", "lamp", folder: "sat")
    io.remove("market", durable: false)
    file_details.make_symlink("sun", "market")
    expect process.wait_for_exit(1m) == 0
    expect ok("-m sun show lamp") == sunday
    expect ok("-m sat show").starts_with("lamp: ann leads at 1.00")
  })
}

// The ways in which ./market can stop being the folder sat.
type Switch = repointed | replaced | moved_away

// Makes two markets with the same names and other prices, each with an auction that has expired.
fn set_up_markets(switch: Switch) {
  for (market, opening) in [("sat", 1), ("sun", 5)] {
    for (name, time) in [("lamp", "10:00"), ("vase", "11:00"), ("cup", "09:10")] {
      _ = ok("-m {market} sell {name} --opening {opening} --until 2027-03-01T{time}:00Z")
    }

    _ = ok("-m {market} bid ann lamp=20 vase=20")
  }

  if switch is :repointed {
    file_details.make_symlink("sat", "market")
  } else {
    io.rename("sat", "market")
  }

  wait(30m)
}

fn switch_markets(switch: Switch) {
  if switch is :repointed { io.remove("market") } else { io.rename("market", "sat") }
  if switch is not :moved_away { file_details.make_symlink("sun", "market") }
}

// How a command ended, the name of every file, and then what each market holds.
fn outcome_in_markets(result: CommandResult) -> Text {
  var text = "exit {result.exit_code}\n{result.stdout}{result.stderr}"
  for entry in io.walk(".", _ => true) {
    text.add("{entry.name}\n")
    if entry.name.ends_with(".txt") { text.add(read_file(entry.name) else panic("it's a result")) }
  }

  for market in ["sat", "sun"] {
    text.add(ok("-m {market} show") + ok("-m {market} show lamp") + ok("-m {market} mine ann"))
  }

  to_minutes(text)
}

test "a command acts as if its market was switched before it or after it" with scenarios {
  set_time_limit(120s)
  switch = each(Switch.all)
  command = each(
    "sell rug --opening 1 --for 1h",
    "bid bo lamp=30",
    "revise ann lamp",
    "withdraw vase",
    "mine ann",
    "show",
    "show lamp",
    "close",
  )
  var allowed = List<Text>()
  for is_switched_first in [true, false] {
    with_tool(() => {
      set_up_markets(switch)
      if is_switched_first { switch_markets(switch) }
      result = run_command(command)
      if not is_switched_first { switch_markets(switch) }
      allowed.push(outcome_in_markets(result))
    })
  }

  // A sale makes the folder and then opens it. If it has gone by then, the sale changes nothing.
  if switch is :moved_away and command.starts_with("sell") {
    with_tool(() => {
      set_up_markets(switch)
      switch_markets(switch)
      stderr = "lastbid: \"market\": no such file or folder\n"
      allowed.push(outcome_in_markets(CommandResult { exit_code: 3, stderr }))
    })
  }

  var operation = 1, has_ended = false
  while not has_ended {
    with_tool(() => {
      set_up_markets(switch)
      (result, switched) = sim.pause_at_file_operation(
        operation,
        10s,
        () => run_command(command),
        _ => switch_markets(switch),
      )
      has_ended = switched is none
      if not has_ended { expect allowed.has(outcome_in_markets(result)) }
    })

    operation += 1
  }
}

test "a market's folders can be links that stay inside it" with scenarios {
  with_tool(() => {
    _ = sell_until("lamp", "09:10")
    io.make_folders(results_folder)
    (link, target, moved): (Path, Path, Path) = each(
      ("market/results", "moved", "market/moved"),
      ("market/results", "../market/moved", "market/moved"),
      ("market/private", "moved", "market/moved"),
      ("market/private/locks", "../moved", "market/moved"),
    )
    io.rename(link, moved)
    file_details.make_symlink(target, link)
    _ = sell_until("vase", "10:00")
    _ = ok("bid ann lamp=20")
    wait(30m)
    expect ok("show").starts_with("vase: no bids")
    expect io.read_text("market/results/lamp.txt") == ok("show lamp")
  })
}

test "a sale warns of a private folder that's open to others, and refuses a planted one"
    with scenarios {
  with_tool(() => {
    _ = sell_until("lamp", "10:00")
    file_details.chmod("market/private", 0o755)
    result = run_command("sell vase --opening 1 --for 1h")
    expect result.exit_code == 0 and result.stderr.contains("is open to other users")

    file_details.chmod("market", 0o1777)
    io.rename("market/private", "market/planted")
    file_details.make_symlink("planted", "market/private")
    expect run_command("sell rug --opening 1 --for 1h")
      == CommandResult { exit_code: 3, stderr: "lastbid: \"market/private\": access is denied\n" }
  })
}

test "a withdrawal reports a leader's damaged place in their group" with scenarios {
  with_tool(() => {
    for name in ["a", "v"] { _ = sell_until(name, "10:00") }
    _ = ok("bid ann a=50 v=50")
    before = saved_listing("v")
    var saved = saved_listing("a")
    expect saved.pop() == 0
    saved.push(each(4, 1))  // That's past the group's end, or at v.
    overwrite_listing("a", saved)

    result = run_command("withdraw v")
    expect result.exit_code == 3 and result.stdout == ""
    expect result.stderr.starts_with("lastbid: {damaged("a")}")
    expect saved_listing("v") == before
  })
}

// What a damaged byte may become: a small number, a stray bit, or the largest number that can be
// saved. That last is for overflows, which a release doesn't have to rule out.
fn damage_for(byte: u8) -> List<List<u8>> {
  [[4], [byte ^ 1], [0x1f, 0xff, 0xff, 0xff, 0xff, 0xff, 0xff, 0xff, 0x7f]]
}

test "no damage to any byte of a listing crashes a command" with scenarios {
  set_time_limit(120s)
  name = each("a", "v")
  command = each(
    "sell a --opening 1 --for 1h",
    "bid bo a=90 v=90",
    "bid ann a=60",
    "revise ann a v=60",
    "withdraw v",
    "mine ann",
    "show",
    "show a v",
    "close",
  )
  with_tool(() => {
    for item in ["a", "v"] { _ = sell_until(item, "10:00") }
    _ = ok("bid ann a=50 v=50")
    (a, v) = (saved_listing("a"), saved_listing("v"))
    saved = saved_listing(name)
    for at, byte in saved {
      for damage in damage_for(byte) {
        io.remove_tree(results_folder)
        overwrite_listing("a", a)
        overwrite_listing("v", v)
        overwrite_listing(name, concat([saved[..at], damage, saved[at + 1..]]))
        result = run_command(command)
        expect result.exit_code is 0 | 1 | 3
        if result.exit_code != 0 { expect result.stderr.starts_with("lastbid: ") }
      }
    }
  })
}
