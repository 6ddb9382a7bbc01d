// A market's folder: several of them, links, and one that's switched under a command.
import file_details
import io
import sim
import server/scenarios { CommandResult, read_file, run_command, wait, write_file }
import ../main { with_tool }
import ./helpers { ok, results_folder, sell_until, to_minutes }
import ./interruptions { run_until_commit }

// The ways in which ./market can stop being the folder sat.
type Switch = repointed | replaced | moved_away

// Makes two markets with the same names and other prices, each with an auction that has expired.
fn set_up_markets(switch: Switch) {
  for (market, opening) in [("sat", 1), ("sun", 5)] {
    for (name, time) in [("lamp", "10:00"), ("vase", "11:00"), ("cup", "09:10")] {
      _ = ok("-m {market} sell {name} --opening {opening} --until 2027-03-01T{time}:00Z")
    }

    _ = ok("-m {market} bid ann lamp=20 vase=20")
  }

  if switch is :repointed {
    file_details.make_symlink("sat", "market")
  } else {
    io.rename("sat", "market")
  }

  wait(30m)
}

fn switch_markets(switch: Switch) {
  if switch is :repointed { io.remove("market") } else { io.rename("market", "sat") }
  if switch is not :moved_away { file_details.make_symlink("sun", "market") }
}

// How a command ended, the name of every file, and then what each market holds.
fn outcome_in_markets(result: CommandResult) -> Text {
  var text = "exit {result.exit_code}\n{result.stdout}{result.stderr}"
  for entry in io.walk(".", _ => true) {
    text.add("{entry.name}\n")
    if entry.name.ends_with(".txt") { text.add(read_file(entry.name) else panic("it's a result")) }
  }

  for market in ["sat", "sun"] {
    text.add(ok("-m {market} show") + ok("-m {market} show lamp") + ok("-m {market} mine ann"))
  }

  to_minutes(text)
}

test "a bid or a damaged listing in one market leaves another alone" with scenarios {
  with_tool(() => {
    (sat, sun) = ("2099-06-06T17:00:00", "2099-06-07T17:00:00")
    vase = "vase: no bids, opens at 2.00, ends {sun}.000Z\n"
    lamp = "lamp: zed leads at 50.00, ends {sun}.000Z\n"
    expect ok("-m sat sell lamp --opening 1 --until {sat}Z")
      == "lamp: no bids, opens at 1.00, ends {sat}.000Z\n"
    expect ok("-m sat sell vase --opening 2 --until {sun}Z") == vase
    expect ok("-m sun sell lamp --opening 50 --until {sun}Z")
      == "lamp: no bids, opens at 50.00, ends {sun}.000Z\n"
    expect ok("-m sun bid zed lamp=90") == "accepted: zed leads lamp\n{lamp}"
    expect ok("-m sat bid ann lamp=5 vase=5")
      == "accepted: ann leads lamp\nlamp: ann leads at 1.00, ends {sat}.000Z\n{vase}"
    expect ok("-m sun show") == lamp

    write_file("sat/private/listings/lamp", "junk\n")
    result = run_command("-m sat withdraw vase")
    expect result.exit_code == 3 and result.stdout == "" and result.stderr.contains("damaged")
    expect run_command("-m sat show vase").stdout
      == vase + "  opening 2.00, step 1.00, extension 120s\n"
  })
}

test "a bid stays in its market when the link to that is repointed" with scenarios {
  with_tool(() => {
    _ = ok("-m sat sell lamp --opening 1 --for 1h")
    _ = ok("-m sun sell lamp --opening 50 --for 1h")
    _ = ok("-m sun bid zed lamp=90")
    sunday = ok("-m sun show lamp")
    file_details.make_symlink("sat", "market")
    process = run_until_commit("bid ann lamp=5", "lamp", folder: "sat")
    io.remove("market", durable: false)
    file_details.make_symlink("sun", "market")
    expect process.wait_for_exit(1m) == 0
    expect ok("-m sun show lamp") == sunday
    expect ok("-m sat show").starts_with("lamp: ann leads at 1.00")
  })
}

test "a command acts as if its market was switched before it or after it" with scenarios {
  set_time_limit(120s)
  switch = each(Switch.all)
  command = each(
    "sell rug --opening 1 --for 1h",
    "bid bo lamp=30",
    "revise ann lamp",
    "withdraw vase",
    "mine ann",
    "show",
    "show lamp",
    "close",
  )
  var allowed = List<Text>()
  for is_switched_first in [true, false] {
    with_tool(() => {
      set_up_markets(switch)
      if is_switched_first { switch_markets(switch) }
      result = run_command(command)
      if not is_switched_first { switch_markets(switch) }
      allowed.push(outcome_in_markets(result))
    })
  }

  // A sale makes the folder and then opens it. If it has gone by then, the sale changes nothing.
  if switch is :moved_away and command.starts_with("sell") {
    with_tool(() => {
      set_up_markets(switch)
      switch_markets(switch)
      stderr = "lastbid: \"market\": no such file or folder\n"
      allowed.push(outcome_in_markets(CommandResult { exit_code: 3, stderr }))
    })
  }

  var operation = 1, has_ended = false
  while not has_ended {
    with_tool(() => {
      set_up_markets(switch)
      (result, switched) = sim.pause_at_file_operation(
        operation,
        10s,
        () => run_command(command),
        _ => switch_markets(switch),
      )
      has_ended = switched is none
      if not has_ended { expect allowed.has(outcome_in_markets(result)) }
    })

    operation += 1
  }
}

test "a market's folders can be links that stay inside it" with scenarios {
  with_tool(() => {
    _ = sell_until("lamp", "09:10")
    io.make_folders(results_folder)
    (link, target, moved): (Path, Path, Path) = each(
      ("market/results", "moved", "market/moved"),
      ("market/results", "../market/moved", "market/moved"),
      ("market/private", "moved", "market/moved"),
      ("market/private/locks", "../moved", "market/moved"),
    )
    io.rename(link, moved)
    file_details.make_symlink(target, link)
    _ = sell_until("vase", "10:00")
    _ = ok("bid ann lamp=20")
    wait(30m)
    expect ok("show").starts_with("vase: no bids")
    expect io.read_text("market/results/lamp.txt") == ok("show lamp")
  })
}

test "a sale warns of a private folder that's open to others, and refuses a planted one"
    with scenarios {
  with_tool(() => {
    _ = sell_until("lamp", "10:00")
    file_details.chmod("market/private", 0o755)
    result = run_command("sell vase --opening 1 --for 1h")
    expect result.exit_code == 0 and result.stderr.contains("is open to other users")

    file_details.chmod("market", 0o1777)
    io.rename("market/private", "market/planted")
    file_details.make_symlink("planted", "market/private")
    expect run_command("sell rug --opening 1 --for 1h")
      == CommandResult { exit_code: 3, stderr: "lastbid: \"market/private\": access is denied\n" }
  })
}
