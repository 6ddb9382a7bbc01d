// `sell`, and what it refuses.
import io
import server/scenarios { check_concurrent, read_file_bytes, run_command, wait }
import ../main { with_tool }
import ./helpers { has_lock_file, listing_path, ok, refusal, sell_until }
import ./interruptions { kill_after_commit, move_clock_at_each_operation, run_while_held }

fn market_files() -> List<Text> { io.walk("market", _ => true).map(entry => entry.name) }

test "a listing is saved, shown, and closed once its time is up" with scenarios {
  with_tool(() => {
    status = "lamp: no bids, opens at 7.50, ends 2027-03-01T10:00:00.000Z\n"
    expect ok(
      "sell lamp --opening 7.5 --step 0.25 --title 'Brass lamp' --until 2027-03-01T10:00:00Z"
    ) == status
    expect ok("show") == status
    terms = "  title: Brass lamp\n  opening 7.50, step 0.25, extension 120s\n"
    expect ok("show lamp") == status + terms
    wait(1h)
    expect ok("show lamp") == "lamp: closed unsold at 2027-03-01T10:00:00.000Z\n" + terms
    expect ok("show") == ""
  })
}

test "a taken name, a past deadline and an unknown listing are refused" with scenarios {
  with_tool(() => {
    _ = sell_until("lamp", "10:00")
    expect run_command("sell lamp --opening 1 --for 1h")
      == refusal("there's already a listing called lamp")
    expect run_command("sell vase --opening 1 --until 2020-01-01T00:00:00Z")
      == refusal("the deadline has to be in the future")
    expect run_command("show lamp vase") == refusal("there's no listing called vase")
  })
}

test "a sale that's refused for its deadline leaves no file behind" with scenarios {
  with_tool(() => {
    _ = sell_until("lamp", "10:00")
    expect run_command("sell vase --opening 5 --until 2020-01-01T00:00:00Z")
      == refusal("the deadline has to be in the future")
    expect not has_lock_file("vase")
  })
}

// The clock jumps at each file operation, so a deadline may pass after it has first been checked.
test "no refused sale leaves a file, whenever the clock moves" with scenarios {
  set_time_limit(120s)
  (name, term, jump, reason) = each(
    ("vase", "--until 2020-01-01T00:00:00Z", 1h, "the deadline has to be in the future"),
    ("vase", "--until 2027-03-01T09:30:00Z", 1h, "the deadline has to be in the future"),
    ("vase", "--for 1m", -1h, "none"),
    ("lamp", "--until 2020-01-01T00:00:00Z", 1h, "there's already a listing called lamp"),
  )
  with_tool(() => {
    _ = sell_until("lamp", "12:00")
    files = market_files()
    (sale, _) = move_clock_at_each_operation("sell {name} --opening 5 {term}", jump)
    if sale.exit_code == 0 {
      expect not term.contains("2020") and ok("show {name}").starts_with("{name}: ")
    } else {
      expect sale == refusal(reason) and market_files() == files
    }
  })
}

test "a sale that waits for a lock until after its deadline is refused" with scenarios {
  with_tool(() => {
    _ = sell_until("lamp", "10:00")
    sale = run_while_held("sell vase --opening 5 --until 2027-03-01T09:00:10Z", [("vase", 20s)])
    expect sale.result == refusal("the deadline has to be in the future")
  })
}

test "two sellers can't both take a name" with scenarios {
  until = "--until 2027-03-02T00:00:00Z"
  with_tool(() => {
    check_concurrent(
      "sell a --opening 1 {until}",
      "sell a --opening 2 {until}",
      reads: ["show"],
      busy: ["is busy"],
    )
  })
}

test "a listing whose seller is killed after the commit is known to the next command"
    with scenarios {
  with_tool(() => {
    kill_after_commit("sell a --opening 10 --for 1h", "a")
    expect read_file_bytes(listing_path("a")) is none
    _ = ok(each("bid ann a=20", "show a"))
  })
}
