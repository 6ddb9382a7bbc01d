// `bid`: ripples, refusals, and bids that are late, race or are killed.
import server/scenarios {
  CommandResult, check_all_or_nothing, check_concurrent, move_clock, power_loss, run_command, wait,
}
import ../main { with_tool }
import ./helpers {
  busy, kept_open, lock_listing, ok, refusal, result_of, saved_listing, sell_until, set_up_ripple,
}
import ./interruptions {
  kill_after_commit, kill_at_each_operation, move_clock_at_each_operation, pause_at_each_operation,
  run_while_held,
}

table Racer           | arguments: Str {
  ripples_through_all | "bid cy a=88"
  joins_the_ripple    | "bid di c=50 a=90"
  redirects_a_leader  | "bid ed b=35 d=35"
  raises              | "bid ann a=88"
  reads               | "show"
  asks_for_a_buyer    | "mine bo"
}

test "a bid ripples through listings that it didn't name" with scenarios {
  with_tool(() => {
    set_up_ripple()
    expect ok("bid cy a=88") == """
      accepted: cy leads a
      a: cy leads at 21.00, ends 2027-03-01T10:00:00.000Z
      b: ann leads at 31.00, ends 2027-03-01T10:00:00.000Z
      c: bo leads at 10.00, ends 2027-03-01T10:00:00.000Z

      """
    expect ok("bid di b=40") == """
      accepted, but di has been outbid
      b: ann leads at 40.00, ends 2027-03-01T10:00:00.000Z

      """
    shown = ok("show a b c")
    expect shown.contains(" bo 30.00\n") and shown.contains(" di 40.00\n")
    expect not shown.contains("77.00") and not shown.contains("88.00")
  })
}

test "a group from standard input holds its like item, and moves on when a short step outbids it"
    with scenarios {
  with_tool(() => {
    until = "--until 2099-06-04T17:00:00Z"
    end = "ends 2099-06-04T17:00:00.000Z\n"
    vase = "vase: no bids, opens at 2.00, {end}"
    expect ok("sell lamp --opening 10 --step 0.50 {until}")
      == "lamp: no bids, opens at 10.00, {end}"
    expect ok("sell vase --opening 2 {until}") == vase
    receipt = "accepted: ann leads lamp\nlamp: ann leads at 10.00, {end}{vase}"
    expect run_command("bid ann -", input: "lamp=20\nvase=15\n")
      == CommandResult { stdout: receipt }
    expect run_command("withdraw vase") == refusal(kept_open("vase"))
    expect run_command("bid bo lamp=10.49") == refusal("a bid on lamp has to be at least 10.50")
    expect ok("bid bo lamp=20.25")
      == "accepted: bo leads lamp\nlamp: bo leads at 20.25, {end}vase: ann leads at 2.00, {end}"
    expect run_command("bid ann lamp=30")
      == refusal("lamp is in a group of yours that leads or has won an auction")

    result = run_command("revise ann vase lamp=30.001")
    expect result.exit_code == 2 and result.stdout == ""
    expect result.stderr.contains("item 1 has to be LISTING or LISTING=MAXIMUM")
  })
}

test "a refused bid is told why" with scenarios {
  with_tool(() => {
    set_up_ripple()
    expect run_command("bid cy a=10.99") == refusal("a bid on a has to be at least 11.00")
    expect run_command("bid cy a=50 e=50") == refusal("there's no listing called e")
    expect run_command("bid cy a=50 a=60") == refusal("a is in the group twice")
    expect run_command("bid ann b=50")
      == refusal("b is in a group of yours that leads or has won an auction")
    expect run_command("bid ann a=20")
      == refusal("you lead a already, and that's no higher than your maximum")
  })
}

test "a bid that was too late is still too late when the clock is set back" with scenarios {
  with_tool(() => {
    set_up_ripple()
    wait(1h)
    expect run_command("bid cy a=50") == refusal("too late, bidding on a has closed")
    move_clock(-30m)
    expect run_command("bid cy a=50") == refusal("too late, bidding on a has closed")
  })
}

// The clock is set back at each file operation, so also before the command gets to its closing.
test "a refusal as too late stands, whenever the clock is set back" with scenarios {
  set_time_limit(120s)
  with_tool(() => {
    _ = sell_until("a", "10:00")
    wait(1h)
    (bid, _) = move_clock_at_each_operation("bid cy a=50", -30m)
    if bid.exit_code == 0 {
      expect ok("show").starts_with("a: cy leads at 10.00")
    } else {
      expect bid == refusal("too late, bidding on a has closed")
      expect run_command("bid di a=60") == bid
    }
  })
}

test "a bid that waits for a lock until after the deadline is too late" with scenarios {
  with_tool(() => {
    _ = ok("sell a --opening 10 --for 10s")
    expect run_while_held("bid cy a=50", [("a", 20s)]).result
      == refusal("too late, bidding on a has closed")
  })
}

// The bid starts in time, and is held up at each of its file operations until the deadline is past.
test "a bid that races with closing counts and extends the deadline, or is refused" with scenarios {
  set_time_limit(120s)
  with_tool(() => {
    _ = sell_until("a", "09:01")
    _ = ok("bid ann a=20")  // This extends the deadline to two minutes from now.
    wait(115s)
    (bid, closing) = pause_at_each_operation(
      10s,
      () => run_command("bid bo a=50"),
      () => {
        wait(6s)
        run_command("close")
      },
    )
    if closing is some(result) { expect result == CommandResult {} }

    if bid.exit_code == 0 {
      expect result_of("a") is none
      expect ok("show").starts_with("a: bo leads at 21.00, ends 2027-03-01T09:03:5")
    } else {
      expect bid == refusal("too late, bidding on a has closed")
      expect result_of("a") is some(text) and text.starts_with("a: sold to ann for 10.00")
    }
  })
}

test "two commands at once act as if one ran after the other" (first: Racer, second: Racer)
    with scenarios {
  set_time_limit(120s)
  with_tool(() => {
    set_up_ripple()
    check_concurrent(first.arguments, second.arguments, reads: ["show"], busy: ["is busy"])
  })
}

// Ed's bid sends Cy's ripple on to d, which wasn't in reach when Cy's command first looked.
test "a ripple that's redirected before it has its locks waits for the new ones" with scenarios {
  set_time_limit(120s)
  with_tool(() => {
    set_up_ripple()
    (held, other) = pause_at_each_operation(
      1s,
      () => run_command("bid cy a=88"),
      () => {
        _ = ok("bid ed b=35 d=35")
        _lock = lock_listing("d")
        saved = saved_listing("d")
        wait(2s)  // The pause ends meanwhile.
        expect saved_listing("d") == saved
      },
    )
    expect held.exit_code == 0
    if other is not none { expect ok("show d").starts_with("d: ed leads at 10.00") }
  })
}

test "whatever fails, a ripple happens completely or not at all" with scenarios {
  set_time_limit(120s)
  with_tool(() => {
    set_up_ripple()
    check_all_or_nothing("bid cy a=88", reads: ["show"])
  })
}

// Di's bid names only the last listing of the ripple, so it has to find the rest for itself.
test "a ripple whose command is killed is finished by the next bid that meets it" with scenarios {
  set_time_limit(120s)
  with_tool(() => {
    set_up_ripple()
    was_killed = kill_at_each_operation("bid cy a=88")
    _ = ok("bid di c=50")
    power_loss()

    standings = ok("show a b c")
      .lines()
      .filter(line => line.contains("leads"))
      .map(line => line.cut(',').0)
      .join("; ")
    expect standings == "a: cy leads at 21.00; b: ann leads at 31.00; c: bo leads at 51.00"
      or (was_killed
        and standings == "a: ann leads at 10.00; b: bo leads at 10.00; c: di leads at 10.00")
  })
}

// Without c's lock, the repair could write the old ripple over a newer bid on c.
test "a killed ripple is only finished by a command that has all of its locks" with scenarios {
  with_tool(() => {
    set_up_ripple()
    kill_after_commit("bid cy a=88", "a")
    saved = saved_listing("c")
    {
      _lock = lock_listing("c")
      expect run_command("show a").stderr == "lastbid: {busy("c")}"
      expect saved_listing("c") == saved
    }

    expect ok("show a").starts_with("a: cy leads at 21.00")
    expect saved_listing("c") != saved
  })
}
