// `withdraw`, and the buyers who are waiting for its listing.
import server/scenarios {
  CommandResult, check_all_or_nothing, check_concurrent, move_clock, power_loss, remove_file,
  run_command, wait,
}
import ../main { with_tool }
import ./helpers {
  kept_open, ok, refusal, result_of, saved_listings, sell_until, set_up_overtime, set_up_ripple,
  set_up_waiting, to_minutes,
}
import ./interruptions { kill_at_each_operation, move_clock_at_each_operation }

test "a seller withdraws a vase that has no bids, but not a lamp that has one" with scenarios {
  with_tool(() => {
    until = "--until 2099-06-04T17:00:00Z"
    end = "ends 2099-06-04T17:00:00.000Z\n"
    lamp = "lamp: ann leads at 10.00, {end}"
    expect ok("sell lamp --opening 10 {until}") == "lamp: no bids, opens at 10.00, {end}"
    expect ok("sell vase --opening 1 {until} --title 'Blue vase'")
      == "vase: no bids, opens at 1.00, {end}"
    expect ok("bid ann lamp=20") == "accepted: ann leads lamp\n{lamp}"
    expect ok("withdraw vase") == "vase: withdrawn\n"

    details = "vase: withdrawn\n  title: Blue vase\n  opening 1.00, step 1.00, extension 120s\n"
    expect result_of("vase") == details
    expect run_command("withdraw lamp") == refusal("lamp has bids, so it can't be withdrawn")
    expect run_command("bid bo vase=5") == refusal("too late, bidding on vase has closed")
    expect ok("show vase") == details
    expect ok("show") == lamp
  })
}

test "a withdrawn listing stays so, wherever the clock is set" with scenarios {
  with_tool(() => {
    for name in ["lamp", "vase"] { _ = sell_until(name, "10:00") }
    _ = ok("bid ann lamp=20")
    _ = ok("withdraw vase")
    result = ok("show vase")
    move_clock(each(-1h, 0s, 2h))
    remove_file("market/results/vase.txt")
    expect run_command("sell vase --opening 1 --for 1h")
      == refusal("there's already a listing called vase")
    for command in ["withdraw vase", "bid bo vase=20"] {
      expect run_command(command) == refusal("too late, bidding on vase has closed")
    }

    expect result_of("vase") == result
  })
}

test "a refused withdrawal is told why, and changes nothing" with scenarios {
  with_tool(() => {
    set_up_ripple()
    for name in ["sold", "unsold"] { _ = sell_until(name, "09:10") }
    _ = ok("bid cy sold=20")
    wait(30m)
    saved = saved_listings(["a", "b", "c", "d"])
    (name, reason) = each(
      ("e", "there's no listing called e"),
      ("sold", "too late, bidding on sold has closed"),
      ("unsold", "too late, bidding on unsold has closed"),
      ("b", "b has bids, so it can't be withdrawn"),
      ("c", kept_open("c")),
    )
    expect run_command("withdraw {name}") == refusal(reason)
    expect ok("show unsold").starts_with("unsold: closed unsold at ")
    expect saved == saved_listings(["a", "b", "c", "d"])
  })
}

test "a buyer who was waiting for a withdrawn item moves past it" with scenarios {
  with_tool(() => {
    set_up_waiting()
    expect ok("withdraw rug") == "rug: withdrawn\n"
    expect to_minutes(ok("mine ann")) == """
      lamp: ann leads at 10.00, ends 2027-03-01T10:00
        then vase: no bids, opens at 10.00, ends 2027-03-01T10:00
      total: won 0.00, leading 10.00

      """
    expect run_command("revise ann lamp {each("rug", "rug=30")}")
      == refusal("too late, bidding on rug has closed")
    move_clock(each(0s, -1h))
    expect to_minutes(ok("bid bo lamp=25")) == """
      accepted: bo leads lamp
      lamp: bo leads at 21.00, ends 2027-03-01T10:00
      vase: ann leads at 10.00, ends 2027-03-01T10:00

      """
  })
}

test "a like waiting item can be withdrawn once its buyer has dropped it or moved on"
    with scenarios {
  with_tool(() => {
    set_up_waiting()
    expect run_command("withdraw vase") == refusal(kept_open("vase"))
    _ = ok(each("revise ann lamp rug", "bid bo lamp=25"))
    expect ok("withdraw vase") == "vase: withdrawn\n"
  })
}

// Ann has stopped waiting only because lamp has expired, so lamp mustn't open again.
test "a win that lets a waiting item be withdrawn stands, whenever the clock is set back"
    with scenarios {
  set_time_limit(120s)
  with_tool(() => {
    _ = sell_until("torch", "10:00")
    set_up_overtime()
    _ = ok("bid bo torch=20 lantern=15")
    _ = ok("revise bo torch")
    wait(20s)
    (result, has_moved) = move_clock_at_each_operation("withdraw lantern", -30m)
    if not has_moved { expect result.exit_code == 0 }
    if result.exit_code == 0 {
      expect ok("show lamp").starts_with("lamp: sold to ann")
    } else {
      expect result == refusal(kept_open("lantern"))
    }
  })
}

test "whatever fails, a withdrawal happens completely or not at all" with scenarios {
  set_time_limit(120s)
  with_tool(() => {
    set_up_waiting()
    check_all_or_nothing("withdraw rug", reads: ["show", "show rug"])
  })
}

// Each rival bids on the item, starts or stops waiting for it, or withdraws it too.
test "a withdrawal and another command at once act as if one ran after the other" with scenarios {
  set_time_limit(120s)
  (name, other) = each(
    ("torch", "bid cy torch=20"),
    ("torch", "bid cy lamp=25 torch=20"),
    ("torch", "revise ann lamp torch=20"),
    ("rug", "bid cy lamp=25"),
    ("vase", "bid cy lamp=25"),
    ("rug", "withdraw rug"),
    ("rug", "mine ann"),
  )
  (first, second) = each(("withdraw {name}", other), (other, "withdraw {name}"))
  with_tool(() => {
    _ = sell_until("torch", "10:00")
    set_up_waiting()
    check_concurrent(first, second, reads: ["mine ann", "show"], busy: ["is busy"])
  })
}

// Bo's bid moves Ann from z to a, which is like vase. It doesn't change vase, whose lock alone
// wouldn't finish it. If he names a too, z's file is written first, and for a moment neither file
// has her group.
test "a withdrawal sees who's waiting after a ripple whose command was killed" with scenarios {
  set_time_limit(120s)
  with_tool(() => {
    for name in ["a", "vase"] { _ = sell_until(name, "10:00") }
    _ = sell_until("z", "11:00")
    _ = ok("bid ann z=20 a=20 vase=20")
    _ = ok("bid cy a=15")
    _ = kill_at_each_operation(each("bid bo z=25", "bid bo a=11 z=25"))
    result = run_command("withdraw vase")
    power_loss()
    expect result
      == if ok("show a").starts_with("a: ann leads") {
        refusal(kept_open("vase"))
      } else {
        CommandResult { stdout: "vase: withdrawn\n" }
      }
  })
}
