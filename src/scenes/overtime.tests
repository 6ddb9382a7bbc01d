// Late bids, raises and revisions, and the deadlines that they move.
import tasks
import server/scenarios { power_loss, run_command, start_command, wait }
import ../main { with_tool }
import ./helpers { ok, refusal, result_of, saved_listing, sell_until, set_up_overtime, to_minutes }
import ./interruptions { pause_at_each_operation }

test "a late bid holds off the closing until its extension is over" with scenarios {
  with_tool(() => {
    _ = ok("sell lamp --opening 10 --for 1m --extension 5m")
    wait(59s)
    _ = ok("bid ann lamp=20")
    wait(299s)
    _ = ok("close")
    expect result_of("lamp") is none
    wait(1s)
    _ = ok("close")
    expect result_of("lamp") is some(text) and text.contains("sold to ann")
  })
}

test "a later item stays open while the listing before it is in overtime" with scenarios {
  with_tool(() => {
    for name in ["lamp", "lantern"] { _ = sell_until(name, "10:00") }
    _ = ok("bid ann lamp=20 lantern=15")
    wait(59m + 30s)
    expect to_minutes(ok("bid bo lamp=12"))
      == "accepted, but bo has been outbid\nlamp: ann leads at 13.00, ends 2027-03-01T10:01\n"
    (_, end) = ok("show lamp").lines()[0].cut_last(' ')
    expect ok("show").ends_with("lantern: no bids, opens at 10.00, ends {end else ""}\n")

    wait(90s)
    expect to_minutes(ok("bid bo lamp=25")) == """
      accepted: bo leads lamp
      lamp: bo leads at 21.00, ends 2027-03-01T10:03
      lantern: ann leads at 10.00, ends 2027-03-01T10:03

      """
  })
}

test "before a listing's last stretch, raises are unlimited and no later item is extended"
    with scenarios {
  with_tool(() => {
    lamp = "lamp: ann leads at 10.00, ends 2099-06-04T17:00:00.000Z\n"
    lantern = "lantern: no bids, opens at 8.00, ends 2099-06-01T17:00:00.000Z\n"
    expect ok("sell lamp --opening 10 --until 2099-06-04T17:00:00Z")
      == "lamp: no bids, opens at 10.00, ends 2099-06-04T17:00:00.000Z\n"
    expect ok("sell lantern --opening 8 --until 2099-06-01T17:00:00Z --extension 876000h")
      == lantern
    expect ok("bid ann lamp=20 lantern=15") == "accepted: ann leads lamp\n" + lamp + lantern
    expect ok("bid ann lamp=20.01") == "accepted: ann leads lamp\n" + lamp
    expect ok("bid ann lamp=20.02") == "accepted: ann leads lamp\n" + lamp

    tied = "lamp: ann leads at 20.02, ends 2099-06-04T17:00:00.000Z\n"
    expect ok("bid bo lamp=20.02") == "accepted, but bo has been outbid\n" + tied
    expect run_command("sell vase --opening 5 --until 2020-01-01T00:00:00Z")
      == refusal("the deadline has to be in the future")
    expect ok("show") == tied + lantern
  })
}

test "a leader who raises by a cent every minute doesn't keep the auction open" with scenarios {
  with_tool(() => {
    _ = sell_until("lamp", "10:00")
    for cents in 0..5 { _ = ok("bid ann lamp=20.0{cents}") }
    wait(59m)
    expect to_minutes(ok("bid ann lamp=20.05")).ends_with(" ends 2027-03-01T10:01\n")
    saved = saved_listing("lamp")
    wait(1m)
    expect run_command("bid ann lamp={each("20.06", "20.05", "1")}")
      == refusal("you've already raised on lamp in its last stretch, and nobody has bid since")
    expect saved_listing("lamp") == saved
    wait(1m)
    expect ok("show lamp").starts_with("lamp: sold to ann for 10.00")
  })
}

test "a late revision uses the same one raise as a bid does" with scenarios {
  with_tool(() => {
    _ = sell_until("torch", "10:00")
    set_up_overtime()
    expect to_minutes(ok("revise ann lamp torch=12")) == """
      revised: ann leads lamp
      lamp: ann leads at 10.00, ends 2027-03-01T10:01
        then torch: no bids, opens at 10.00, ends 2027-03-01T10:01

      """
    wait(1m)
    expect ok("show lantern").starts_with("lantern: closed unsold")
    _ = ok("revise ann lamp torch")
    expect run_command(each("bid ann lamp=30", "revise ann lamp torch=13")).stderr
      .contains("already raised")
    wait(2m)
    expect ok("mine ann").ends_with("total: won 10.00, leading 0.00\n")
  })
}

test "of two late raises at once, only one is accepted" with scenarios {
  with_tool(() => {
    set_up_overtime()
    raises = ["bid ann lamp=30", "bid ann lamp=40"]
    results = simulate(only: [], () => tasks.map(raises, raise => run_command(raise)))
    expect results.count(result => result.exit_code == 0) == 1
    expect results.count(result => result.stderr.contains("already raised")) == 1
  })
}

test "of a late raise and late revisions at once, only one is accepted" with scenarios {
  with_tool(() => {
    set_up_overtime()
    raises = ["bid ann lamp=30", "revise ann lamp lantern=16", "revise ann lamp lantern=14"]
    results = simulate(only: [], () => tasks.map(raises, raise => run_command(raise)))
    expect results.count(result => result.exit_code == 0) == 1
    expect results.count(result => result.stderr.contains("already raised")) == 2
  })
}

test "a late bid that's killed or races with closing moves both deadlines or neither"
    with scenarios {
  set_time_limit(120s)
  is_killed = each(false, true)
  with_tool(() => {
    set_up_overtime()
    process = start_command("bid bo lamp=12")
    (exit_code, _) = pause_at_each_operation(
      20s,
      () => process.wait_for_exit(1m),
      () => {
        if is_killed { process.signal(:kill) }
        wait(11s)
        run_command("close")
      },
    )
    power_loss()

    ends = ok("show lamp lantern")
      .lines()
      .filter(line => line.starts_with("la"))
      .map(line => line.cut_last(' ').1 else "")
    expect ends.size == 2 and ends[0] == ends[1]
    if exit_code == 0 { expect ends[0].starts_with("2027-03-01T10:01:5") }
    if exit_code == 1 { expect ends[0] == "2027-03-01T10:00:00.000Z" }
  })
}
