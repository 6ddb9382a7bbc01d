// `mine`, and that it's one picture.
import server/scenarios { move_clock, run_command, wait }
import ../main { with_tool }
import ./helpers { lock_listing, ok, sell_until, set_up_overtime, set_up_ripple, to_minutes }
import ./interruptions { kill_after_commit, pause_at_each_operation }

// Pauses `mine ann` at each file operation while the commands run. What it prints has to have been
// true before or after one of them.
fn expect_one_picture(set_up: fn(), commands: [Str]) {
  var pictures = List<Text>()
  with_tool(() => {
    set_up()
    pictures.push(ok("mine ann"))
    for command in commands {
      _ = ok(command)
      pictures.push(ok("mine ann"))
    }
  })

  with_tool(() => {
    set_up()
    (picture, _) = pause_at_each_operation(
      10s,
      () => ok("mine ann"),
      () => for command in commands { _ = ok(command) },
    )
    expect pictures.has(picture)
  })
}

test "mine lists what a buyer leads, is waiting for and has won" with scenarios {
  with_tool(() => {
    for name in ["a", "b", "c", "d", "e", "f"] { _ = sell_until(name, "11:00") }
    for name in ["brief", "cup", "mug"] { _ = sell_until(name, "09:30") }
    for bid in ["ann a=20 d=20 f=20 brief=20 b=20", "ann cup=20 e=20", "ann c=20", "bo a=30"] {
      _ = ok("bid {bid}")
    }

    for bid in ["bo b=25", "cy b=30", "bo cup=11.05", "bo mug=20"] { _ = ok("bid {bid}") }
    wait(1h)
    expect ok("mine ann") == """
      c: ann leads at 10.00, ends 2027-03-01T11:00:00.000Z
      cup: sold to ann for 12.05 at 2027-03-01T09:30:00.000Z
      d: ann leads at 10.00, ends 2027-03-01T11:00:00.000Z
        then f: no bids, opens at 10.00, ends 2027-03-01T11:00:00.000Z
        then b: cy leads at 26.00, ends 2027-03-01T11:00:00.000Z
      total: won 12.05, leading 20.00

      """
    expect ok("mine nobody") == "total: won 0.00, leading 0.00\n"
  })
}

test "what mine has called sold stays sold when the clock is set back" with scenarios {
  with_tool(() => {
    set_up_ripple()
    wait(1h)
    won = "a: sold to ann for 10.00 at 2027-03-01T10:00:00.000Z\ntotal: won 10.00, leading 0.00\n"
    expect ok("mine ann") == won
    move_clock(-30m)
    expect ok("mine ann") == won
  })
}

test "mine doesn't wait for a listing that's settled, or that isn't the buyer's" with scenarios {
  with_tool(() => {
    set_up_ripple()
    _ = sell_until("cup", "09:10")
    _ = ok("bid ann cup=20")
    wait(30m)
    expected = ok("mine ann")
    _lock = lock_listing(each("cup", "c", "d"))
    expect ok("mine ann") == expected and expected.contains("cup: sold to ann")
  })
}

// Ann always leads something, but a single look could miss her at a, at n and at z.
test "mine is one picture, though the buyer moves to listings that it has passed or never saw"
    with scenarios {
  set_time_limit(120s)
  expect_one_picture(
    () => {
      for name in ["a", "m", "z"] { _ = sell_until(name, "10:00") }
      _ = ok("bid ann z=20")
    },
    [
      "sell n --opening 10 --until 2027-03-01T10:00:00Z",
      "bid ann n=20 a=20",
      "bid bo z=30",
      "bid bo n=30",
    ],
  )
}

// Ann leads just one listing throughout, and leaves no offer on those that she moves off.
test "mine is one picture, though the group is revised as it looks" with scenarios {
  set_time_limit(120s)
  expect_one_picture(
    () => {
      for name in ["a", "m", "z"] { _ = sell_until(name, "10:00") }
      _ = ok("bid ann z=20")
    },
    [
      "sell n --opening 10 --until 2027-03-01T10:00:00Z",
      "revise ann z a=20",
      "bid bo z=30",
      "revise ann a n=20 m=20",
    ],
  )
}

test "mine sees a bid whose command was killed after the commit" with scenarios {
  with_tool(() => {
    set_up_ripple()
    kill_after_commit("bid cy a=88", "a")
    (buyer, line) = each(("cy", "a: cy leads at 21.00"), ("bo", "c: bo leads at 10.00"))
    expect ok("mine {buyer}").starts_with(line)
  })
}

test "mine never calls an auction sold that a bid in flight then extends" with scenarios {
  set_time_limit(120s)
  with_tool(() => {
    set_up_overtime()
    (bid, picture) = pause_at_each_operation(
      20s,
      () => run_command("bid bo lamp=25"),
      () => {
        wait(11s)
        ok("mine ann")
      },
    )
    expect to_minutes(picture else ok("mine ann"))
      == if bid.exit_code == 0 {
        "lantern: ann leads at 10.00, ends 2027-03-01T10:01\ntotal: won 0.00, leading 10.00\n"
      } else {
        "lamp: sold to ann for 10.00 at 2027-03-01T10:00\ntotal: won 10.00, leading 0.00\n"
      }
  })
}
