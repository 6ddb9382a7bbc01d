// What a command's output can tell about a maximum.
import random
import server/scenarios { CommandResult, read_file, run_command, wait }
import ../main { with_tool }
import ../model { Model, Request }
import ./expected { command_for, expected_receipt, sell_command }
import ./helpers { ok, refusal, result_of, set_up_ripple, to_minutes }

// A bid in a plan, with the minute when it's made and the least that each item's bid could be then.
data Planned { request: Request, minute: Int, least: List<Int> }

// Raises each maximum that the bidding never reached: the price stayed a step or more below it, or
// its buyer never came to that item. One buyer's maximums on one item keep their order, since a
// raise is compared with the maximum before it.
fn with_other_secrets(planned: Planned, end: Model, seed: u64) -> Request {
  buyer = planned.request.buyer
  pairs = planned.request.pairs.map(((item, maximum)) => {
    is_secret = maximum >= end.least_bid(item)
      or (maximum >= planned.least[item] and not end.has_come_to(buyer, item))
    var rng = random.new(seed +% u64(buyer * 100 + item))
    (item, if is_secret { maximum + 1 + rng.below(50) } else { maximum })
  })

  Request { ..planned.request, pairs }
}

// Runs a command in ./market and another in ./twin, and expects them to end in the same way.
fn expect_same_reply(command: Str, twin_command: Str) {
  (result, twin) = (run_command(command), run_command("--market twin {twin_command}"))
  expect result.exit_code == twin.exit_code and result.exit_code <= 1
  expect to_minutes(result.stdout) == to_minutes(twin.stdout)
  expect result.stderr == twin.stderr
}

test "nothing that's printed or published depends on an unreached maximum" (seed: u64)
    with scenarios {
  set_time_limit(120s)
  var rng = random.new(seed), plan = List<Planned>(), minute = 0
  deadlines = List.filled_by(5, _ => 1 + rng.below(6))
  var plain = Model.new(deadlines)
  for _ in 0..=rng.below(38) {
    if rng.below(12) == 0 { minute += 1 }
    request = plain.random_change(edit rng)
    plan.push(Planned { request, minute, least: List.filled_by(5, item => plain.least_bid(item)) })
    _ = expected_receipt(edit plain, request, minute)
  }

  with_tool(() => {
    for item, deadline in deadlines {
      expect_same_reply(sell_command(item, deadline), sell_command(item, deadline))
    }

    var now = 0
    for planned in plan {
      wait(1m * (planned.minute - now))
      now = planned.minute
      expect_same_reply(
        command_for(planned.request),
        command_for(with_other_secrets(planned, plain, seed)),
      )
      read = if rng.below(2) == 0 { "show" } else { "show i0 i1 i2 i3 i4" }
      expect_same_reply(read, read)
      expect_same_reply("mine b{planned.request.buyer}", "mine b{planned.request.buyer}")
      too_low = "bid b{rng.below(20)} i{rng.below(5)}=1"
      expect_same_reply(too_low, too_low)
    }

    wait(1h)
    expect_same_reply("close", "close")
    for item, _ in deadlines {
      expect result_of("i{item}") is some(result)
        and read_file("twin/results/i{item}.txt") is some(twin)
        and to_minutes(result) == to_minutes(twin)
    }
  })
}

test "a mistyped item's maximum isn't printed" with scenarios {
  with_tool(() => {
    set_up_ripple()
    range = "such as lamp=25.50, from 0.01 to 1000000000000\n"
    expect run_command("revise ann a -", input: "b C=77") == CommandResult {
      exit_code: 2,
      stderr: "lastbid: item 2 has to be LISTING or LISTING=MAXIMUM, {range}",
    }

    expect run_command("bid ann C=77").stderr
      == "lastbid: item 1 has to be LISTING=MAXIMUM, {range}"
  })
}

// This is the one reply that depends on an unreached maximum. The owner allows it (NOTES.md).
test "a raise under the leader's name tells whether it's above their maximum" with scenarios {
  with_tool(() => {
    set_up_ripple()
    before = ok("show a")
    expect run_command(each("bid ann a=1", "bid ann a=19.99", "bid ann a=20"))
      == refusal("you lead a already, and that's no higher than your maximum")
    expect ok("bid ann a=20.01").starts_with("accepted: ann leads a\n")
    expect ok("show a") == before
  })
}
