// `revise`. Late revisions are in overtime.tests.
import server/scenarios { CommandResult, check_all_or_nothing, check_concurrent, run_command, wait }
import ../main { with_tool }
import ./helpers { ok, refusal, saved_listings, sell_until, set_up_ripple }

test "a buyer adds a torch ahead of their lantern, and moves on to it" with scenarios {
  with_tool(() => {
    end = "ends 2099-06-04T17:00:00.000Z\n"
    lamp = "lamp: ann leads at 10.00, {end}"
    lantern = "lantern: no bids, opens at 8.00, {end}"
    torch = "torch: no bids, opens at 5.00, {end}"
    until = "--until 2099-06-04T17:00:00Z"
    expect ok("sell lamp --opening 10 {until}") == "lamp: no bids, opens at 10.00, {end}"
    expect ok("sell lantern --opening 8 {until}") == lantern
    expect ok("sell torch --opening 5 {until}") == torch
    expect ok("bid ann lamp=20 lantern=15") == "accepted: ann leads lamp\n{lamp}{lantern}"
    expect run_command("revise ann lamp -", input: "torch=9 lantern\n")
      == CommandResult { stdout: "revised: ann leads lamp\n{lamp}  then {torch}  then {lantern}" }

    led = "torch: ann leads at 5.00, {end}"
    expect ok("bid bo lamp=25") == "accepted: bo leads lamp\nlamp: bo leads at 21.00, {end}{led}"
    expect run_command("revise ann torch lamp")
      == refusal("your group is not waiting for lamp, so it needs a maximum")
    expect ok("mine ann") == "{led}  then {lantern}total: won 0.00, leading 5.00\n"
    expect ok("revise ann torch") == "revised: ann leads torch\n{led}"
  })
}

test "a refused revision is told why, and changes nothing" with scenarios {
  with_tool(() => {
    set_up_ripple()
    _ = sell_until("gone", "09:10")
    _ = ok("bid ann d=20")
    wait(59m)
    _ = ok("bid ann a=21")
    saved = saved_listings(["a", "b", "c", "d"])
    for (arguments, reason) in [
      ("a -", "standard input is empty. To drop every item, leave out the -"),
      ("gone b e", "there's no listing called e"),
      ("gone", "too late, bidding on gone has closed"),
      ("b", "you don't lead b"),
      ("a a=30", "a is in the group twice"),
      ("a gone=30", "too late, bidding on gone has closed"),
      ("a d=30", "d is in a group of yours that leads or has won an auction"),
      ("a c", "your group is not waiting for c, so it needs a maximum"),
      ("a b=10.99", "a bid on b has to be at least 11.00"),
      ("a b=11", "you've already raised on a in its last stretch, and nobody has bid since"),
    ] {
      expect run_command("revise ann {arguments}", input: " \n") == refusal(reason)
    }

    expect saved == saved_listings(["a", "b", "c", "d"])
  })
}

test "whatever fails, a revision happens completely or not at all" with scenarios {
  set_time_limit(120s)
  with_tool(() => {
    set_up_ripple()
    check_all_or_nothing("revise ann a d=50 c=90", reads: ["mine ann", "show"])
  })
}

// Ann drops b for d and c. Half of that would strand her, or let her bid on b or d twice over.
test "a bid that races with a revision meets the whole old list or the whole new one"
    with scenarios {
  set_time_limit(120s)
  revision = "revise ann a d=50 c=90"
  other = each("bid cy a=88", "bid ann b=50", "bid ann d=60", "revise ann a b", "mine ann")
  (first, second) = each((revision, other), (other, revision))
  with_tool(() => {
    set_up_ripple()
    check_concurrent(first, second, reads: ["mine ann", "show"], busy: ["is busy"])
  })
}
