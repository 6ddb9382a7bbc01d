// The command line. These tests, and those in scenes/, run the real main on a simulated machine.
// scenes/ has a file for each subject, and three of helpers: helpers, interruptions and expected.
import server/scenarios { CommandResult, run_command }
import ./scenes/helpers { has_lock_file, ok, refusal, sell_until, set_up_ripple }

pub fn with_tool(scene: fn()) { scenarios.run(main, autostart: false, scene) }

test "a wrong command line exits with 2" with scenarios {
  arguments = each(
    "sell ../lamp --opening 1 --for 1h",
    "sell lamp --opening 0 --for 1h",
    "sell lamp --opening 1.001 --for 1h",
    "sell lamp --opening 1000000000000.01 --for 1h",
    "sell lamp --opening 1 --step 0 --for 1h",
    "sell lamp --opening 1",
    "bid ann",
    "bid Ann lamp=5",
    "bid ann lamp",
    "withdraw",
    "withdraw Rug",
    "withdraw rug rug",
    "mine",
    "mine Ann",
    "revise ann",
    "revise ann rug=5",
    "revise ann rug lamp=",
    "revise ann rug lamp -",
    "sell lamp --opening 1 --for 1h --until 2028-01-01T00:00:00Z",
    "sell lamp --opening 1 --for 1h --extension 0s",
    "sell lamp --opening 1 --for 1h --title 'a\nb'",
  )
  with_tool(() => {
    _ = sell_until("rug", "10:00")
    expect run_command(arguments).exit_code == 2
  })
}

test "the market is named by an option or a variable, and only sell makes one" with scenarios {
  with_tool(() => {
    status = ok("--market fair sell lamp --opening 1 --for 1h")
    expect ok("MARKET=fair show") == status
    expect run_command("show") == CommandResult {
      exit_code: 3,
      stderr: "lastbid: there's no market in market. The first `sell` makes one\n",
    }
  })
}

test "a mistyped name leaves no file behind" with scenarios {
  with_tool(() => {
    _ = sell_until("lamp", "10:00")
    expect run_command(
      each(
        "bid ann lamp=20 lmap=20",
        "show lmap",
        "revise ann lamp lmap=20",
        "revise ann lmap",
        "withdraw lmap",
      )
    ) == refusal("there's no listing called lmap")
    expect not has_lock_file("lmap")
  })
}

test "maximums can come from standard input" with scenarios {
  with_tool(() => {
    set_up_ripple()
    expect run_command("bid cy -", input: "a=15\n d=15\n").stdout
      .starts_with("accepted: cy leads d\n")
    expect run_command("bid di -") == refusal("a bid needs at least one listing")
    expect run_command("bid di -", input: "a=50 d").exit_code == 2
  })
}
