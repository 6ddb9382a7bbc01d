// Listings that older programs saved. Each is named for the change that it was saved before.
import codec
import server/scenarios { run_command, wait }
import ../main { with_tool }
import ./helpers { kept_open, ok, overwrite_listing, refusal, sell_until, to_minutes }

fn list_from_hex(name: Str, saved: Str) {
  _ = sell_until(name, "10:00")
  overwrite_listing(name, codec.from_hex(saved) else panic("that's hex"))
}

// This is the layout in saved/0001, which has no record of late raises. It ends at 10:00, and Ann
// has raised to 21.
const lamp_before_late_raises =
  "87894b795232abd6acaecb56d267ee1e00a89b14a26806026243616e6e8273adf2d61934080100a103cc39ad"
    + "428fc219e8031e9d64de1da1640643616e6e846c2d232f45b84bdd4019e8031b000e27071864826e4eca9919"
    + "e8038335418fc245dd61446c616d7043616e6e00"

test "a listing that an older program saved has its late raise unused" with scenarios {
  with_tool(() => {
    list_from_hex("lamp", lamp_before_late_raises)
    wait(59m)
    expect to_minutes(ok("bid ann lamp=22"))
      == "accepted: ann leads lamp\nlamp: ann leads at 10.00, ends 2027-03-01T10:01\n"
    expect run_command("bid ann lamp=23").stderr.contains("already raised")
  })
}

// These have the layout in saved/0002, which revisions didn't change. Ann bid 20 on each of a, b
// and c, and then lost a to Bo's 25.
const a_before_revisions =
  "88894b7952996f32abd6acaecb56d267ee1e00844d84a0820e02006443616e6e8273adf2d619d0070042626f"
    + "8273adf2d619c4090100a303cc39ad428fc219e8031ec6475254a2640643616e6e19d0071e9b4e5254a26406"
    + "43616e6e1934081e9b4e5254a2640642626f846c2d232f45b84bdd4019e8031b000e27071864826e4eca9919"
    + "34088335418fc245dd61416142626f00"

const b_before_revisions =
  "88894b7952996f32abd6acaecb56d267ee1e00844d84a0820e01006243616e6e8273adf2d619d0070000a103"
    + "cc39ad428fc219e8031e9b4e5254a2640643616e6e846c2d232f45b84bdd4019e8031b000e27071864826e4e"
    + "ca9919e8038335418fc245dd6341614162416343616e6e01"

const c_before_revisions =
  "88894b7952996f32abd6acaecb56d267ee1e00844d84a0820e01006243616e6e8273adf2d619d00700006084"
    + "6c2d232f45b84bdd4019e8031b000e27071864e0"

test "a group that an older program saved can be revised" with scenarios {
  with_tool(() => {
    list_from_hex("a", a_before_revisions)
    list_from_hex("b", b_before_revisions)
    list_from_hex("c", c_before_revisions)
    expect ok("revise ann b c a=30") == """
      revised: ann leads b
      b: ann leads at 10.00, ends 2099-06-04T17:00:00.000Z
        then c: no bids, opens at 10.00, ends 2099-06-04T17:00:00.000Z
        then a: bo leads at 21.00, ends 2099-06-04T17:00:00.000Z

      """
    for name in ["b", "c"] { _ = ok("bid cy {name}=50") }
    expect ok("mine ann").starts_with("a: ann leads at 26.00")
  })
}

// These have the layout in saved/0002 too, with no record of the listed deadline. Ann leads lamp
// and waits for vase, which both end at 10:00, and for rug, which ends at 10:01.
const lamp_before_withdrawals =
  "88894b7952996f32abd6acaecb56d267ee1e00a89b14a2680601006243616e6e8273adf2d619d0070000a103"
    + "cc39ad428fc219e8031e1ed5e4a1a2640643616e6e846c2d232f45b84bdd4019e8031b000e27071864826e4e"
    + "ca9919e8038335418fc245dd63446c616d7044766173654372756743616e6e00"

const vase_before_withdrawals =
  "88894b7952996f32abd6acaecb56d267ee1e00a89b14a2680601006243616e6e8273adf2d619d00700006084"
    + "6c2d232f45b84bdd4019e8031b000e27071864e0"

const rug_before_withdrawals =
  "88894b7952996f32abd6acaecb56d267ee1e002f2f18a2680601006243616e6e8273adf2d619d00700006084"
    + "6c2d232f45b84bdd4019e8031b000e27071864e0"

test "a listing that an older program saved can be withdrawn, unless it may be a like waiting item"
    with scenarios {
  with_tool(() => {
    list_from_hex("lamp", lamp_before_withdrawals)
    list_from_hex("vase", vase_before_withdrawals)
    list_from_hex("rug", rug_before_withdrawals)
    expect run_command("withdraw vase") == refusal(kept_open("vase"))
    if each(false, true) {
      wait(59m + 30s)
      expect run_command("withdraw rug") == refusal(kept_open("rug"))
    } else {
      expect ok("withdraw rug") == "rug: withdrawn\n"
    }

    _ = ok("revise ann lamp")
    expect ok("withdraw vase") == "vase: withdrawn\n"
  })
}
