// Listings whose files are damaged, removed or restored from a backup.
import io
import server/scenarios { CommandResult, remove_file, run_command, wait }
import ../main { with_tool }
import ./helpers {
  damaged, listing_path, ok, overwrite_listing, result_of, results_folder, saved_listing,
  sell_until, set_up_ripple,
}

// What a damaged byte may become: a small number, a stray bit, or the largest number that can be
// saved. That last is for overflows, which a release doesn't have to rule out.
fn damage_for(byte: u8) -> List<List<u8>> {
  [[4], [byte ^ 1], [0x1f, 0xff, 0xff, 0xff, 0xff, 0xff, 0xff, 0xff, 0x7f]]
}

test "a damaged listing is reported, and isn't replaced" with scenarios {
  with_tool(() => {
    _ = sell_until("lamp", "10:00")
    overwrite_listing("lamp", "junk")
    result = run_command("sell lamp --opening 1 --for 1h")
    expect result.exit_code == 3
    damage = damaged("lamp")
    expect result.stderr == "lastbid: {damage}lastbid: couldn't close lamp: {damage}"
  })
}

test "a damaged listing doesn't keep the others from closing" with scenarios {
  with_tool(() => {
    set_up_ripple()
    overwrite_listing("a", "junk")
    wait(1h)
    expect run_command("close")
      == CommandResult { exit_code: 3, stderr: "lastbid: couldn't close a: {damaged("a")}" }

    expect result_of("b") is not none
  })
}

test "mine reports a damaged listing or a removed waiting item" with scenarios {
  with_tool(() => {
    set_up_ripple()
    remove_file(listing_path("c"))
    expect run_command("mine bo") == CommandResult {
      exit_code: 3,
      stderr: "lastbid: c is in a buyer's group, but its file has been removed\n",
    }

    overwrite_listing("d", "junk")
    result = run_command("mine ann")
    expect result.exit_code == 3 and result.stdout == "" and result.stderr.contains("d is damaged")
  })
}

test "a damaged listing only stops the withdrawal of one that's in a group" with scenarios {
  with_tool(() => {
    set_up_ripple()
    overwrite_listing("b", "junk")
    expect run_command("withdraw d").stdout == "d: withdrawn\n"
    result = run_command("withdraw c")
    expect result.exit_code == 3 and result.stdout == ""
    expect result.stderr.starts_with("lastbid: {damaged("b")}")
  })
}

test "a withdrawal reports a leader's damaged place in their group" with scenarios {
  with_tool(() => {
    for name in ["a", "v"] { _ = sell_until(name, "10:00") }
    _ = ok("bid ann a=50 v=50")
    before = saved_listing("v")
    var saved = saved_listing("a")
    expect saved.pop() == 0
    saved.push(each(4, 1))  // That's past the group's end, or at v.
    overwrite_listing("a", saved)

    result = run_command("withdraw v")
    expect result.exit_code == 3 and result.stdout == ""
    expect result.stderr.starts_with("lastbid: {damaged("a")}")
    expect saved_listing("v") == before
  })
}

test "no damage to any byte of a listing crashes a command" with scenarios {
  set_time_limit(120s)
  name = each("a", "v")
  command = each(
    "sell a --opening 1 --for 1h",
    "bid bo a=90 v=90",
    "bid ann a=60",
    "revise ann a v=60",
    "withdraw v",
    "mine ann",
    "show",
    "show a v",
    "close",
  )
  with_tool(() => {
    for item in ["a", "v"] { _ = sell_until(item, "10:00") }
    _ = ok("bid ann a=50 v=50")
    (a, v) = (saved_listing("a"), saved_listing("v"))
    saved = saved_listing(name)
    for at, byte in saved {
      for damage in damage_for(byte) {
        io.remove_tree(results_folder)
        overwrite_listing("a", a)
        overwrite_listing("v", v)
        overwrite_listing(name, concat([saved[..at], damage, saved[at + 1..]]))
        result = run_command(command)
        expect result.exit_code is 0 | 1 | 3
        if result.exit_code != 0 { expect result.stderr.starts_with("lastbid: ") }
      }
    }
  })
}

test "a ripple that could reach a removed listing is reported, and isn't begun" with scenarios {
  with_tool(() => {
    set_up_ripple()
    remove_file(listing_path("c"))
    before = ok("show")
    expect run_command("bid cy a=88") == CommandResult {
      exit_code: 3,
      stderr: "lastbid: c is in a buyer's group, but its file has been removed\n",
    }

    expect ok("show") == before
  })
}

// With the old file back, Ann's group would lead both a and b.
test "one listing that's restored from a backup is noticed" with scenarios {
  with_tool(() => {
    set_up_ripple()
    backup = saved_listing("a")
    _ = ok("bid cy a=88")
    overwrite_listing("a", backup)
    result = run_command("bid di a=99")
    expect result.exit_code == 3 and result.stderr.contains("contradict each other")
  })
}

// `mine` closes expired listings one by one, and a plain `show` closes them together.
test "once they've expired, listings that contradict each other stop a plain show, but not mine"
    with scenarios {
  with_tool(() => {
    set_up_ripple()
    backup = saved_listing("a")
    _ = ok("bid cy a=88")
    overwrite_listing("a", backup)
    wait(1h)
    if each(false, true) {
      expect ok("mine ann").ends_with("total: won 41.00, leading 0.00\n")
    } else {
      result = run_command("show")
      expect result.exit_code == 3 and result.stderr.contains("contradict each other")
    }
  })
}
