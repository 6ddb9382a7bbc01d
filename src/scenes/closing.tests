// Closing expired auctions and writing their results, even around a change that can't be finished.
import file_details
import io
import server/scenarios {
  CommandResult, check_all_or_nothing, main_host, remove_file, run_command, wait,
}
import ../main { with_tool }
import ./helpers {
  journal_folder, listing_path, listings_folder, lock_listing, ok, refusal, result_of,
  results_folder, sell_many, sell_until, set_up_ripple,
}
import ./interruptions { pause_at_each_operation }

// Each of these keeps a change from being finished, at a different step.
type Obstacle = unwritable_listings | unwritable_journal | unwritable_results | held_lock

// Runs a command against the obstacle. Returns its result and how often it wrote or synced.
fn run_against(obstacle: Obstacle, command: Str) -> (CommandResult, Int) {
  folders: List<Path> = match obstacle {
    :unwritable_listings => [listings_folder]
    :unwritable_journal => [journal_folder]
    :unwritable_results => [listings_folder, results_folder]
    :held_lock => []
  }

  _lock = if obstacle is :held_lock { some(lock_listing("i1")) } else { none }
  for folder in folders { file_details.chmod(folder, 0o500) }
  changes = main_host().edit_disk(disk => disk.changes_tried)
  result = run_command(command)
  tried = main_host().edit_disk(disk => disk.changes_tried) - changes
  for folder in folders { file_details.chmod(folder, 0o700) }
  (result, tried)
}

// Commits the closing of the listings from `sell_many` as one change, and leaves that unfinished.
fn leave_closing_unfinished(count: Int) {
  io.make_folders(results_folder)
  names = List.filled_by(count, item => "i{item}").join(" ")
  expect run_against(:unwritable_listings, "show {names}").0.exit_code == 0
}

test "any later command writes the results of expired auctions" with scenarios {
  command = each("close", "show", "show rug", "mine cy", "bid cy rug=50", "bid cy nothing=50")
  with_tool(() => {
    set_up_ripple()
    _ = sell_until("rug", "12:00")
    _ = ok("bid cy a=15")
    expect result_of("a") is none
    wait(1h)
    expect run_command(command).exit_code == if command.contains("nothing") { 1 } else { 0 }

    result = result_of("a") else ""
    lines = result.lines()
    expect lines[0] == "a: sold to ann for 16.00 at 2027-03-01T10:00:00.000Z"
    expect lines[2..].map(line => line.trim().cut(' ').1 else "")
      == ["ann 10.00", "cy 15.00", "ann 16.00"]
    expect result == ok("show a")
    expect result_of("c") == ok("show c")
    expect result_of("rug") is none
  })
}

test "a result that's removed is written again, and one that's left keeps its name" with scenarios {
  with_tool(() => {
    _ = sell_until("lamp", "09:10")
    wait(1h)
    result = ok("show lamp")
    remove_file("market/results/lamp.txt")
    _ = ok("close")
    expect result_of("lamp") == result
    remove_file(listing_path("lamp"))
    expect run_command("sell lamp --opening 1 --for 1h")
      == refusal("there's already a listing called lamp")
  })
}

test "whatever fails, closing or adding listings is all or nothing" with scenarios {
  set_time_limit(120s)
  command = each("show", "sell rug --opening 1 --until 2027-03-02T00:00:00Z")
  with_tool(() => {
    _ = sell_until("lamp", "09:10")
    _ = sell_until("vase", "09:10")
    wait(15m)
    check_all_or_nothing(command, reads: ["show", "show lamp vase"])
  })
}

test "whatever fails while closing, the results are written in the end" with scenarios {
  set_time_limit(120s)
  with_tool(() => {
    set_up_ripple()
    wait(1h)
    check_all_or_nothing("close", reads: ["show a b"])
  })
}

test "a change that can't be finished is reported once, and finished when it can be"
    with scenarios {
  with_tool(() => {
    _ = sell_until("rug", "12:00")
    sell_many(20)
    wait(1h)
    file_details.chmod(listings_folder, 0o500)
    expect run_command("show").exit_code == 0

    result = run_command("show rug")
    expect result.exit_code == 0 and result.stderr.lines().size == 1
    expect run_command("close") == CommandResult { exit_code: 3, stderr: result.stderr }

    file_details.chmod(listings_folder, 0o700)
    expect ok("show rug") == result.stdout
    expect io.list_names(results_folder).size == 20
    expect io.list_names(journal_folder).is_empty()
  })
}

// Both sizes are more than a batch. A change that fits in one is locked with one sync fewer.
test "an unfinished change costs no more tries or errors for having more listings" with scenarios {
  set_time_limit(120s)
  obstacle = each(Obstacle.all)
  command = each("close", "show rug", "show i0", "bid ann i0=20")
  var costs = List<(Int, Int)>()
  for count in [130, 260] {
    with_tool(() => {
      _ = sell_until("rug", "12:00")
      sell_many(count)
      wait(1h)
      leave_closing_unfinished(count)
      (result, tried) = run_against(obstacle, command)
      expect result.exit_code == if command == "show rug" { 0 } else { 3 }
      expect result.stderr.lines().size <= 2
      costs.push((tried, result.stderr.lines().size))

      _ = ok("show rug")
      expect io.list_names(results_folder).size == count
      expect io.list_names(journal_folder).is_empty()
    })
  }

  expect costs[0] == costs[1]
}

// The other auctions' names fall among the change's, so that they share its batches.
test "other auctions close together, around an unfinished change" with scenarios {
  set_time_limit(120s)
  obstacle: Obstacle = each(:unwritable_listings, :unwritable_results, :held_lock)
  with_tool(() => {
    others = List.filled_by(10, item => "i{item}-other")
    for name in others { _ = sell_until(name, "11:00") }
    sell_many(20)
    wait(1h)
    leave_closing_unfinished(20)
    wait(1h)
    (result, _) = run_against(obstacle, "close")
    expect result.exit_code == 3 and result.stderr.lines().size <= 3
    if obstacle is not :unwritable_results {
      expect io.list_names(results_folder) == others.map(name => "{name}.txt")
    }

    expect ok("close") == "" and io.list_names(results_folder).size == 30
  })
}

// The change is committed at any point in the other command, even after its look at the journal.
test "a change that's left unfinished during another command is reported once" with scenarios {
  set_time_limit(120s)
  with_tool(() => {
    sell_many(6)
    wait(1h)
    file_details.chmod(listings_folder, 0o500)
    (closing, shown) =
      pause_at_each_operation(1s, () => run_command("close"), () => run_command("show"))
    expect closing.stderr.lines().size == 1
    if shown is some(result) { expect result.stderr.lines().size <= 2 }
  })
}
