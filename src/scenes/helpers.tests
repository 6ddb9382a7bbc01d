// What the scenes share.
import io
import server/scenarios { CommandResult, read_file, read_file_bytes, run_command, wait, write_file }

// Runs a command that has to succeed, and returns what it prints.
pub fn ok(arguments: Str) -> Text {
  result = run_command(arguments)
  expect result.stderr == "" and result.exit_code == 0
  result.stdout
}

pub fn refusal(reason: Str) -> CommandResult {
  CommandResult { exit_code: 1, stderr: "lastbid: refused: {reason}\n" }
}

pub fn kept_open(name: Str) -> Text {
  "a buyer is waiting for {name}, so it can't close before the auction that they lead"
}

pub fn busy(name: Str) -> Text { "{name} is busy, so nothing was done. Try again\n" }

pub fn damaged(name: Str) -> Text { "{listing_path(name)} is damaged\n" }

// Cuts each time down to its minute, since commands take a moment that the model doesn't count.
pub fn to_minutes(text: Str) -> Text {
  text.split('\n')
    .map(
      line => line.split(' ')
        .map(word => if word.starts_with("2027-") { word.first_bytes(16) } else { word })
        .join(" ")
    )
    .join("\n")
}

// The simulated clock starts just after 09:00 on this day.
pub fn sell_until(name: Str, time: Str) -> Text {
  ok("sell {name} --opening 10 --until 2027-03-01T{time}:00Z")
}

// Lists i0, i1 and so on until 09:10, by copying the first one's file.
pub fn sell_many(count: Int) {
  _ = sell_until("i0", "09:10")
  saved = saved_listing("i0")
  for item in 1..count { overwrite_listing("i{item}", saved) }
}

// Ann leads a and Bo leads b, so a high bid on a ripples through to c. Nobody has bid on d.
pub fn set_up_ripple() {
  for name in ["a", "b", "c", "d"] { _ = sell_until(name, "10:00") }
  _ = ok("bid ann a=20 b=40")
  _ = ok("bid bo b=30 c=77")
}

// Ann leads lamp and waits for lantern, and both end in ten seconds.
pub fn set_up_overtime() {
  for name in ["lamp", "lantern"] { _ = sell_until(name, "10:00") }
  _ = ok("bid ann lamp=20 lantern=15")
  wait(1h - 10s)
}

// Ann leads lamp, and waits for rug and then vase. Only vase was listed like lamp.
pub fn set_up_waiting() {
  for name in ["lamp", "vase"] { _ = sell_until(name, "10:00") }
  _ = sell_until("rug", "11:00")
  _ = ok("bid ann lamp=20 rug=20 vase=20")
}

pub const listings_folder: Path = "market/private/listings"
pub const journal_folder: Path = "market/private/journal"
pub const results_folder: Path = "market/results"

pub fn listing_path(name: Str) -> Text { "market/private/listings/{name}" }

pub fn saved_listing(name: Str) -> List<u8> {
  read_file_bytes(listing_path(name)) else panic("it's listed")
}

pub fn saved_listings(names: [Text]) -> List<List<u8>> { names.map(name => saved_listing(name)) }

pub fn overwrite_listing(name: Str, saved: [u8]) { write_file(listing_path(name), saved) }

pub fn result_of(name: Str) -> Text? { read_file("market/results/{name}.txt") }

pub fn has_lock_file(name: Str) -> Bool { read_file("market/private/locks/{name}") is not none }

pub fn lock_listing(name: Str, timeout: Duration = forever) -> io.Lock {
  io.lock("market/private/locks/{name}", timeout)
}
