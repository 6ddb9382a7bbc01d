// All of a command's waiting, which comes to 30 seconds at most (rule 14 in NOTES.md). Every wait
// goes through `Store.wait`, which hands out the time and counts it.
part of store

const total_wait = 30s

// A command's first try at its own work waits only this long. If that isn't enough, it closes the
// auctions that are free, so as not to hold back their results, and then tries with the rest.
const first_try_wait = 1s

type Patience { waited: Duration = 0s, is_first_try: Bool = true }

// What a command can wait for, the longest that one such wait takes, and whether the first try's
// limit cuts it short. That's only so for listings, since running out of time for the others
// doesn't lead to a second try. A sale just goes on, and would overtake the reader that paused it.
table Wait         | longest: Duration | is_for_listing: Bool {
  not_at_all       | 0s                | true
  holding_others   | 250ms             | true  // That's enough for a few commits.
  holding_nothing  | forever           | true
  to_pause_sales   | 250ms             | false
  for_pause_to_end | forever           | false
  between_polls    | 100ms             | false
}

fn Patience.time_for(self, wait: Wait) -> Duration {
  claim result == 0s or @waited + result <= 30s

  limit = if @is_first_try and wait.is_for_listing { first_try_wait } else { total_wait }
  min(wait.longest, max(limit - @waited, 0s))
}

pub fn Store.begin_second_try(edit self) { @patience.is_first_try = false }

// Tells `act` how long it may wait, and counts all the time that it takes.
fn Store.wait<T: Owned, E>(edit self, wait: Wait, act: fn(edit Store, Duration) -> T fails E) -> T {
  (waited, started) = (@patience.waited, Clock.monotonic())
  output = act(edit self, @patience.time_for(wait))

  // This replaces what any waits inside `act` have added, so that they don't count twice.
  @patience.waited = waited + (Clock.monotonic() - started)
  output
}

// The lock lasts until the file is dropped.
fn Store.lock(edit self, name: Name, wait: Wait) -> io.File {
  locked = @wait(wait, (edit store, time) => {
    file =
      store.folder.open_to_write("{store.layout.locks}/{name}", mode: private_mode, durable: false)
    file.lock(time) catch io.Error { reason: :busy, .. } { return none }
    some(file)
  })

  locked else fail Problem.busy(name)
}

// Locks the folder of listings, which stands for selling. Returns none if the time runs out.
fn Store.lock_sales(edit self, wait: Wait, shared: Bool) -> io.Lock? {
  @wait(wait, (edit store, time) => {
    some(store.listings.lock(time, shared)) catch io.Error { reason: :busy, .. } { none }
  })
}

// Calls `is_done` again and again, until it returns true or the command's time is up.
pub fn Store.poll(edit self, is_done: fn(edit Store) -> Bool) {
  var is_over = false
  while not is_over and @patience.time_for(:between_polls) > 0s {
    is_over = @wait(:between_polls, (edit store, time) => {
      tasks.sleep(time) is not :woke or is_done(edit store)
    })
  }
}
