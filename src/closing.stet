// Closes expired auctions and writes their results. There's no daemon, so every command does this.
import io
import ./report
import ./store { Problem, Scope, Store, batch_size }
import ./values { Name }

// What to do about a listing that another command has locked. Skipping it is safe, since that
// command looks for expired auctions too once it has let go.
pub type IfBusy = wait | skip

// One command's closing. It doesn't try again what it has `tried`, unless that was only busy.
pub type Closing {
  tried: Set<Name> = Set(),
  delays: List<Delay> = [],
  awaited: Name? = none,  // The listing that the command's own work is waiting for.
  is_complete: Bool = true,
}

// A listing that couldn't be closed, with the rest of any unfinished change that it's in, and the
// listing that was busy.
data Delay { name: Name, change: List<Name>, busy: Name }

pub fn Closing.new() -> Closing { Closing {} }

// Closes what's free while the command waits for a listing. It stops as soon as that one is free,
// so as not to make a bid late.
pub fn Closing.while_waiting(edit self, edit store: Store, awaited: Name) {
  names = store.overdue_names() catch _ { return }  // `finish` looks again, and reports it.
  @awaited = awaited
  @close_free(edit store, names)
  @awaited = none
  _ = @end_delays(_ => true)
}

// Reports each listing that it can't close and each change that it can't finish, and goes on with
// the rest. Returns false if there's one.
pub fn Closing.finish(edit self, edit store: Store, if_busy: IfBusy) -> Bool {
  names = store.overdue_names() catch e {
    io.print_error("lastbid: couldn't look for expired auctions: {e}")
    return false
  }

  @close_free(edit store, names)
  if if_busy is :wait { @wait_for_busy(edit store) }
  @is_complete
}

// This polls, since waiting for one listing would hold back the others.
fn Closing.wait_for_busy(edit self, edit store: Store) {
  if @delays.is_empty() { return }
  store.poll((edit polled) => {
    freed = @end_delays(busy => not polled.is_busy(busy))
    @close_free(edit polled, freed)
    @delays.is_empty()
  })

  for delay in replace(edit @delays, []) {
    @complain(delay.name, delay.change, "{Problem.busy(delay.busy)}")
  }
}

// Lets those listings be tried again whose busy listing has come free, and returns them.
fn Closing.end_delays(edit self, is_free: fn(Name) -> Bool) -> List<Name> {
  var freed = List<Name>()
  for delay in replace(edit @delays, []) {
    if is_free(delay.busy) { freed.extend(delay.change) } else { @delays.push(delay) }
  }

  for name in freed { _ = @tried.swap_remove(name) }
  freed
}

fn Closing.close_free(edit self, edit store: Store, names: [Name]) {
  for batch in names.chunks(batch_size) { @close_batch(edit store, batch) }
}

fn Closing.close_batch(edit self, edit store: Store, names: [Name]) {
  loop {
    batch = names.filter(name => not @tried.has(name))
    if batch.is_empty() or @should_stop(edit store) { return }
    return close(edit store, batch) catch _ {
      // Trying them one by one finds which is at fault, and reports why. Those in unfinished
      // changes go first, since the rest may then close as a batch.
      unfinished = Set.of(unfinished_changes(store).flat_map(change => change))
      suspects = batch.filter(name => unfinished.has(name))
      for name in if suspects.is_empty() { batch } else { suspects } {
        if @should_stop(edit store) { return }
        if not @tried.has(name) { @close_alone(edit store, name) }
      }

      continue
    }
  }
}

fn Closing.should_stop(self, edit store: Store) -> Bool {
  @awaited is some(name) and not store.is_busy(name)
}

fn Closing.close_alone(edit self, edit store: Store, name: Name) {
  @tried.add(name)
  close(edit store, [name]) catch e {
    // If it's in an unfinished change, each of the other listings would try that change again.
    change = unfinished_changes(store).first_where(names => names.has(name)) else [name]
    @tried.extend(change)
    if e is Problem(:busy(busy)) {
      @delays.push(Delay { name, change, busy })
    } else {
      @complain(name, change, "{e}")
    }
  }
}

fn Closing.complain(edit self, name: Name, change: [Name], reason: Str) {
  @is_complete = false
  io.print_error(
    if change.size == 1 {
      "lastbid: couldn't close {name}: {reason}"
    } else {
      "lastbid: couldn't finish a saved change to {change.size} listings, such as {name}: {reason}"
    }
  )
}

// If the journal can't be read, closing fails for that reason too, and reports it.
fn unfinished_changes(store: Store) -> List<List<Name>> {
  store.unfinished_changes() catch _ { [] }
}

// The results are written after the closing is committed, so that a crash can't take one back.
fn close(edit store: Store, names: [Name]) {
  results = store.change(Scope { names, may_wait: false }, (edit market, _) => {
    var closed = Map<Name, Text>()
    for name, listing in market.listings {
      if listing.is_closed { closed[name] = report.details(name, listing) }
    }

    closed
  })

  store.publish(results)
}
