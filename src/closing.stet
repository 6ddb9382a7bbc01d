// Closes expired auctions and writes their results. There's no daemon, so every command does this.
//
// The work is done in passes, none of which waits for a lock. A pass closes what's free, reports
// what's at fault, and returns what was busy. Every command makes a pass as it ends, and one before
// that if it's kept waiting. Only `close` then makes more, as the busy listings come free.
import io
import ./report
import ./store { Problem, Scope, Store, batch_size }
import ./values { Name }

// What to do about a listing that another command has locked. Skipping it is safe, since that
// command looks for expired auctions too once it has let go.
pub type IfBusy = wait | skip

// What a command remembers from one pass to the next, so that it reports nothing twice.
pub type Closing {
  done: Set<Name> = Set(),  // The listings that it has closed on their own, or has reported.
  is_complete: Bool = true,
}

type Pass {
  left: Set<Name>,  // The listings that it may still try.
  awaited: Name?,   // It stops as soon as this listing is free, so as not to make a bid late.
  delays: List<Delay> = [],
}

// A listing that couldn't be closed, with the rest of any unfinished change that it's in, and the
// listing that was busy.
data Delay { name: Name, change: List<Name>, busy: Name }

pub fn Closing.new() -> Closing { Closing {} }

// Closes what's free while the command's own work waits for a listing. `finish` meets again
// whatever is busy, and reports any trouble in looking.
pub fn Closing.while_waiting(edit self, edit store: Store, awaited: Name) {
  names = store.overdue_names() catch _ { return }
  _ = @make_pass(edit store, names, awaited)
}

// Reports each listing that it can't close and each change that it can't finish, and goes on with
// the rest. Returns false if there's one.
pub fn Closing.finish(edit self, edit store: Store, if_busy: IfBusy) -> Bool {
  names = store.overdue_names() catch e {
    io.print_error("lastbid: couldn't look for expired auctions: {e}")
    return false
  }

  delays = @make_pass(edit store, names)
  if if_busy is :wait and not delays.is_empty() { @wait_for_busy(edit store, delays) }
  @is_complete
}

// This polls, since waiting for one listing would hold back the others.
fn Closing.wait_for_busy(edit self, edit store: Store, take delays: List<Delay>) {
  store.poll((edit polled) => {
    var freed = List<Name>()
    for delay in replace(edit delays, []) {
      if polled.is_busy(delay.busy) { delays.push(delay) } else { freed.extend(delay.change) }
    }

    delays.append(@make_pass(edit polled, freed))
    delays.is_empty()
  })

  for delay in delays {
    @complain(delay.name, delay.change, "{Problem.busy(delay.busy)}")
  }
}

fn Closing.make_pass(
  edit self,
  edit store: Store,
  names: [Name],
  awaited: Name? = none,
) -> List<Delay> {
  var pass = Pass { left: Set.of(names.filter(name => not @done.has(name))), awaited }
  for batch in names.chunks(batch_size) { @close_batch(edit store, edit pass, batch) }
  pass.delays
}

fn Closing.close_batch(edit self, edit store: Store, edit pass: Pass, names: [Name]) {
  loop {
    batch = names.filter(name => pass.left.has(name))
    if batch.is_empty() or pass.should_stop(edit store) { return }
    return close(edit store, batch) catch _ {
      // Trying them one by one finds which is at fault, and reports why. Those in unfinished
      // changes go first, since the rest may then close as a batch.
      unfinished = Set.of(unfinished_changes(store).flat_map(change => change))
      suspects = batch.filter(name => unfinished.has(name))
      for name in if suspects.is_empty() { batch } else { suspects } {
        if pass.should_stop(edit store) { return }
        if pass.left.swap_remove(name) { @close_alone(edit store, edit pass, name) }
      }

      continue
    }
  }
}

fn Pass.should_stop(self, edit store: Store) -> Bool {
  @awaited is some(name) and not store.is_busy(name)
}

fn Closing.close_alone(edit self, edit store: Store, edit pass: Pass, name: Name) {
  close(edit store, [name]) catch e {
    // If it's in an unfinished change, each of the other listings would try that change again.
    change = unfinished_changes(store).first_where(names => names.has(name)) else [name]
    for member in change { _ = pass.left.swap_remove(member) }
    if e is Problem(:busy(busy)) {
      pass.delays.push(Delay { name, change, busy })
    } else {
      @complain(name, change, "{e}")
    }

    return
  }

  @done.add(name)
}

fn Closing.complain(edit self, name: Name, change: [Name], reason: Str) {
  @done.extend(change)
  @is_complete = false
  io.print_error(
    if change.size == 1 {
      "lastbid: couldn't close {name}: {reason}"
    } else {
      "lastbid: couldn't finish a saved change to {change.size} listings, such as {name}: {reason}"
    }
  )
}

// If the journal can't be read, closing fails for that reason too, and reports it.
fn unfinished_changes(store: Store) -> List<List<Name>> {
  store.unfinished_changes() catch _ { [] }
}

// The results are written after the closing is committed, so that a crash can't take one back.
fn close(edit store: Store, names: [Name]) {
  results = store.change(Scope { names, may_wait: false }, (edit market, _) => {
    var closed = Map<Name, Text>()
    for name, listing in market.listings {
      if listing.is_closed { closed[name] = report.details(name, listing) }
    }

    closed
  })

  store.publish(results)
}
