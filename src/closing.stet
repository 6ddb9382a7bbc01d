// Closes expired auctions and writes their results. There's no daemon, so every command does this.
import io
import ./report
import ./store { Problem, Scope, Store, usual_wait }
import ./values { Name }

// What to do about a listing that another command has locked. Skipping it is safe, since that
// command looks for expired auctions too once it has let go.
pub type IfBusy = wait | skip

// Listings are closed in batches, which share their syncs.
const batch_size = 128

// One command's round of closing. It doesn't try again what it has `tried`.
type Round {
  store: read Store,
  if_busy: IfBusy,
  tried: Set<Name> = Set(),
  is_complete: Bool = true,
}

// Reports each listing that it can't close and each change that it can't finish, and goes on with
// the rest. Returns false if there's one.
pub fn close_overdue(store: Store, if_busy: IfBusy) -> Bool {
  names = store.overdue_names() catch e {
    io.print_error("lastbid: couldn't look for expired auctions: {e}")
    return false
  }

  var round = Round { store, if_busy }
  for batch in names.chunks(batch_size) { round.close_batch(batch) }
  round.is_complete
}

fn Round.close_batch(edit self, names: [Name]) {
  loop {
    batch = names.filter(name => not @tried.has(name))
    if batch.is_empty() { return }
    return close(@store, batch, 0s) catch _ {
      // Trying them one by one finds which is at fault, and reports why. Those in unfinished
      // changes go first, since the rest may then close as a batch.
      unfinished = Set.of(unfinished_changes(@store).flat_map(change => change))
      suspects = batch.filter(name => unfinished.has(name))
      for name in if suspects.is_empty() { batch } else { suspects } {
        if not @tried.has(name) { @close_alone(name) }
      }

      continue
    }
  }
}

fn Round.close_alone(edit self, name: Name) {
  @tried.add(name)
  close(@store, [name], if @if_busy is :wait { usual_wait } else { 0s }) catch e {
    // If it's in an unfinished change, each of the other listings would try that change again.
    change = unfinished_changes(@store).first_where(names => names.has(name)) else [name]
    @tried.extend(change)
    if @if_busy is :skip and e is Problem(:busy(_)) { return }
    @is_complete = false
    io.print_error(
      if change.size == 1 {
        "lastbid: couldn't close {name}: {e}"
      } else {
        "lastbid: couldn't finish a saved change to {change.size} listings, such as {name}: {e}"
      }
    )
  }
}

// If the journal can't be read, closing fails for that reason too, and reports it.
fn unfinished_changes(store: Store) -> List<List<Name>> {
  store.unfinished_changes() catch _ { [] }
}

// The results are written after the closing is committed, so that a crash can't take one back.
fn close(store: Store, names: [Name], wait: Duration) {
  results = store.change(Scope { names, wait }, (edit market, _) => {
    var closed = Map<Name, Text>()
    for name, listing in market.listings {
      if listing.is_closed { closed[name] = report.details(name, listing) }
    }

    closed
  })

  store.publish(results)
}
