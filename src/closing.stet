// Closes expired auctions and writes their results. There's no daemon, so every command does this.
import io
import ./report
import ./store { Problem, Scope, Store, usual_wait }
import ./values { Name }

// What to do about a listing that another command has locked. Skipping it is safe, since that
// command looks for expired auctions too once it has let go.
pub type IfBusy = wait | skip

// Listings are closed in batches, which share their syncs.
const batch_size = 128

// Reports each listing that it can't close, and goes on with the rest. Returns false if there's
// one.
pub fn close_overdue(store: Store, if_busy: IfBusy) -> Bool {
  names = store.overdue_names() catch e {
    io.print_error("lastbid: couldn't look for expired auctions: {e}")
    return false
  }

  var is_complete = true
  for batch in names.chunks(batch_size) {
    close(store, batch, 0s) catch _ {
      // Trying them one by one finds which is at fault, and reports why.
      for name in batch {
        if not close_alone(store, name, if_busy) { is_complete = false }
      }
    }
  }

  is_complete
}

fn close_alone(store: Store, name: Name, if_busy: IfBusy) -> Bool {
  close(store, [name], if if_busy is :wait { usual_wait } else { 0s }) catch e {
    if if_busy is :skip and e is Problem(:busy(_)) { return true }
    io.print_error("lastbid: couldn't close {name}: {e}")
    return false
  }

  true
}

// The results are written after the closing is committed, so that a crash can't take one back.
fn close(store: Store, names: [Name], wait: Duration) {
  results = store.change(Scope { names, wait }, (edit market, _) => {
    var closed = Map<Name, Text>()
    for name, listing in market.listings {
      if listing.is_closed { closed[name] = report.details(name, listing) }
    }

    closed
  })

  store.publish(results)
}
