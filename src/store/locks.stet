// Locks several listings, in a way that can't deadlock or hold up other commands for long.
part of store

// A command that's kept waiting for a listing lets go of all that it holds until that one is free,
// and then starts again. Otherwise it would make bids on the others late.
fn Store.lock_in_order(edit self, names: Set<Name>, may_wait: Bool) -> List<io.File> {
  claim if succeeds { result.size == names.size }
  claim if succeeds {
    last Store.lock_each(_, locked, _) returned _ and locked == names
  }

  wait: Wait = if may_wait { :holding_others } else { :not_at_all }
  loop {
    return @lock_each(names, wait) catch Problem.busy(name) {
      @resume_sales()
      if not may_wait or @patience.time_for(:holding_nothing) == 0s { fail Problem.busy(name) }
      lock = @lock(name, :holding_nothing)
      _ = take lock
      continue
    }
  }
}

// Every command takes its locks in order of name, so no two can each wait for the other.
fn Store.lock_each(edit self, names: Set<Name>, wait: Wait) -> List<io.File> {
  claim if succeeds { result.size == names.size }
  claim if succeeds {
    every name in names { Store.lock(name: name) returned _ }
  }

  claim before Store.lock(_, name, _) {
    every Store.lock(_, earlier, _) returned _ { earlier <= name }
  }

  var locks = List<io.File>()
  for name in names.keys().sorted() { locks.push(@lock(name, wait)) }
  locks
}

pub fn Store.has_lock_file(self, name: Name) -> Bool { @folder.exists("{@layout.locks}/{name}") }

// Any other trouble is left for whoever goes on to lock the listing.
pub fn Store.is_busy(edit self, name: Name) -> Bool {
  _ = @lock(name, :not_at_all) catch e { return e is Problem(:busy(_)) }
  false
}
