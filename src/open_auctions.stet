// Finds the auctions that were open at one moment, as they stood then.
//
// It looks for the listings, takes a picture of them under their locks, and then looks again.
// Listings are only added. So if there's no new one after the picture, the picture missed none.
import io
import ./market { Listings }
import ./store { Store, batch_size }
import ./values { Name }

type Search {
  known: Set<Name> = Set(),
  wanted: List<Name> = [],  // The listings to lock for the picture. The others have closed.
}

// Has each listing that was open, and maybe some that had closed.
pub fn find(edit store: Store) -> Listings {
  picture = take_picture(edit store) catch e {
    store.resume_sales()
    fail e
  }

  store.resume_sales()
  picture
}

fn take_picture(edit store: Store) -> Listings {
  var search = Search {}
  _ = search.look(edit store)
  loop {
    picture = store.locked_copy(search.wanted)
    if not search.look(edit store) { return picture }

    // Otherwise a stream of sales could spoil every picture.
    store.pause_sales()
  }
}

// Returns whether it has found any new listings. Even one that's settled counts, since it may have
// been open when the picture was taken.
fn Search.look(edit self, edit store: Store) -> Bool {
  found = store.listed_names().filter(name => not @known.has(name))
  if found.is_empty() { return false }
  @known.extend(found)
  var expired = List<Name>()
  for name in store.without_results(found) {
    // A closed listing never changes, so it needs no lock. One with no file is in the journal.
    match store.read_listing(name) {
      some(listing) if listing.is_closed => {}
      some(listing) if not listing.is_open(Clock.now()) => expired.push(name)
      else => @wanted.push(name)
    }
  }

  // There may be more of these than there are files to lock them with.
  for batch in expired.chunks(batch_size) {
    @close(edit store, batch) catch io.Error { reason: :too_many, .. } {
      for name in batch { @close(edit store, [name]) }
    }
  }

  true
}

// Some may turn out to be open, since a bid can have extended them.
fn Search.close(edit self, edit store: Store, expired: [Name]) {
  for name, listing in store.locked_copy(expired) {
    if not listing.is_closed { @wanted.push(name) }
  }
}
