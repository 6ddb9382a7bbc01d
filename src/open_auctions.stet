// Finds the auctions that were open at one moment, as they stood then.
//
// It looks for the listings, takes a picture of them under their locks, and then looks again.
// Listings are only added. So if there's no new one after the picture, the picture missed none.
import ./market { Listings }
import ./store { Scope, Store }
import ./values { Name }

type Search {
  known: Set<Name> = Set(),
  wanted: List<Name> = [],  // The listings to lock for the picture. The others have closed.
}

// Has each listing that was open, and maybe some that had closed.
pub fn find(edit store: Store) -> Listings {
  picture = take_picture(edit store) catch e {
    store.resume_sales()
    fail e
  }

  store.resume_sales()
  picture
}

fn take_picture(edit store: Store) -> Listings {
  var search = Search {}
  _ = search.look(edit store)
  loop {
    picture = store.locked_copy(search.wanted)
    if not search.look(edit store) { return picture }

    // Otherwise a stream of sales could spoil every picture.
    store.pause_sales()
  }
}

// Returns whether it has found any new listings. Even one that's settled counts, since it may have
// been open when the picture was taken.
fn Search.look(edit self, edit store: Store) -> Bool {
  found = store.listed_names().filter(name => not @known.has(name))
  if found.is_empty() { return false }
  @known.extend(found)
  @wanted.extend(store.without_results(found))
  true
}
