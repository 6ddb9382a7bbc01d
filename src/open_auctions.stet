// Finds the auctions that were open at one moment, as they stood then.
//
// Listings are only added. So if there's no new one after the picture, the picture missed none.
import ./market { Listings }
import ./picture { Search }
import ./store { Store }

// Has each listing that was open, and maybe some that had closed.
pub fn find(edit store: Store) -> Listings {
  listings = find_and_pause(edit store) catch e {
    store.resume_sales()
    fail e
  }

  store.resume_sales()
  listings
}

// Any sale spoils a picture, so a stream of them could spoil every one if they weren't paused.
fn find_and_pause(edit store: Store) -> Listings {
  picture.find(edit store, winner: none, (edit search, edit searched, latest) => {
    has_found = look(edit search, edit searched)
    if has_found and latest is not none { searched.pause_sales() }
    has_found
  })
}

// Returns whether it has found any new listings. Even one that has its result counts, since it may
// have been open when the picture was taken.
fn look(edit search: Search, edit store: Store) -> Bool {
  found = store.listed_names().filter(name => not search.knows(name))
  if found.is_empty() { return false }
  for name in found { search.mark_known(name) }
  for name in store.without_results(found) {
    match store.read_listing(name) {
      some(listing) => search.add(name, listing)
      none => search.want(name)  // It's only in the journal so far.
    }
  }

  // They're closed together, since a whole market may have expired at once.
  search.close_expired(edit store)
  true
}
