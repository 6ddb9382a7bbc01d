// Finds what one buyer leads or has won, as of one moment, while locking only their open listings.
//
// A history only gains lines. So if the buyer isn't in a listing's history after the picture, they
// weren't leading it when the picture was taken.
import ./market { Listings }
import ./picture { Search }
import ./store { Problem, Store }
import ./values { Name }

// Has each listing that the buyer leads or has won, each of their waiting items, and maybe others.
// Only more of the buyer's own listings can spoil a picture, so there's no need to pause sales.
pub fn find(edit store: Store, buyer: Name) -> Listings {
  picture.find(edit store, winner: buyer, (edit search, edit searched, latest) => {
    if latest is some(listings) and want_later_items(edit search, buyer, listings) { return true }
    look(edit search, edit searched, buyer)
  })
}

// Returns whether it has found any more listings that involve the buyer. Any open one may have come
// to, so it reads those again each time. The journal is read first, since a change moves from there
// to the listings' files.
fn look(edit search: Search, edit store: Store, buyer: Name) -> Bool {
  var has_found = false
  for name, listing in store.journaled_listings() {
    if search.knows(name) or not listing.involves(buyer) { continue }
    has_found = true
    search.want(name)
  }

  for name in store.saved_names() {
    if search.knows(name) { continue }
    listing = store.read_listing(name) else continue
    if listing.involves(buyer) {
      has_found = true
      search.add(name, listing)

      // Each is closed on its own. A batch fails whole if two of its listings contradict each
      // other, as after one was restored, and the buyer would then not be told of any win.
      search.close_expired(edit store)
    } else if listing.is_closed {
      search.mark_known(name)
    }
  }

  has_found
}

// Returns whether the picture lacks a waiting item, as it may after a revision.
fn want_later_items(edit search: Search, buyer: Name, listings: Listings) -> Bool {
  var missing = List<Name>()
  for _, listing in listings {
    if listing.is_closed or not listing.is_led_by(buyer) { continue }
    for name in listing.later_items() {
      if listings.has(name) { continue }
      if search.wants(name) { fail Problem.lost(name) }
      if not search.knows(name) { missing.push(name) }
    }
  }

  for name in missing { search.want(name) }
  not missing.is_empty()
}
