// Finds what one buyer leads or has won, as of one moment, while locking only their open listings.
//
// It looks through every listing without locks, takes a picture of the buyer's under their locks,
// and then looks again. A history only gains lines. So if the buyer isn't in a listing's history
// after the picture, they weren't leading it when the picture was taken.
import ./listing { Listing }
import ./market { Listings }
import ./store { Problem, Store }
import ./values { Name }

// A closed listing never changes, so it's read once and needs no lock.
type Search {
  buyer: Name,
  closed: Set<Name> = Set(),
  won: Listings = Map(),
  wanted: Set<Name> = Set(),  // The listings to lock for the picture.
}

// Has each listing that the buyer leads or has won, each of their waiting items, and maybe others.
pub fn find(edit store: Store, buyer: Name) -> Listings {
  var search = Search { buyer }
  _ = search.look(edit store)

  // Each further round has more of the buyer's listings, so this comes to an end.
  loop {
    var picture = store.locked_copy(search.wanted.keys())
    if search.want_later_items(picture) or search.look(edit store) { continue }
    for name, listing in search.won { picture[name] = listing }
    return picture
  }
}

fn Search.knows(self, name: Name) -> Bool { @closed.has(name) or @wanted.has(name) }

// Returns whether it has found any more listings that involve the buyer. The journal is read first,
// since a change moves from there to the listings' files.
fn Search.look(edit self, edit store: Store) -> Bool {
  var has_found = false
  for name, listing in store.journaled_listings() {
    if @knows(name) or not listing.involves(@buyer) { continue }
    has_found = true
    @wanted.add(name)
  }

  for name in store.saved_names() {
    if @knows(name) { continue }
    listing = store.read_listing(name) else continue
    if listing.involves(@buyer) {
      has_found = true
      @add(edit store, name, listing)
    } else if listing.is_closed {
      @closed.add(name)
    }
  }

  has_found
}

fn Search.add(edit self, edit store: Store, name: Name, take seen: Listing) {
  // Expired listings are closed one by one, since there may be more than there are files to lock.
  is_overdue = not seen.is_closed and not seen.is_open(Clock.now())
  listing = if is_overdue { store.locked_copy([name]).get(name) else return } else { seen }
  if listing.is_closed {
    @closed.add(name)
    if listing.is_led_by(@buyer) { @won[name] = listing }
  } else {
    @wanted.add(name)
  }
}

// Returns whether the picture lacks a waiting item, as it may after a revision.
fn Search.want_later_items(edit self, picture: Listings) -> Bool {
  var missing = List<Name>()
  for _, listing in picture {
    if listing.is_closed or not listing.is_led_by(@buyer) { continue }
    for name in listing.later_items() {
      if picture.has(name) or @closed.has(name) { continue }
      if @wanted.has(name) { fail Problem.lost(name) }
      missing.push(name)
    }
  }

  @wanted.extend(missing)
  not missing.is_empty()
}
