// Takes a picture of some of the listings as they stood at one moment, for `mine` or a plain
// `show`.
//
// Which listings belong in it can change until they're locked. So a search looks for them without
// locks, copies the open ones under their locks, and then looks again. If that finds more, it takes
// a new picture. holdings.stet and open_auctions.stet each say why their second look misses none.
import io
import ./listing { Listing }
import ./market { Listings }
import ./store { Store, batch_size }
import ./values { Name }

// What the looks have found so far. A closed listing never changes, so it needs no lock.
pub type Search {
  winner: Name?,
  known: Set<Name> = Set(),   // The listings that need no further look.
  wanted: Set<Name> = Set(),  // Those of them to lock for the picture. The others have closed.
  expired: List<Name> = [],   // Those that `close_expired` has yet to sort out.
  won: Listings = Map(),
}

// Returns the listings that `look` has the search want, and the closed ones that `winner` has won.
// `look` is given the latest picture, if there's one yet, and returns whether it has found more.
pub fn find<E>(
  edit store: Store,
  winner: Name?,
  look: fn(edit Search, edit Store, read Listings?) -> Bool fails E,
) -> Listings {
  var search = Search { winner }
  _ = look(edit search, edit store, none)
  loop {
    var picture = store.locked_copy(search.wanted.keys())
    if look(edit search, edit store, picture) { continue }
    for name, listing in search.won { picture[name] = listing }
    return picture
  }
}

pub fn Search.knows(self, name: Name) -> Bool { @known.has(name) }

pub fn Search.wants(self, name: Name) -> Bool { @wanted.has(name) }

// Rules out looking at a listing again, without asking for it in the picture.
pub fn Search.mark_known(edit self, name: Name) { @known.add(name) }

pub fn Search.want(edit self, name: Name) {
  @known.add(name)
  @wanted.add(name)
}

// Takes a listing that was read without its lock. One that seems to have expired is set aside.
pub fn Search.add(edit self, name: Name, listing: Listing) {
  if listing.is_closed {
    @add_closed(name, listing)
  } else if listing.is_open(Clock.now()) {
    @want(name)
  } else {
    @expired.push(name)
  }
}

fn Search.add_closed(edit self, name: Name, listing: Listing) {
  @mark_known(name)
  if @winner is some(buyer) and listing.is_led_by(buyer) { @won[name] = listing }
}

// Closes the listings that were set aside, since there may be more of them than there are files to
// lock for the picture. Unlike closing.stet, this waits for a busy one and fails with any trouble,
// because the picture can't do without it. It leaves their results until the answer has been given.
pub fn Search.close_expired(edit self, edit store: Store) {
  expired = replace(edit @expired, [])
  for batch in expired.chunks(batch_size) {
    @close(edit store, batch) catch io.Error(error) {
      if error.reason is not :too_many or batch.size == 1 { fail error }
      for name in batch { @close(edit store, [name]) }
    }
  }
}

// Some may turn out to be open, since a bid can have extended them.
fn Search.close(edit self, edit store: Store, names: [Name]) {
  listings = store.locked_copy(names)  // This has others too, if it has had to finish a change.
  for name in names {
    listing = listings.get(name) else continue
    if listing.is_closed { @add_closed(name, listing) } else { @want(name) }
  }
}
