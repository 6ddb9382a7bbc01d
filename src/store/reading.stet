// Finds and reads listings, with no locks.
part of store

// Every listing. The journal is read first, since a new listing moves from there to its own file.
pub fn Store.listed_names(self) -> List<Name> {
  var names = @names_in_journal()
  names.extend(@saved_names())
  names.keys()
}

// Refuses a name that isn't listed, since locking it would leave a file for good. This needs no
// lock, as listings are only added. The journal is read first, as above.
pub fn Store.check_listed(self, names: [Name]) {
  journaled = @names_in_journal()
  for name in names {
    if not journaled.has(name) and not @listings.exists(name) { fail Refusal.unknown(name) }
  }
}

// The listings that need closing, a result or a repair. It takes no locks, so it's only a guess.
pub fn Store.overdue_names(self) -> List<Name> {
  var names = @names_in_journal()
  now = Clock.now()
  for name in @without_results(@saved_names()) {
    // One that can't be read is included, so that it's reported and the others still close.
    is_open = (@read_listing(name) is some(listing) and listing.is_open(now)) catch _ { false }
    if not is_open { names.add(name) }
  }

  names.keys().sorted()
}

// Every listing, but for a new one that's only in the journal.
pub fn Store.saved_names(self) -> List<Name> { only_names(@listings.list_names()) }

// Leaves out the hidden files of saves that are under way.
fn only_names(files: [Text]) -> List<Name> { files.filter_map(file => Name.of(file)) }

// Without its lock, a listing that isn't closed may be out of date.
pub fn Store.read_listing(self, name: Name) -> Listing? {
  saved = @read_listing_file(name) catch io.Error { reason: :missing, .. } { return none }
  if bytes.try_decode<Listing>(saved) is some(listing) and not listing.is_damaged(name) {
    return listing
  }

  fail Problem.damaged(@listings.name_of(name))
}

// This program never makes a listing's file a link. Whoever runs the market might, by hand, to
// point it at a copy beside it, and test/unfinished.py does, since a link can be read but not saved
// over. Older programs followed such a link, and an open folder wouldn't, so this does it for the
// folder.
fn Store.read_listing_file(self, name: Name) -> List<u8> {
  @listings.read(name) catch io.Error { reason: :link, .. } {
    @listings.read(system.decode_file_name(file_details.link_target_in(@listings, name)))
  }
}
