// Commits a change, and finishes one whose author has died.
//
// A change is committed by saving one journal entry with the new state of all its listings. Its
// author holds their locks until the entry is removed. So if a command finds an entry for a listing
// that it has locked, the author has died, and that command finishes the change before it goes on.
part of store

data Entry { listings: Map<Name, Listing> }

Entry is Bytes { is_saved = true }

fn Store.save_changes(self, before: Market, after: Market) {
  claim before Store.apply(_, entry) { is_journaled(entry) }

  // One entry has the new state of every listing that changed.
  claim before Store.apply(_, entry) {
    every name, listing in after.listings {
      before.listings.get(name) == listing or entry.listings.get(name) == listing
    }
  }

  // It succeeds without an entry only if nothing changed.
  claim if succeeds {
    Store.apply called
      or every name, listing in after.listings { before.listings.get(name) == listing }
  }

  var changed = Map<Name, Listing>()
  for name, listing in after.listings {
    if before.listings.get(name) != listing { changed[name] = listing }
  }

  if changed.is_empty() { return }
  entry = Entry { listings: changed }
  path = @path_of(entry)
  @folder.save(path, bytes.encode(entry), private_mode) catch e {
    is_absent = (not @folder.exists(path)) catch _ { false }
    if is_absent { fail e }
    fail Problem.maybe_saved(e)
  }

  // The change counts from here on, so a failure mustn't be reported as if it didn't.
  @apply(entry) catch e {
    Log.line("lastbid: saved, but a later command has to finish it: {e}")
  }
}

// Whether the last save was of this whole entry, was private and durable, and succeeded. The mode
// is spelled out, so that a slip in `private_mode` can't change this too.
spec fn is_journaled(entry: Entry) -> Bool {
  last io.Folder.save(_, _, saved, mode, durable) returned _
    and saved == bytes.encode(entry)
    and mode == 0o600
    and durable
}

// An entry is named for its first listing, whose lock keeps anyone else from using that name.
fn Store.path_of(self, entry: Entry) -> Text {
  first = entry.listings.keys().min() else panic("an entry has a listing")
  "{@layout.journal}/{first}"
}

// An entry has to be applied with no more open files than it took to commit it. Otherwise no
// command under the same limit could ever finish it.
fn Store.apply(self, entry: Entry) {
  @save_in_batches(entry.listings) catch io.Error { reason: :too_many, .. } {
    for name, listing in entry.listings {
      @listings.save(name, bytes.encode(listing), private_mode)
    }
  }

  @folder.remove(@path_of(entry))
}

// A batch shares its syncs, but keeps up to 200 files open.
fn Store.save_in_batches(self, listings: Listings) {
  file_changes.save_many(
    (edit batch) => for name, listing in listings {
      batch.stage(@listings, name, file_changes.SaveOptions {}, add => add(bytes.encode(listing)))
    }
  )
}

fn Store.abandoned_entries(self, locked: Set<Name>) -> List<Entry> {
  // Otherwise a power cut could bring back an entry whose author died just after removing it.
  claim if succeeds { io.Folder.sync returned _ }

  @folder.sync(@layout.journal)
  @read_journal().filter(entry => entry.listings.any((name, _) => locked.has(name)))
}

// The listings of each change that's committed but not finished. This is only a guess too.
pub fn Store.unfinished_changes(self) -> List<List<Name>> {
  @read_journal().map(entry => entry.listings.keys())
}

// The new state of each listing in those changes.
pub fn Store.journaled_listings(self) -> Listings {
  var listings = Map<Name, Listing>()
  for entry in @read_journal() {
    for name, listing in entry.listings { listings[name] = listing }
  }

  listings
}

fn Store.names_in_journal(self) -> Set<Name> {
  Set.of(@read_journal().flat_map(entry => entry.listings.keys()))
}

fn Store.read_journal(self) -> List<Entry> {
  var entries = List<Entry>()
  for name in only_names(@folder.list_names(@layout.journal)) {
    path = "{@layout.journal}/{name}"
    saved = @folder.read(path) catch io.Error { reason: :missing, .. } { continue }
    entries.push(bytes.try_decode<Entry>(saved) else fail Problem.damaged(@folder.name_of(path)))
  }

  entries
}
