// The market's files, and the locks that let separate commands share them.
//
//     private/listings/NAME  a listing, with its maximums
//     private/locks/NAME     its lock, which is a separate file because a save replaces the listing
import bytes
import file_changes
import io
import ./listing { Listing }
import ./market { Market, Refusal }
import ./values { Name }

pub type Store { folder: Path }

pub type Problem = no_market(folder: Text) | busy(Name) | damaged(file: Text)

// Opens a market, and makes its folders if they're missing.
pub fn create(folder: Path) -> Store {
  io.make_folders(folder)
  io.make_private_folders("{folder}/private")
  io.make_private_folders("{folder}/private/locks")
  io.make_private_folders("{folder}/private/listings")  // Last, since `open` looks for this one.
  Store { folder }
}

pub fn open(folder: Path) -> Store {
  if not io.exists("{folder}/private/listings") { fail Problem.no_market("{folder}") }
  Store { folder }
}

pub fn Store.listing_names(self) -> List<Name> { names_in("{@folder}/private/listings") }

// Leaves out the hidden files of saves that are under way.
fn names_in(folder: Path) -> List<Name> { io.list_names(folder).filter_map(name => Name.of(name)) }

// Locks the named listings, closes those that have expired, calls `act`, and saves what has
// changed. Fails with :busy if another command holds one of the locks for longer than `wait`.
pub fn Store.change(
  self,
  names: [Name],
  wait: Duration,
  act: fn(edit Market, Moment) -> Text fails Refusal,
) -> Text {
  wanted = Set.of(names)
  _locks = @lock_in_order(wanted, wait)
  before = Market.of(@load(wanted))

  // The time is read under the locks, so it can't be from before another command's closing.
  now = Clock.now()
  var after = copy before
  after.close_expired(now)
  output = act(edit after, now) catch refusal {
    // A buyer has been told that it's too late, so that has to stay true if the clock is set back.
    @save_changes(before, after)
    fail refusal
  }

  @save_changes(before, after)
  output
}

fn Store.save_changes(self, before: Market, after: Market) {
  var changed = Map<Name, Listing>()
  for name, listing in after.listings {
    if before.listings.get(name) != listing { changed[name] = listing }
  }

  if not changed.is_empty() { @save_listings(changed) }
}

// Every command takes its locks in order of name, so no two can each wait for the other.
fn Store.lock_in_order(self, names: Set<Name>, wait: Duration) -> List<io.Lock> {
  var locks = List<io.Lock>()
  for name in names.keys().sorted() {
    lock = io.lock("{@folder}/private/locks/{name}", wait) catch io.Error { reason: :busy, .. } {
      fail Problem.busy(name)
    }

    locks.push(lock)
  }

  locks
}

fn Store.load(self, names: Set<Name>) -> Map<Name, Listing> {
  var listings = Map<Name, Listing>()
  for name in names {
    if @read_listing(name) is some(listing) { listings[name] = listing }
  }

  listings
}

fn Store.read_listing(self, name: Name) -> Listing? {
  path: Path = "{@folder}/private/listings/{name}"
  saved = io.read(path) catch io.Error { reason: :missing, .. } { return none }
  listing = bytes.try_decode<Listing>(saved) else fail Problem.damaged("{path}")
  listing
}

fn Store.save_listings(self, listings: Map<Name, Listing>) {
  folder = io.Folder.open_to_edit("{@folder}/private/listings")
  file_changes.save_many(
    (edit batch) => for name, listing in listings {
      batch.stage(folder, name, file_changes.SaveOptions {}, add => add(bytes.encode(listing)))
    }
  )
}
