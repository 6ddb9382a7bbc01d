// The market's files, and the locks that let separate commands share them.
//
//     private/listings/NAME  a listing, with its maximums
//     private/locks/NAME     its lock, which is a separate file because a save replaces the listing
//     private/journal/NAME   a committed change that may not have reached all of its listings yet
//     results/NAME.txt       the public result of a closed listing
part store/journal, store/locks, store/opening, store/waits

import bytes { Bytes }
import file_changes
import file_details
import io
import system
import tasks
import unix { Process }
import ./listing { Listing }
import ./market { Listings, Market, Refusal, holds_ripple }
import ./values { Name }

// One command's hold on a market.
pub type Store {
  // This is kept open, so a command stays in one market even if that's renamed or its link is
  // repointed.
  folder: io.Folder,
  listings: io.Folder,  // Every command reads all of the open ones, so this is kept open too.
  locks: Text,          // These three are paths in the folder.
  journal: Text,
  results: Text,
  patience: Patience = Patience {},
  sales_pause: io.Lock? = none,
}

pub type Problem =
  | no_market(folder: Text)
  | busy(Name)
  | damaged(file: Text)
  | lost(Name)
  | inconsistent
  | maybe_saved(io.Error)  // The disk failed at the moment of the commit.

const private_mode = 0o600

// Listings are closed in batches, which share their syncs.
pub const batch_size = 128

// The listings that a command locks.
pub data Scope {
  names: List<Name>,
  has_ripple: Bool = false,   // Also lock every listing that a leader could move on to, and so on.
  has_waiters: Bool = false,  // Also lock the leads of the groups that wait for one with no bids.
  may_wait: Bool = true,      // Whether to wait for listings that other commands have locked.
}

pub Problem is Shown {
  fn text(self) -> Text {
    match self {
      :no_market(folder) => "there's no market in {folder}. The first `sell` makes one"
      :busy(name) => "{name} is busy, so nothing was done. Try again"
      :damaged(file) => "{file} is damaged"
      :lost(name) => "{name} is in a buyer's group, but its file has been removed"
      :inconsistent => "the listings' files contradict each other. Was only one of them restored?"
      :maybe_saved(error) => "this may or may not count, so check with `show`: {error}"
    }
  }
}

// Every listing. The journal is read first, since a new listing moves from there to its own file.
pub fn Store.listed_names(self) -> List<Name> {
  var names = @names_in_journal()
  names.extend(@saved_names())
  names.keys()
}

// Refuses a name that isn't listed, since locking it would leave a file for good. This needs no
// lock, as listings are only added. The journal is read first, as above.
pub fn Store.check_listed(self, names: [Name]) {
  journaled = @names_in_journal()
  for name in names {
    if not journaled.has(name) and not @listings.exists(name) { fail Refusal.unknown(name) }
  }
}

// The listings that need closing, a result or a repair. It takes no locks, so it's only a guess.
pub fn Store.overdue_names(self) -> List<Name> {
  var names = @names_in_journal()
  now = Clock.now()
  for name in @without_results(@saved_names()) {
    // One that can't be read is included, so that it's reported and the others still close.
    is_open = (@read_listing(name) is some(listing) and listing.is_open(now)) catch _ { false }
    if not is_open { names.add(name) }
  }

  names.keys().sorted()
}

// Every listing, but for a new one that's only in the journal.
pub fn Store.saved_names(self) -> List<Name> { only_names(@listings.list_names()) }

pub fn Store.without_results(self, names: [Name]) -> List<Name> {
  results = Set.of(@folder.list_names(@results) catch io.Error { reason: :missing, .. } { [] })
  names.filter(name => not results.has("{name}.txt"))
}

pub fn Store.has_result(self, name: Name) -> Bool { @folder.exists("{@results}/{name}.txt") }

// This needs no lock, since a closed listing never changes, and any command would write the same.
pub fn Store.publish(self, results: Map<Name, Text>) {
  if results.is_empty() { return }
  @folder.make_folders(@results)
  folder = @folder.subfolder(@results)
  file_changes.save_many(
    (edit batch) => for name, text in results {
      batch.stage(folder, "{name}.txt", file_changes.SaveOptions { mode: 0o644 }, add => add(text))
    }
  )
}

// Leaves out the hidden files of saves that are under way.
fn only_names(files: [Text]) -> List<Name> { files.filter_map(file => Name.of(file)) }

// Locks the listings, closes those that have expired, calls `act`, and commits what has changed.
pub fn Store.change<T: Owned>(
  edit self,
  scope: Scope,
  act: fn(edit Market, Moment) -> T fails Refusal,
) -> T {
  turn = @take_turn(scope)
  before = turn.market

  // The time is read under the locks, so it can't be from before another command's closing.
  now = Clock.now()
  var after = copy before
  after.close_expired(now)
  output = act(edit after, now) catch refusal {
    // A buyer has been told that it's too late, so that has to stay true if the clock is set back.
    @save_changes(before, after)
    fail refusal
  }

  @save_changes(before, after)
  output
}

// Expired listings are closed for good first, so that no later command can contradict the copy.
pub fn Store.locked_copy(edit self, names: [Name]) -> Listings {
  @change(Scope { names }, (edit market, _) => market.listings)
}

// Listings that are locked and up to date. The locks last until this is dropped.
type Turn { market: Market, locks: List<io.File> }

// What else has to be locked is only known for sure under the locks. If there's more, this lets go
// of them all and starts again, to keep to the order. The set only grows, so that comes to an end.
fn Store.take_turn(edit self, scope: Scope) -> Turn {
  claim if succeeds and scope.has_ripple { holds_ripple(result.market.listings, scope.names) }

  // Each listing that's returned or repaired was in the last set to be locked.
  claim if succeeds {
    last Store.lock_in_order(_, names, _) returned _ and is_within(result.market.listings, names)
  }

  claim before Store.apply(_, entry) {
    last Store.lock_in_order(_, names, _) returned _ and is_within(entry.listings, names)
  }

  claim before Store.apply(_, entry) { is_journaled(entry) }

  var wanted = Set.of(scope.names)

  // A look with no locks nearly always finds the whole set.
  if scope.has_ripple { _ = @load(edit wanted, scope) }
  loop {
    locked = copy wanted
    locks = @lock_in_order(locked, scope.may_wait)
    abandoned = @abandoned_entries(locked)
    for index, entry in abandoned {
      invariant every earlier in abandoned[..index] { is_within(earlier.listings, wanted) }

      wanted.extend(entry.listings.keys())
    }

    if not locked.has_all(wanted) { continue }

    for entry in abandoned {
      // Its author's save may not have reached the disk, and part of a change mustn't get there
      // first.
      @folder.save(@path_of(entry), bytes.encode(entry), private_mode)
      @apply(entry)
    }

    listings = @load(edit wanted, scope)
    if scope.has_waiters {
      awaited = scope.names.filter(name => listings.get(name)?.is_only_awaited() else false)
      wanted.extend(@leads_waiting_for(awaited))
    }

    if not locked.has_all(wanted) { continue }
    market = Market.of(listings) else fail Problem.inconsistent
    return Turn { market, locks }
  }
}

// The listings whose leaders are waiting for any of the items, which have to be locked already. No
// group can then move or change, since that takes the locks of all its items. The journal is read
// first, since an earlier change may still move from there to the listings' files.
fn Store.leads_waiting_for(self, items: [Name]) -> List<Name> {
  if items.is_empty() { return [] }
  var leads = @journaled_listings()
    .filter_map((name, listing) => if waits_for(listing, items) { some(name) } else { none })
  for name in @without_results(@saved_names()) {
    if @read_listing(name) is some(listing) and waits_for(listing, items) { leads.push(name) }
  }

  leads
}

fn waits_for(listing: Listing, items: [Name]) -> Bool {
  not listing.is_closed and listing.later_items().any(later => items.has(later))
}

// Holds back the sales that haven't yet begun, if it can, by locking the folder of listings. That
// only helps a reader to catch up with them, and no rule depends on it.
pub fn Store.pause_sales(edit self) {
  if @sales_pause is none { @sales_pause = @lock_sales(:to_pause_sales, shared: false) }
}

pub fn Store.resume_sales(edit self) { @sales_pause = none }

// A sale lets go at once, so that overlapping sales can't keep a pause from starting. If its time
// runs out, it goes on anyway.
pub fn Store.wait_while_sales_are_paused(edit self) {
  _ = @lock_sales(:for_pause_to_end, shared: true)
}

// Reads those of the listings that exist, and adds to `names` any others that the scope takes in.
fn Store.load(self, edit names: Set<Name>, scope: Scope) -> Map<Name, Listing> {
  claim if succeeds and scope.has_ripple { holds_ripple(result, scope.names) }
  claim if succeeds { is_within(result, names) }

  var listings = Map<Name, Listing>(), unread = names.keys()
  while unread.pop() is some(name) {
    invariant is_within(listings, names) and every other in unread { names.has(other) }
    invariant is_pending(names, listings, unread, scope.names)
    invariant not scope.has_ripple or has_groups(names, listings)

    listing = @read_listing(name) else {
      if scope.names.has(name) { continue }
      fail Problem.lost(name)
    }

    if scope.has_ripple and not listing.is_closed and listing.lead is some(lead) {
      for index, other in lead.bid.group {
        invariant is_within(listings, names)
          and names.has(name)
          and every later in unread { names.has(later) }
        invariant every wanted in names {
          wanted == name or listings.has(wanted) or unread.has(wanted) or scope.names.has(wanted)
        }

        invariant has_groups(names, listings)
          and every member in lead.bid.group[..index] { names.has(member) }

        if not names.has(other) {
          names.add(other)
          unread.push(other)
        }
      }
    }

    listings[name] = listing
  }

  listings
}

spec fn is_within(listings: Listings, names: Set<Name>) -> Bool {
  every name, _ in listings { names.has(name) }
}

// Whether each name has been read, is still to be read, or is one that may be missing.
spec fn is_pending(names: Set<Name>, listings: Listings, unread: [Name], named: [Name]) -> Bool {
  every name in names { listings.has(name) or unread.has(name) or named.has(name) }
}

spec fn has_groups(names: Set<Name>, listings: Listings) -> Bool {
  every _, listing in listings {
    if not listing.is_closed and listing.lead is some(lead) {
      every member in lead.bid.group { names.has(member) }
    }
  }
}

// Without its lock, a listing that isn't closed may be out of date.
pub fn Store.read_listing(self, name: Name) -> Listing? {
  saved = @read_listing_file(name) catch io.Error { reason: :missing, .. } { return none }
  if bytes.try_decode<Listing>(saved) is some(listing) and not listing.is_damaged(name) {
    return listing
  }

  fail Problem.damaged(@listings.name_of(name))
}

// It may be a link to a file beside it, which an open folder wouldn't follow.
fn Store.read_listing_file(self, name: Name) -> List<u8> {
  @listings.read(name) catch io.Error { reason: :link, .. } {
    @listings.read(system.decode_file_name(file_details.link_target_in(@listings, name)))
  }
}
