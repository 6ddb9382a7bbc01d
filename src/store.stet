// The market's files, and the locks that let separate commands share them.
//
//     private/listings/NAME  a listing, with its maximums
//     private/locks/NAME     its lock, which is a separate file because a save replaces the listing
//     private/journal/NAME   a committed change that may not have reached all of its listings yet
//     results/NAME.txt       the public result of a closed listing
//
// This file has the turn in which a command locks, loads and changes its listings. Each of the
// store's other jobs has a part.
part store/journal, store/locks, store/opening, store/reading, store/results, store/sales_pause
part store/waiters, store/waits

import bytes { Bytes }
import file_changes
import file_details
import io
import system
import tasks
import unix { Process }
import ./listing { Listing }
import ./market { Listings, Market, Refusal, holds_ripple }
import ./values { Name }

// One command's hold on a market.
pub type Store {
  // This is kept open, so a command stays in one market even if that's renamed or its link is
  // repointed.
  folder: io.Folder,
  listings: io.Folder,  // Every command reads all of the open ones, so this is kept open too.
  layout: Layout,
  patience: Patience = Patience {},
  sales_pause: io.Lock? = none,
}

pub type Problem =
  | no_market(folder: Text)
  | busy(Name)
  | damaged(file: Text)
  | lost(Name)
  | inconsistent
  | maybe_saved(io.Error)  // The disk failed at the moment of the commit.

pub Problem is Shown {
  fn text(self) -> Text {
    match self {
      :no_market(folder) => "there's no market in {folder}. The first `sell` makes one"
      :busy(name) => "{name} is busy, so nothing was done. Try again"
      :damaged(file) => "{file} is damaged"
      :lost(name) => "{name} is in a buyer's group, but its file has been removed"
      :inconsistent => "the listings' files contradict each other. Was only one of them restored?"
      :maybe_saved(error) => "this may or may not count, so check with `show`: {error}"
    }
  }
}

const private_mode = 0o600

// Listings are closed in batches, which share their syncs.
pub const batch_size = 128

// The listings that a command locks.
pub data Scope {
  names: List<Name>,
  has_ripple: Bool = false,   // Also lock every listing that a leader could move on to, and so on.
  has_waiters: Bool = false,  // Also lock the leads of the groups that wait for one with no bids.
  may_wait: Bool = true,      // Whether to wait for listings that other commands have locked.
}

// Locks the listings, closes those that have expired, calls `act`, and commits what has changed.
pub fn Store.change<T: Owned>(
  edit self,
  scope: Scope,
  act: fn(edit Market, Moment) -> T fails Refusal,
) -> T {
  turn = @take_turn(scope)
  before = turn.market

  // The time is read under the locks, so it can't be from before another command's closing.
  now = Clock.now()
  var after = copy before
  after.close_expired(now)
  output = act(edit after, now) catch refusal {
    // A buyer has been told that it's too late, so that has to stay true if the clock is set back.
    @save_changes(before, after)
    fail refusal
  }

  @save_changes(before, after)
  output
}

// Expired listings are closed for good first, so that no later command can contradict the copy.
pub fn Store.locked_copy(edit self, names: [Name]) -> Listings {
  @change(Scope { names }, (edit market, _) => market.listings)
}

// Listings that are locked and up to date. The locks last until this is dropped.
type Turn { market: Market, locks: List<io.File> }

// What else has to be locked is only known for sure under the locks. If there's more, this lets go
// of them all and starts again, to keep to the order. The set only grows, so that comes to an end.
fn Store.take_turn(edit self, scope: Scope) -> Turn {
  claim if succeeds and scope.has_ripple { holds_ripple(result.market.listings, scope.names) }

  // Each listing that's returned or repaired was in the last set to be locked.
  claim if succeeds {
    last Store.lock_in_order(_, names, _) returned _ and is_within(result.market.listings, names)
  }

  claim before Store.apply(_, entry) {
    last Store.lock_in_order(_, names, _) returned _ and is_within(entry.listings, names)
  }

  claim before Store.apply(_, entry) { is_journaled(entry) }

  var wanted = Set.of(scope.names)

  // A look with no locks nearly always finds the whole set.
  if scope.has_ripple { _ = @load(edit wanted, scope) }
  loop {
    locked = copy wanted
    locks = @lock_in_order(locked, scope.may_wait)
    abandoned = @abandoned_entries(locked)
    for index, entry in abandoned {
      invariant every earlier in abandoned[..index] { is_within(earlier.listings, wanted) }

      wanted.extend(entry.listings.keys())
    }

    if not locked.has_all(wanted) { continue }

    for entry in abandoned {
      // Its author's save may not have reached the disk, and part of a change mustn't get there
      // first.
      @folder.save(@path_of(entry), bytes.encode(entry), private_mode)
      @apply(entry)
    }

    listings = @load(edit wanted, scope)
    if scope.has_waiters { wanted.extend(@leads_waiting_for(scope.names, listings)) }
    if not locked.has_all(wanted) { continue }
    market = Market.of(listings) else fail Problem.inconsistent
    return Turn { market, locks }
  }
}

// Reads those of the listings that exist, and adds to `names` any others that the scope takes in.
fn Store.load(self, edit names: Set<Name>, scope: Scope) -> Map<Name, Listing> {
  claim if succeeds and scope.has_ripple { holds_ripple(result, scope.names) }
  claim if succeeds { is_within(result, names) }

  var listings = Map<Name, Listing>(), unread = names.keys()
  while unread.pop() is some(name) {
    invariant is_within(listings, names) and every other in unread { names.has(other) }
    invariant is_pending(names, listings, unread, scope.names)
    invariant not scope.has_ripple or has_groups(names, listings)

    listing = @read_listing(name) else {
      if scope.names.has(name) { continue }
      fail Problem.lost(name)
    }

    if scope.has_ripple and not listing.is_closed and listing.lead is some(lead) {
      for index, other in lead.bid.group {
        invariant is_within(listings, names)
          and names.has(name)
          and every later in unread { names.has(later) }
        invariant every wanted in names {
          wanted == name or listings.has(wanted) or unread.has(wanted) or scope.names.has(wanted)
        }

        invariant has_groups(names, listings)
          and every member in lead.bid.group[..index] { names.has(member) }

        if not names.has(other) {
          names.add(other)
          unread.push(other)
        }
      }
    }

    listings[name] = listing
  }

  listings
}

spec fn is_within(listings: Listings, names: Set<Name>) -> Bool {
  every name, _ in listings { names.has(name) }
}

// Whether each name has been read, is still to be read, or is one that may be missing.
spec fn is_pending(names: Set<Name>, listings: Listings, unread: [Name], named: [Name]) -> Bool {
  every name in names { listings.has(name) or unread.has(name) or named.has(name) }
}

spec fn has_groups(names: Set<Name>, listings: Listings) -> Bool {
  every _, listing in listings {
    if not listing.is_closed and listing.lead is some(lead) {
      every member in lead.bid.group { names.has(member) }
    }
  }
}
