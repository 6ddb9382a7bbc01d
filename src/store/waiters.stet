// The search that only `withdraw` needs, for the groups that are waiting for its listing. A listing
// doesn't record which those are, since each group is stored in the listing that it leads.
part of store

// The listings whose leaders are waiting for any of the named items that has no bids. Those have to
// be among the `locked` ones. No such group can then move or change, since that takes the locks of
// all its items. The journal is read first, since an earlier change may still move from there to
// the listings' files.
fn Store.leads_waiting_for(self, names: [Name], locked: Listings) -> List<Name> {
  items = names.filter(name => locked.get(name)?.is_only_awaited() else false)
  if items.is_empty() { return [] }
  var leads = @journaled_listings()
    .filter_map((name, listing) => if waits_for(listing, items) { some(name) } else { none })
  for name in @without_results(@saved_names()) {
    if @read_listing(name) is some(listing) and waits_for(listing, items) { leads.push(name) }
  }

  leads
}

fn waits_for(listing: Listing, items: [Name]) -> Bool {
  not listing.is_closed and listing.later_items().any(later => items.has(later))
}
