// Opens a market's folder. Nothing else uses its path, which may later lead to another market.
part of store

// The paths of the folders in a market.
data Layout { locks: Text, journal: Text, listings: Text, results: Text }

// Opens a market, and makes its folders if they're missing.
pub fn create(path: Path) -> Store {
  folder = io.Folder.open_or_create(path)
  layout = Layout.of(folder, path)
  make_private(folder)

  // The listings are last, since `open` looks for those.
  for inner in [layout.locks, layout.journal, layout.listings] {
    folder.make_folders(inner, mode: 0o700)
  }

  Store.of(folder, layout)
}

pub fn open(path: Path) -> Store {
  {
    folder = io.Folder.open_to_edit(path)
    layout = Layout.of(folder, path)
    Store.of(folder, layout)
  } catch io.Error { reason: :missing | :not_folder, .. } {
    fail Problem.no_market("{path}")
  }
}

fn Store.of(take folder: io.Folder, take layout: Layout) -> Store {
  listings = folder.subfolder(layout.listings)
  Store { folder, listings, layout }
}

fn Layout.of(folder: io.Folder, path: Path) -> Layout {
  private = followed(folder, path, "private", "{path}/private")
  Layout {
    locks: followed(folder, path, "{private}/locks", "{path}/private/locks"),
    journal: followed(folder, path, "{private}/journal", "{path}/private/journal"),
    listings: followed(folder, path, "{private}/listings", "{path}/private/listings"),
    results: followed(folder, path, "results", "{path}/results"),
  }
}

// An open folder follows no links, so this finds where in the market a link at `name` leads. One
// that leads nowhere or out of the market is left as it is, and fails whatever needs it.
fn followed(folder: io.Folder, path: Path, name: Str, link: Path) -> Text {
  if folder.stat(name)?.kind != :link { return name }
  (top, target) = (io.real_path(path), io.real_path(link)) catch _ { return name }
  if not (io.stat(path) is some(found) and folder.stat()?.is_same_file(found) == true) {
    fail folder.error("", :changed)
  }

  target.strip_prefix("{top}/") else name
}

// If it's there already, this refuses one that another user may have planted, and warns of one
// that's open to them.
fn make_private(folder: io.Folder) {
  if folder.stat("private")?.kind != :link { folder.make_folders("private", mode: 0o700) }
  private = file_details.metadata_in(folder, "private") else fail folder.error("private", :missing)
  is_shared = (file_details.metadata_of(folder).mode & 0o022) != 0
  if is_shared and (private.kind is :link or private.user != Process.user()) {
    fail folder.error("private", :denied)
  }

  if private.kind is :folder and (private.mode & 0o077) != 0 {
    Log.line("lastbid: {folder.name_of("private")} is open to other users. Run chmod 700 on it")
  }
}
