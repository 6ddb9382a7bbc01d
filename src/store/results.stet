// The public results of closed listings.
part of store

pub fn Store.without_results(self, names: [Name]) -> List<Name> {
  results =
    Set.of(@folder.list_names(@layout.results) catch io.Error { reason: :missing, .. } { [] })
  names.filter(name => not results.has("{name}.txt"))
}

pub fn Store.has_result(self, name: Name) -> Bool { @folder.exists("{@layout.results}/{name}.txt") }

// This needs no lock, since a closed listing never changes, and any command would write the same.
pub fn Store.publish(self, results: Map<Name, Text>) {
  if results.is_empty() { return }
  @folder.make_folders(@layout.results)
  folder = @folder.subfolder(@layout.results)
  file_changes.save_many(
    (edit batch) => for name, text in results {
      batch.stage(folder, "{name}.txt", file_changes.SaveOptions { mode: 0o644 }, add => add(text))
    }
  )
}
