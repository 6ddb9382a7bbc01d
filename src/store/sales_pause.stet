// Lets a reader hold back the sales that haven't yet begun, so that it can catch up with them. No
// rule depends on it.
part of store

// If the pause can't start soon, the reader goes on without it.
pub fn Store.pause_sales(edit self) {
  if @sales_pause is none { @sales_pause = @lock_sales(:to_pause_sales, shared: false) }
}

pub fn Store.resume_sales(edit self) { @sales_pause = none }

// A sale lets go at once, so that overlapping sales can't keep a pause from starting. If its time
// runs out, it goes on anyway.
pub fn Store.wait_while_sales_are_paused(edit self) {
  _ = @lock_sales(:for_pause_to_end, shared: true)
}
