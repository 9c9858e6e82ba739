// The saved budgets, which are kept in the browser.
import json { RawJson }
import storage
import ../rules/examples
import ../rules/shelf { Budget, Shelf }

const storage_key = "budgets"

// This is never none, or the examples would take the place of a damaged shelf.
fn read_shelf(text: Str) -> Shelf? { shelf.from_stored(text) }

fn write_shelf(it: Shelf) -> Text { it.to_stored() }

live store =
  storage.slot(storage_key, examples.first_shelf(), from_text: read_shelf, to_text: write_shelf)

pub live budgets = @store.value.budgets
pub live unreadable = @store.value.unreadable

pub fn read_again() { @store.read_again() }

pub fn has(name: Str) -> Bool { @store.value.has(name) }

pub fn named(name: Str) -> Budget? { @store.value.named(name) }

// It's `outdated` if another tab has changed what the name holds, and `refused` if the browser
// won't store it.
pub type Saving = done | outdated | refused

pub fn save(budget: Budget, replacing: Budget?) -> Saving {
  proved require not shelf.is_desk_name(budget.name)

  @store.read_again()
  var next = copy @store.value
  if not next.save(budget, replacing) { return :outdated }
  if write(next) { :done } else { :refused }
}

pub fn delete(budget: Budget) -> Bool { change(it => it.delete(budget)) }

pub fn delete_unreadable(entries: [RawJson]) -> Bool { change(it => it.delete_unreadable(entries)) }

fn change(make_change: fn(edit Shelf)) -> Bool {
  @store.read_again()
  var next = copy @store.value
  make_change(edit next)
  write(next)
}

// Returns false if the browser refuses to store the change. The slot's own `change` would keep it
// in memory even then, and the page would list a budget that the next visit won't find.
fn write(next: Shelf) -> Bool {
  is_stored = Storage.set(:local, storage_key, write_shelf(next))
  @store.read_again()
  is_stored
}
