// The saved budgets, which are kept in the browser.
import json { RawJson }
import storage
import ../rules/examples
import ../rules/shelf { Budget, Shelf }

// This is never none, or the examples would take the place of a damaged shelf.
fn read_shelf(text: Str) -> Shelf? { shelf.from_stored(text) }

fn write_shelf(it: Shelf) -> Text { it.to_stored() }

live store =
  storage.slot("budgets", examples.first_shelf(), from_text: read_shelf, to_text: write_shelf)

pub live budgets = @store.value.budgets
pub live unreadable = @store.value.unreadable
pub live has_failed = @store.has_failed

pub fn has(name: Str) -> Bool { @store.value.has(name) }

pub fn save(budget: Budget) { @store.change(it => it.save(budget)) }

pub fn remove(name: Str) { @store.change(it => it.remove(name)) }

pub fn discard(entries: [RawJson]) { @store.change(it => it.discard(entries)) }
