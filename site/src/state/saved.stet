// The saved budgets, which are kept in the browser.
import json { RawJson }
import storage
import ../rules/budget_names { is_desk_name }
import ../rules/examples
import ../rules/shelf { Budget, Shelf }
import ../rules/stored_text { shelf_text }

const storage_key = "budgets"

// This is never none, or the examples would take the place of a damaged shelf.
fn read_shelf(text: Str) -> Shelf? { stored_text.read_shelf(text) }

live store =
  storage.slot(storage_key, examples.first_shelf(), from_text: read_shelf, to_text: shelf_text)

pub live budgets = @store.value.budgets
pub live unreadable = @store.value.unreadable

pub fn read_again() { @store.read_again() }

pub fn has(name: Str) -> Bool { @store.value.has(name) }

pub fn named(name: Str) -> Budget? { @store.value.named(name) }

// A save is `outdated` if another tab has changed what the name holds. Any change is `refused` if
// the browser won't store it.
pub type Outcome = done | outdated | refused

pub fn save(budget: Budget, replacing: Budget?) -> Outcome {
  proved require not is_desk_name(budget.name)

  change(it => it.save(budget, replacing))
}

pub fn delete(budget: Budget) -> Outcome {
  change(it => {
    it.delete(budget)
    true
  })
}

pub fn delete_unreadable(entries: [RawJson]) -> Outcome {
  change(it => {
    it.delete_unreadable(entries)
    true
  })
}

// Changes the newest shelf, unless `try_change` returns false. The slot's own `change` would keep a
// refused change in memory, and the page would list a budget that the next visit won't find.
fn change(try_change: fn(edit Shelf) -> Bool) -> Outcome {
  @store.read_again()
  var next = copy @store.value
  if not try_change(edit next) { return :outdated }
  is_stored = Storage.set(:local, storage_key, shelf_text(next))
  @store.read_again()
  if is_stored { :done } else { :refused }
}
