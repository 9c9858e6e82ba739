// The saved budgets, which are kept in the browser.
import json { RawJson }
import storage
import ../rules/examples
import ../rules/shelf { Budget, Shelf }

// This is never none, or the examples would take the place of a damaged shelf.
fn read_shelf(text: Str) -> Shelf? { shelf.from_stored(text) }

fn write_shelf(it: Shelf) -> Text { it.to_stored() }

live store = storage.slot(
  "budgets",
  examples.first_shelf(),
  from_text: read_shelf,
  to_text: write_shelf,
  shows_notice: false,
)

pub live budgets = @store.value.budgets
pub live unreadable = @store.value.unreadable

pub fn has(name: Str) -> Bool { @store.value.has(name) }

pub fn save(budget: Budget) -> Bool { change(it => it.save(budget)) }

pub fn remove(budget: Budget) -> Bool { change(it => it.remove(budget)) }

pub fn discard(entries: [RawJson]) -> Bool { change(it => it.discard(entries)) }

// Returns false if the browser refuses to store the change. It's then taken back, so that the page
// lists only what the next visit will find.
fn change(make_change: pure fn(edit Shelf)) -> Bool {
  before = @store.change(it => {
    found = copy it
    make_change(edit it)
    found
  })

  if not @store.has_failed { return true }
  @store.set(before)
  false
}
