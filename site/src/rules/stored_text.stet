// The text that's kept in the browser, and what can still be read from it when it's damaged.
import json { Json, RawJson }
import ./shelf { Budget, Shelf }

// A garbled field's name would otherwise be skipped, and its choices lost without a word.
pub fn read_exactly<T: Json + Owned>(text: Str) -> T? {
  json.decode_strict<T>(text) catch _ { none }
}

// A shelf as it's stored, with its entries not yet read.
data Stored { budgets: List<RawJson> }
Stored is Json

pub fn shelf_text(shelf: Shelf) -> Text {
  entries = shelf.budgets.map(budget => json.encode_raw(budget)) + shelf.unreadable
  json.encode(Stored { budgets: entries })
}

pub fn read_shelf(text: Str) -> Shelf {
  if read_exactly<Shelf>(text) is some(sound) { return sound }
  match read_exactly<Stored>(text) {
    some(stored) => read_entries(stored.budgets)
    none => Shelf { budgets: salvage(text), unreadable: [json.encode_raw(text)] }
  }
}

fn read_entry(entry: RawJson) -> Budget? { read_exactly<Budget>(entry.text()) }

fn read_entries(entries: [RawJson]) -> Shelf {
  // No entry is lost, whatever is wrong with the others, and none is made up.
  claim every entry in entries {
    match read_entry(entry) {
      some(budget) => result.budgets.has(budget)
      none => result.unreadable.has(entry)
    }
  }

  claim result.budgets.size + result.unreadable.size == entries.size

  var shelf = Shelf { budgets: [] }
  for entry in entries {
    match read_entry(entry) {
      some(budget) => shelf.budgets.push(budget)
      none => shelf.unreadable.push(entry)
    }
  }

  shelf
}

// Finds the whole budgets in text that's been cut short or garbled. A name can't be mistaken for
// the start of one, since its quotes are escaped.
fn salvage(text: Str) -> List<Budget> {
  start = `{"name":`
  text.split_text(start).list()[1..].filter_map(rest => leading_budget(start + rest))
}

fn leading_budget(text: Str) -> Budget? {
  for end in 0..text.size {
    if text[end] == '}' and read_exactly<Budget>(text[..end + 1]) is some(budget) { return budget }
  }

  none
}

// The name of an entry that can't be read, if that much of it is left.
pub fn name_in(entry: RawJson) -> Text? {
  json.parse(entry.text()).at("name").text() catch _ { none }
}
