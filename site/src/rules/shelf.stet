// The budgets that have been saved under names.
import json { Json, RawJson }
import unicode
import ./plan { Plan }

pub data Budget { key name: Text, plan: Plan }
pub Budget is Json

// The stress test lists the plan on the desk under this name, among the saved budgets.
pub const desk_name = "On your desk"

// What can't be read is kept, and stored again with the budgets, since it may yet be mended.
pub data Shelf { budgets: List<Budget>, unreadable: List<RawJson> = [] }

pub Shelf is Json {
  is_saved = true
  skip unreadable
}

// A shelf as it's stored, with its entries not yet read.
data Stored { budgets: List<RawJson> }
Stored is Json

// Names are the same if they have the same words, whatever their case and however they're spaced.
fn name_key(name: Str) -> Text { unicode.name_key(unicode.words(name).join(" ")) }

fn Budget.is_named(self, name: Str) -> Bool { name_key(@name) == name_key(name) }

pub fn is_desk_name(name: Str) -> Bool { name_key(name) == name_key(desk_name) }

pub fn Shelf.has(self, name: Str) -> Bool { @budgets.any(budget => budget.is_named(name)) }

// Earlier versions saved names that differ only in their spacing. Of those, this prefers the one
// that's spaced like `name`, so that a save never leaves two that are spelled alike.
fn Shelf.place_of(self, name: Str) -> Size? {
  claim (result is none) == not @has(name)
  claim if result is some(place) { place < @budgets.size and @budgets[place].is_named(name) }

  spelling = unicode.name_key(name)
  @budgets.find_where(it => it.is_named(name) and unicode.name_key(it.name) == spelling)
    else @budgets.find_where(it => it.is_named(name))
}

// The budget that saving under this name would replace.
pub fn Shelf.named(self, name: Str) -> Budget? {
  claim (result is none) == not @has(name)
  claim if result is some(found) { @budgets.has(found) and found.is_named(name) }

  @budgets[try @place_of(name)]
}

// `replacing` is the budget that the officer has agreed to lose, if any. Returns false if that
// isn't what the name holds by now.
pub fn Shelf.save(edit self, budget: Budget, replacing: Budget?) -> Bool {
  proved require not is_desk_name(budget.name)
  claim result == ((old self).named(budget.name) == replacing)
  claim if result { @budgets.has(budget) } else { identical(self, old self) }
  claim every i, other in old @budgets { other.is_named(budget.name) or @budgets.get(i) == other }
  claim @budgets.size == (old @budgets).size + if result and replacing is none { 1 } else { 0 }
  claim @unreadable == old @unreadable

  // No other budget is ever lost, not even one with the same name.
  claim every i, other in old @budgets { replacing == other or @budgets.get(i) == other }

  // It never replaces more than one, even of two that are alike in every way.
  claim every later in 0..(old @budgets).size {
    every earlier in 0..later {
      @budgets.get(earlier) == (old @budgets)[earlier]
        or @budgets.get(later) == (old @budgets)[later]
    }
  }

  // Whatever is saved can be told from the desk.
  claim every it in @budgets { (old @budgets).has(it) or not it.is_named(desk_name) }

  if @named(budget.name) != replacing { return false }
  match @place_of(budget.name) {
    some(place) => @budgets[place] = budget
    none => @budgets.push(budget)
  }

  true
}

// It takes the whole budget that the officer chose, since its name may hold other work by now.
pub fn Shelf.delete(edit self, chosen: Budget) {
  claim every other in old @budgets { other == chosen or @budgets.has(other) }
  claim @unreadable == old @unreadable

  // One deletion never costs the officer two budgets.
  spec removed = if (old @budgets).has(chosen) { 1 } else { 0 }
  claim @budgets.size == (old @budgets).size - removed
  claim @budgets.count(it => it == chosen) == (old @budgets).count(it => it == chosen) - removed

  if @budgets.find(chosen) is some(place) { _ = @budgets.remove(place) }
}

pub fn Shelf.delete_unreadable(edit self, entries: [RawJson]) {
  claim every entry in old @unreadable { @unreadable.has(entry) == not entries.has(entry) }
  claim @budgets == old @budgets

  @unreadable.retain(entry => not entries.has(entry))
}

pub fn Shelf.to_stored(self) -> Text {
  json.encode(Stored { budgets: @budgets.map(budget => json.encode_raw(budget)) + @unreadable })
}

// A garbled field's name would otherwise be skipped, and its choices lost without a word.
pub fn read_exactly<T: Json + Owned>(text: Str) -> T? {
  json.decode_strict<T>(text) catch _ { none }
}

pub fn from_stored(text: Str) -> Shelf {
  if read_exactly<Shelf>(text) is some(sound) { return sound }
  match read_exactly<Stored>(text) {
    some(stored) => read_entries(stored.budgets)
    none => Shelf { budgets: salvage(text), unreadable: [json.encode_raw(text)] }
  }
}

fn read_entry(entry: RawJson) -> Budget? { read_exactly<Budget>(entry.text()) }

fn read_entries(entries: [RawJson]) -> Shelf {
  // No entry is lost, whatever is wrong with the others, and none is made up.
  claim every entry in entries {
    match read_entry(entry) {
      some(budget) => result.budgets.has(budget)
      none => result.unreadable.has(entry)
    }
  }

  claim result.budgets.size + result.unreadable.size == entries.size

  var shelf = Shelf { budgets: [] }
  for entry in entries {
    match read_entry(entry) {
      some(budget) => shelf.budgets.push(budget)
      none => shelf.unreadable.push(entry)
    }
  }

  shelf
}

// Finds the whole budgets in text that's been cut short or garbled. A name can't be mistaken for
// the start of one, since its quotes are escaped.
fn salvage(text: Str) -> List<Budget> {
  start = `{"name":`
  text.split_text(start).list()[1..].filter_map(rest => leading_budget(start + rest))
}

fn leading_budget(text: Str) -> Budget? {
  for end in 0..text.size {
    if text[end] == '}' and read_exactly<Budget>(text[..end + 1]) is some(budget) { return budget }
  }

  none
}

// The name of an entry that can't be read, if that much of it is left.
pub fn name_in(entry: RawJson) -> Text? {
  json.parse(entry.text()).at("name").text() catch _ { none }
}
