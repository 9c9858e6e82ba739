// The budgets that have been saved under names.
import json { Json, RawJson }
import ./budget_names { desk_name, is_desk_name, is_same_name, spelling }
import ./plan { Plan }

pub data Budget { key name: Text, plan: Plan }
pub Budget is Json

// What can't be read is kept, and stored again with the budgets, since it may yet be mended.
pub data Shelf { budgets: List<Budget>, unreadable: List<RawJson> = [] }

pub Shelf is Json {
  is_saved = true
  skip unreadable
}

fn Budget.is_named(self, name: Str) -> Bool { is_same_name(@name, name) }

pub fn Shelf.has(self, name: Str) -> Bool { @budgets.any(budget => budget.is_named(name)) }

// Earlier versions saved names that differ only in their spacing. Of those, this prefers the one
// that's spaced like `name`, so that a save never leaves two that are spelled alike.
fn Shelf.place_of(self, name: Str) -> Size? {
  claim (result is none) == not @has(name)
  claim if result is some(place) { place < @budgets.size and @budgets[place].is_named(name) }

  typed = spelling(name)
  @budgets.find_where(it => it.is_named(name) and spelling(it.name) == typed)
    else @budgets.find_where(it => it.is_named(name))
}

// The budget that saving under this name would replace.
pub fn Shelf.named(self, name: Str) -> Budget? {
  claim (result is none) == not @has(name)
  claim if result is some(found) { @budgets.has(found) and found.is_named(name) }

  @budgets[try @place_of(name)]
}

// `replacing` is the budget that the officer has agreed to lose, if any. Returns false if that
// isn't what the name holds by now.
pub fn Shelf.save(edit self, budget: Budget, replacing: Budget?) -> Bool {
  proved require not is_desk_name(budget.name)
  claim result == ((old self).named(budget.name) == replacing)
  claim if result { @budgets.has(budget) } else { identical(self, old self) }
  claim @budgets.size == (old @budgets).size + if result and replacing is none { 1 } else { 0 }
  claim @unreadable == old @unreadable

  // No other budget is ever lost, not even one with the same name.
  claim every i, other in old @budgets { replacing == other or @budgets.get(i) == other }

  // It never replaces more than one, even of two that are alike in every way.
  claim every later in 0..(old @budgets).size {
    every earlier in 0..later {
      @budgets.get(earlier) == (old @budgets)[earlier]
        or @budgets.get(later) == (old @budgets)[later]
    }
  }

  // Whatever is saved can be told from the desk.
  claim every it in @budgets { (old @budgets).has(it) or not it.is_named(desk_name) }

  if @named(budget.name) != replacing { return false }
  match @place_of(budget.name) {
    some(place) => @budgets[place] = budget
    none => @budgets.push(budget)
  }

  true
}

// It takes the whole budget that the officer chose, since its name may hold other work by now.
pub fn Shelf.delete(edit self, chosen: Budget) {
  claim every other in old @budgets { other == chosen or @budgets.has(other) }
  claim @unreadable == old @unreadable

  // One deletion never costs the officer two budgets.
  spec removed = if (old @budgets).has(chosen) { 1 } else { 0 }
  claim @budgets.size == (old @budgets).size - removed
  claim @budgets.count(it => it == chosen) == (old @budgets).count(it => it == chosen) - removed

  if @budgets.find(chosen) is some(place) { _ = @budgets.remove(place) }
}

pub fn Shelf.delete_unreadable(edit self, entries: [RawJson]) {
  claim every entry in old @unreadable { @unreadable.has(entry) == not entries.has(entry) }
  claim @budgets == old @budgets

  @unreadable.retain(entry => not entries.has(entry))
}
