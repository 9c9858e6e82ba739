// The budgets that have been saved under names.
import json { Json }
import unicode
import ./plan { Plan }

pub data Budget { key name: Text, plan: Plan }
pub Budget is Json

pub data Shelf { budgets: List<Budget> }
pub Shelf is Json

// Names that differ only in case or in the spaces round them are the same name.
fn Budget.is_named(self, name: Str) -> Bool { unicode.name_key(@name) == unicode.name_key(name) }

pub fn Shelf.has(self, name: Str) -> Bool { @budgets.any(budget => budget.is_named(name)) }

// Takes the place of a budget that has the same name.
pub fn Shelf.save(edit self, budget: Budget) {
  claim @budgets.has(budget)
  claim every i, other in old @budgets { other.is_named(budget.name) or @budgets.get(i) == other }

  match @budgets.find_where(other => other.is_named(budget.name)) {
    some(place) => @budgets[place] = budget
    none => @budgets.push(budget)
  }
}

pub fn Shelf.remove(edit self, name: Str) { @budgets.retain(budget => not budget.is_named(name)) }
