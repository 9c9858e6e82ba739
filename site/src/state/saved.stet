// The saved budgets, which are kept in the browser.
import storage
import ../rules/examples
import ../rules/shelf { Budget }

live store = storage.slot("budgets", examples.first_shelf())

pub live budgets = @store.value.budgets
pub live has_failed = @store.has_failed

pub fn has(name: Str) -> Bool { @store.value.has(name) }

pub fn save(budget: Budget) { @store.change(it => it.save(budget)) }

pub fn remove(name: Str) { @store.change(it => it.remove(name)) }
