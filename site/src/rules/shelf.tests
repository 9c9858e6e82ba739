import ./generators { budget_named }
import ./plan { plan_of }

test "among names that already read the same, a save replaces just one, and repeats no spelling" {
  earlier = ["Plan A", "Plan  A", "Plan   A"].map(name => Budget { name, plan: plan_of([]) })
  (typed, place) = each(("plan a", 0), ("PLAN  A", 1), ("Plan   A", 2), ("Plan    A", 0))
  var shelf = Shelf { budgets: earlier }
  expect shelf.named(typed) == earlier[place]
  expect shelf.save(budget_named(typed), earlier[place])
  expect shelf.budgets == earlier[..place] + [budget_named(typed)] + earlier[place + 1..]
}
