import ./generators { budget_named }
import ./nation { Year }
import ./plan { Choice, plan_of }

test "a shelf reads back as it was stored, and as earlier versions stored it" (
  named: List<(Text, List<(Year, Choice)>)>,
) {
  shelf = Shelf { budgets: named.map(((name, choices)) => Budget { name, plan: plan_of(choices) }) }
  expect read_shelf(shelf_text(shelf)) == shelf
  expect shelf_text(shelf) == json.encode(shelf)
}

test "an entry that can't be read is set aside, and is stored again as it was" {
  (damaged, name) = each(
    (`{"name":"B","plan":{"hires":[[["health",0],-4]]}}`, some("B")),
    (`{"name":"B","plan":{"pledges":[[["casino",0],1.00]]}}`, some("B")),
    (`{"name":"B"}`, some("B")),
    (`{"name":7,"plan":{}}`, none),
    (`null`, none),
  )

  (first, last) = (json.encode(budget_named("A")), json.encode(budget_named("C")))
  shelf = read_shelf(`{"budgets":[` + "{first},{damaged},{last}]}")
  expect shelf.budgets == [budget_named("A"), budget_named("C")]
  expect shelf.unreadable.size == 1 and name_in(shelf.unreadable[0]) == name
  expect shelf_text(shelf) == `{"budgets":[` + "{first},{last},{damaged}]}"
}

test "wherever the text is cut or garbled, the budgets that it spares are read" {
  budgets = [budget_named("A"), budget_named(`}} {"name":"B","plan":{}}`), budget_named("C")]
  text = shelf_text(Shelf { budgets })
  for at in 0..text.size {
    for damaged in [text[..at] + "", text[..at] + "\u{1}" + text[at + 1..]] {
      shelf = read_shelf(damaged)
      expect shelf.budgets == budgets.filter(budget => damaged.contains(json.encode(budget)))
      expect shelf.unreadable == [json.encode_raw(damaged)]
      expect read_shelf(shelf_text(shelf)) == shelf
    }
  }
}

test "whichever character is changed, what's read is all that the text says" {
  text = shelf_text(Shelf { budgets: [budget_named("A"), budget_named("B")] })
  typo = each("x", "7", "-", ",", "]", "}", "\"")
  for at in 0..text.size {
    damaged = text[..at] + typo + text[at + 1..]
    shelf = read_shelf(damaged)
    expect shelf.budgets.all(budget => damaged.contains(json.encode(budget)))
    if shelf.unreadable.is_empty() { expect shelf_text(shelf) == damaged }
  }
}

test "stored figures that break their rules are damage, and hide no other budget" {
  (sound, broken) = each(
    (`"opening_reserve":4.00`, `"opening_reserve":-1000.00`),
    (`"opening_reserve":4.00`, `"opening_reserve":4.005`),
    (`"opening_reserve":4.00,`, ""),
    (`"fishing":18.00`, `"fishing":-0.01`),
    (`"fishing":18.00`, `"fishink":18.00`),
    (`"taxes":17.30`, `"taxes":0`),
    (`"team_salary":0.09`, `"team_salary":0`),
    (`{"team_salary":0.09,"upkeep":0.60},`, ""),
    (`"local_cost":2.00`, `"local_cost":0`),
    (`"local_cost":0.90,"grant":0.00`, `"local_cost":0.90,"grant":0.01`),
    (`"grant":8.00`, `"grant":100.00`),
    (`"build_years":3`, `"build_years":0`),
    (`"build_years":3`, `"build_years":6`),
    (`"build_years":3`, `"build_years":1.5`),
  )

  mine = Budget { name: "Mine", plan: plan_of([], figures: [(:reserve, :money(4.00))]) }
  text = shelf_text(Shelf { budgets: [mine, budget_named("B")] })
  expect read_shelf(text).budgets == [mine, budget_named("B")]
  expect read_shelf(text[..text.size - 9]).budgets == [mine]
  shelf = read_shelf(text.replace(sound, broken))
  expect shelf.budgets == [budget_named("B")] and shelf.unreadable.map(name_in) == [some("Mine")]
}
