import ./nation { Year }
import ./plan { Choice, plan_of }

fn sample(name: Str) -> Budget {
  Budget { name, plan: plan_of([(0, :hire(:health, 4)), (1, :fund(:solar, 2.40))]) }
}

test "a shelf reads back as it was stored, and as earlier versions stored it" (
  named: List<(Text, List<(Year, Choice)>)>,
) {
  shelf = Shelf { budgets: named.map(((name, choices)) => Budget { name, plan: plan_of(choices) }) }
  expect from_stored(shelf.to_stored()) == shelf
  expect shelf.to_stored() == json.encode(shelf)
}

test "an entry that can't be read is set aside, and is stored again as it was" {
  (damaged, name) = each(
    (`{"name":"B","plan":{"hires":[[["health",0],-4]]}}`, some("B")),
    (`{"name":"B","plan":{"pledges":[[["casino",0],1.00]]}}`, some("B")),
    (`{"name":"B"}`, some("B")),
    (`{"name":7,"plan":{}}`, none),
    (`null`, none),
  )

  (first, last) = (json.encode(sample("A")), json.encode(sample("C")))
  shelf = from_stored(`{"budgets":[` + "{first},{damaged},{last}]}")
  expect shelf.budgets == [sample("A"), sample("C")]
  expect shelf.unreadable.size == 1 and name_in(shelf.unreadable[0]) == name
  expect shelf.to_stored() == `{"budgets":[` + "{first},{last},{damaged}]}"
}

test "wherever the text is cut or garbled, the budgets that it spares are read" {
  budgets = [sample("A"), sample(`}} {"name":"B","plan":{}}`), sample("C")]
  text = Shelf { budgets }.to_stored()
  for at in 0..text.size {
    for damaged in [text[..at] + "", text[..at] + "\u{1}" + text[at + 1..]] {
      shelf = from_stored(damaged)
      expect shelf.budgets == budgets.filter(budget => damaged.contains(json.encode(budget)))
      expect shelf.unreadable == [json.encode_raw(damaged)]
      expect from_stored(shelf.to_stored()) == shelf
    }
  }
}

test "whichever character is changed, what's read is all that the text says" {
  text = Shelf { budgets: [sample("A"), sample("B")] }.to_stored()
  typo = each("x", "7", "-", ",", "]", "}", "\"")
  for at in 0..text.size {
    damaged = text[..at] + typo + text[at + 1..]
    shelf = from_stored(damaged)
    expect shelf.budgets.all(budget => damaged.contains(json.encode(budget)))
    if shelf.unreadable.is_empty() { expect shelf.to_stored() == damaged }
  }
}

test "stored figures that break their rules are damage, and hide no other budget" {
  (sound, broken) = each(
    (`"opening_reserve":4.00`, `"opening_reserve":-1000.00`),
    (`"opening_reserve":4.00`, `"opening_reserve":4.005`),
    (`"opening_reserve":4.00,`, ""),
    (`"fishing":18.00`, `"fishing":-0.01`),
    (`"fishing":18.00`, `"fishink":18.00`),
    (`"taxes":17.30`, `"taxes":0`),
    (`"team_salary":0.09`, `"team_salary":0`),
    (`{"team_salary":0.09,"upkeep":0.60},`, ""),
    (`"local_cost":2.00`, `"local_cost":0`),
    (`"local_cost":0.90,"grant":0.00`, `"local_cost":0.90,"grant":0.01`),
    (`"grant":8.00`, `"grant":100.00`),
    (`"build_years":3`, `"build_years":0`),
    (`"build_years":3`, `"build_years":6`),
    (`"build_years":3`, `"build_years":1.5`),
  )

  mine = Budget { name: "Mine", plan: plan_of([], figures: [(:reserve, 4.00)]) }
  text = Shelf { budgets: [mine, sample("B")] }.to_stored()
  expect from_stored(text).budgets == [mine, sample("B")]
  expect from_stored(text[..text.size - 9]).budgets == [mine]
  shelf = from_stored(text.replace(sound, broken))
  expect shelf.budgets == [sample("B")] and shelf.unreadable.map(name_in) == [some("Mine")]
}

type Word = on | your | desk | yourdesk

table Gap     | text: Str {
  one         | " "
  two         | "  "
  tab         | "\t"
  unbreakable | "\u{a0}"
  mixed       | " \u{a0}  "
}

// A name as it's typed, and as it reads on the page.
fn typed_and_read(parts: [(Word, Bool, Gap)]) -> (Text, Text) {
  typed = parts.map(((word, is_loud, gap)) => {
    (if is_loud { word.name.upper_ascii() } else { "{word.name}" }) + gap.text
  })

  (typed.join(""), parts.map(part => part.0.name).join(" "))
}

test "two names are the same just when they read the same" (
  parts: List<(Word, Bool, Gap)>,
  others: List<(Word, Bool, Gap)>,
  gaps: [Gap; 3],
) {
  (name, reading) = typed_and_read(parts)
  shelf = Shelf { budgets: [sample(name)] }
  expect shelf.has(reading)
  (other, other_reading) = typed_and_read(others)
  expect shelf.has(other) == (other_reading == reading)
  expect is_desk_name(name) == (reading == "on your desk")
  expect is_desk_name("{gaps[0].text}On{gaps[1].text}your{gaps[2].text}desk")
}

test "among names that already read the same, a save replaces just one, and repeats no spelling" {
  earlier = ["Plan A", "Plan  A", "Plan   A"].map(name => Budget { name, plan: plan_of([]) })
  (typed, place) = each(("plan a", 0), ("PLAN  A", 1), ("Plan   A", 2), ("Plan    A", 0))
  var shelf = Shelf { budgets: earlier }
  expect shelf.named(typed) == earlier[place]
  expect shelf.save(sample(typed), earlier[place])
  expect shelf.budgets == earlier[..place] + [sample(typed)] + earlier[place + 1..]
}
