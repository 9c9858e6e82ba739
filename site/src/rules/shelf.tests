import ./nation { Year }
import ./plan { Choice, plan_of }

fn sample(name: Str) -> Budget {
  Budget { name, plan: plan_of([(0, :hire(:health, 4)), (1, :fund(:solar, 2.40))]) }
}

test "a shelf reads back as it was stored, and as earlier versions stored it" (
  named: List<(Text, List<(Year, Choice)>)>,
) {
  shelf = Shelf { budgets: named.map(((name, choices)) => Budget { name, plan: plan_of(choices) }) }
  expect from_stored(shelf.to_stored()) == shelf
  expect shelf.to_stored() == json.encode(shelf)
}

test "an entry that can't be read is set aside, and is stored again as it was" {
  (damaged, name) = each(
    (`{"name":"B","plan":{"hires":[[["health",0],-4]]}}`, some("B")),
    (`{"name":"B","plan":{"pledges":[[["casino",0],1.00]]}}`, some("B")),
    (`{"name":"B"}`, some("B")),
    (`{"name":7,"plan":{}}`, none),
    (`null`, none),
  )

  (first, last) = (json.encode(sample("A")), json.encode(sample("C")))
  shelf = from_stored(`{"budgets":[` + "{first},{damaged},{last}]}")
  expect shelf.budgets == [sample("A"), sample("C")]
  expect shelf.unreadable.size == 1 and name_in(shelf.unreadable[0]) == name
  expect shelf.to_stored() == `{"budgets":[` + "{first},{last},{damaged}]}"
}

test "wherever the text is cut or garbled, the budgets that it spares are read" {
  budgets = [sample("A"), sample(`}} {"name":"B","plan":{}}`), sample("C")]
  text = Shelf { budgets }.to_stored()
  for at in 0..text.size {
    for damaged in [text[..at] + "", text[..at] + "\u{1}" + text[at + 1..]] {
      shelf = from_stored(damaged)
      expect shelf.budgets == budgets.filter(budget => damaged.contains(json.encode(budget)))
      expect shelf.unreadable == [json.encode_raw(damaged)]
      expect from_stored(shelf.to_stored()) == shelf
    }
  }
}

test "whichever character is changed, what's read is all that the text says" {
  text = Shelf { budgets: [sample("A"), sample("B")] }.to_stored()
  typo = each("x", "7", "-", ",", "]", "}", "\"")
  for at in 0..text.size {
    damaged = text[..at] + typo + text[at + 1..]
    shelf = from_stored(damaged)
    expect shelf.budgets.all(budget => damaged.contains(json.encode(budget)))
    if shelf.unreadable.is_empty() { expect shelf.to_stored() == damaged }
  }
}
