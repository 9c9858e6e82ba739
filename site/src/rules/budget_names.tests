import ./generators { budget_named }
import ./shelf { Shelf }

type Word = on | your | desk | yourdesk

table Gap     | text: Str {
  one         | " "
  two         | "  "
  tab         | "\t"
  unbreakable | "\u{a0}"
  mixed       | " \u{a0}  "
}

// A name as it's typed, and as it reads on the page.
fn typed_and_read(parts: [(Word, Bool, Gap)]) -> (Text, Text) {
  typed = parts.map(((word, is_loud, gap)) => {
    (if is_loud { word.name.upper_ascii() } else { "{word.name}" }) + gap.text
  })

  (typed.join(""), parts.map(part => part.0.name).join(" "))
}

test "two names are the same just when they read the same" (
  parts: List<(Word, Bool, Gap)>,
  others: List<(Word, Bool, Gap)>,
  gaps: [Gap; 3],
) {
  (name, reading) = typed_and_read(parts)
  shelf = Shelf { budgets: [budget_named(name)] }
  expect shelf.has(reading)
  (other, other_reading) = typed_and_read(others)
  expect shelf.has(other) == (other_reading == reading)
  expect is_desk_name(name) == (reading == "on your desk")
  expect is_desk_name("{gaps[0].text}On{gaps[1].text}your{gaps[2].text}desk")
}
