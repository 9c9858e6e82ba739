test "undo takes back the typing, and a second one is the page's and forgets it" {
  var typing = Typing.typed("16")
  expect typing.undo() and typing.text() is none
  expect not typing.undo() and not typing.redo() and typing.text() is none
}

test "redo brings back the typing, and is never the page's while there is some" {
  var typing = Typing.typed("16")
  expect typing.undo() and typing.redo() and typing.text() == "16"
  expect typing.redo() and typing.text() == "16"
}

test "only what the field shows is entered, even if that's nothing, and it's then forgotten" {
  var typing = Typing.typed("")
  expect typing.finish() == "" and typing == :idle
  typing = :taken_back("16")
  expect typing.finish() is none and typing == :idle
}
