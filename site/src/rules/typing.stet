// What's been typed in a figure's field and hasn't yet taken effect. It has one step of undo.

// `taken_back` is typing that has just been undone, and can still be redone.
pub type Typing = idle | typed(Text) | taken_back(Text)

// What the field shows in place of its figure.
pub fn Typing.text(self) -> Text? {
  if self is :typed(text) { text } else { none }
}

// Ends the typing, and returns the entry, if there is one.
pub fn Typing.finish(edit self) -> Text? { replace(edit self, :idle).text() }

// Takes back all of the typing. Returns false if there's none, so that the page's Undo is meant.
pub fn Typing.undo(edit self) -> Bool {
  self = if self is :typed(text) { :taken_back(text) } else { :idle }
  self != :idle
}

// Brings back what was taken back. Returns false if the field has no typing even then, so that the
// page's Redo is meant.
pub fn Typing.redo(edit self) -> Bool {
  if self is :taken_back(text) { self = :typed(text) }
  self != :idle
}
