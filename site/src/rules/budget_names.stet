// Which names of budgets count as the same.
import unicode

// The stress test lists the plan on the desk under this name, among the saved budgets.
pub const desk_name = "On your desk"

// Names are the same if they have the same words, whatever their case and however they're spaced.
pub fn is_same_name(a: Str, b: Str) -> Bool { name_key(a) == name_key(b) }

pub fn is_desk_name(name: Str) -> Bool { is_same_name(name, desk_name) }

// A name without its case, but with the spaces inside it as they were typed.
pub fn spelling(name: Str) -> Text { unicode.name_key(name) }

fn name_key(name: Str) -> Text { spelling(unicode.words(name).join(" ")) }
