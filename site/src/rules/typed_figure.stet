// Reads what the officer has typed for a figure.
import unicode
import ./figures { Figure, Value, originals }
import ./money

pub type Refusal = empty | not_a_number | out_of_range | too_fine
pub type Reading = accepted(Value) | refused(Refusal)

pub fn read(figure: Figure, typed: Str) -> Reading {
  claim if result is :accepted(value) { figure.allows(value) }

  // The page writes its own minus signs as "−", and they may be copied from it.
  text = unicode.trim(typed).replace("−", "-")
  if text.is_empty() { return :refused(:empty) }
  (whole, point) = (text.strip_prefix("-") else text.strip_prefix("+") else text).cut('.')
  fraction = point else ""
  digits = whole + fraction
  if digits.is_empty() or not digits.bytes.all(it => it.is_digit()) {
    return :refused(:not_a_number)
  }

  places = if figure.is_whole() { 0 } else { 2 }
  if fraction.bytes.find_last_where(it => it != '0') is some(last) and last >= places {
    return :refused(:too_fine)
  }

  // By now, a number that Value can't hold is a very large one.
  value = Value.read(text) else return :refused(:out_of_range)
  if figure.allows(value) { :accepted(value) } else { :refused(:out_of_range) }
}

pub fn value_text(figure: Figure, value: Value) -> Text {
  if figure.is_whole() { "{value.units / 100}" } else { money.amount_text(value) }
}

pub fn reason(figure: Figure, refusal: Refusal) -> Text {
  (least, most) = figure.range()
  match refusal {
    :empty => "It can't be empty."
    :not_a_number => "It must be a number, such as {value_text(figure, originals.get(figure))}."
    :out_of_range => "It must be from {value_text(figure, least)} to {value_text(figure, most)}."
    :too_fine if figure.is_whole() => "It must be a whole number."
    :too_fine => "It can't be finer than 0.01."
  }
}
