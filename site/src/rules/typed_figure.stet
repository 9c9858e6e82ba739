// Reads what the officer has typed for a figure.
import unicode
import ./figures { Figure, Value, originals }
import ./money { Money, amount_text }

pub type Refusal = empty | not_a_number | out_of_range | too_fine
pub type Reading = accepted(Value) | refused(Refusal)

pub fn read(figure: Figure, typed: Str) -> Reading {
  claim if result is :accepted(value) { figure.allows(value) }

  // The page writes its own minus signs as "−", and they may be copied from it.
  text = unicode.trim(typed).replace("−", "-")
  if text.is_empty() { return :refused(:empty) }
  (whole, point) = (text.strip_prefix("-") else text.strip_prefix("+") else text).cut('.')
  fraction = point else ""
  digits = whole + fraction
  if digits.is_empty() or not digits.bytes.all(it => it.is_digit()) {
    return :refused(:not_a_number)
  }

  places = if figure.is_in_years() { 0 } else { 2 }
  if fraction.bytes.find_last_where(it => it != '0') is some(last) and last >= places {
    return :refused(:too_fine)
  }

  // By now, the only numbers that can't be read are very large ones, and ".0" as years.
  value = read_number(figure, text) else return :refused(:out_of_range)
  if figure.allows(value) { :accepted(value) } else { :refused(:out_of_range) }
}

fn read_number(figure: Figure, text: Str) -> Value? {
  if figure.is_in_years() {
    :years(try text.cut('.').0.to_int())
  } else {
    :money(try Money.read(text))
  }
}

pub fn value_text(value: Value) -> Text {
  match value {
    :money(amount) => amount_text(amount)
    :years(count) => "{count}"
  }
}

pub fn reason(figure: Figure, refusal: Refusal) -> Text {
  (least, most) = figure.range().ends()
  match refusal {
    :empty => "It can't be empty."
    :not_a_number => "It must be a number, such as {value_text(originals.get(figure))}."
    :out_of_range => "It must be from {value_text(least)} to {value_text(most)}."
    :too_fine if figure.is_in_years() => "It must be a whole number."
    :too_fine => "It can't be finer than 0.01."
  }
}
