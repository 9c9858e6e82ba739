// A chart's vertical axis. It runs between round numbers, and always takes in zero.
pub type Scale { low: Int, high: Int, step: Int, top: F64, bottom: F64 }

// `top` and `bottom` are where the axis ends in the drawing.
pub fn Scale.new(values: [F64], top: F64, bottom: F64) -> Scale {
  var least = 0, most = 1
  for value in values {
    least = min(least, value.floor().to_int() else panic("a chart's values are finite"))
    most = max(most, value.ceil().to_int() else panic("a chart's values are finite"))
  }

  // The steps go 5, 10, 20, 40, 80, 100, 200 and so on.
  var step = 5, power_of_ten = 10
  while most - least > step * 6 {
    if step == power_of_ten * 8 { power_of_ten *= 10 }
    step = if step < power_of_ten { power_of_ten } else { step * 2 }
  }

  Scale { low: least.floor_div(step) * step, high: most.ceil_div(step) * step, step, top, bottom }
}

pub fn Scale.y(self, value: F64) -> F64 {
  @top + (F64(@high) - value) / F64(@high - @low) * (@bottom - @top)
}

pub fn Scale.ticks(self) -> List<Int> {
  List.filled_by((@high - @low) / @step + 1, i => @low + i * @step)
}

// The room that the ticks' labels need, if each has so many characters for its unit.
pub fn Scale.label_width(self, unit_size: Int) -> F64 {
  12.0 + 7.5 * F64(max("{@low}".size, "{@high}".size) + unit_size)
}

test "an axis covers its values and zero" {
  scale = Scale([-0.1, 14.2], 0.0, 100.0)
  expect scale.ticks() == [-5, 0, 5, 10, 15]
  expect scale.y(15.0) == 0.0 and scale.y(0.0) == 75.0
  expect Scale([-70.0, -20.0], 0.0, 100.0).ticks() == [-80, -60, -40, -20, 0, 20]
  expect Scale([-13219.9], 0.0, 100.0).ticks() == [-16_000, -12_000, -8000, -4000, 0, 4000]
  expect Scale([], 0.0, 100.0).ticks() == [0, 5]
}
