// A line for each budget, through its opening reserve and each year's closing balance.
import ../rules/money { Money, dollars }
import ../rules/nation { budget_years, calendar_year }
import ./chart_parts { Gridlines }
import ./scale { Scale }

const top = 10.0
const bottom = 256.0
const margin = 24.0

// The plan on the desk is number 0, and the saved budgets follow it.
pub data Series { key number: Int, name: Text, balances: List<Money> }

fn millions(amount: Money) -> F64 { F64(amount.units) / 100.0 }

// The desk has a color of its own, and the saved budgets take turns with seven more.
fn color(number: Int) -> Int {
  if number == 0 { 0 } else { (number - 1) % 7 + 1 }
}

// Each round of the seven colors has its own dashes: a solid line, then long ones, then dots.
fn dashes(number: Int) -> Literal {
  if number == 0 { return "5 3.5" }
  match (number - 1) / 7 % 3 {
    0 => "none"
    1 => "9 4"
    else => "2 3"
  }
}

// The desk and the first 21 saved budgets can all be told apart.
claim every later in 1..=21 {
  every earlier in 0..later {
    color(earlier) != color(later) or dashes(earlier) != dashes(later)
  }
}

fn left_of(scale: Scale) -> F64 { max(56.0, scale.label_width(2)) }

fn x_of(point: Int, scale: Scale, width: F64) -> F64 {
  left = left_of(scale)
  left + F64(point) * (width - left - margin) / F64(budget_years)
}

fn point_label(point: Int) -> Text {
  if point == 0 { "Start" } else { "{calendar_year(point - 1)}" }
}

fn Series.point_text(self, point: Int) -> Text {
  "{point_label(point)}: {dollars(@balances[point])}"
}

fn Series.summary(self) -> Text {
  "{@name}. {List.filled_by(@balances.size, point => @point_text(point)).join(". ")}."
}

pub view BalanceChart(all_series: [Series], width: F64) {
  live scale = Scale(all_series.flat_map(it => it.balances.map(millions)), top, bottom)
  (zero, left) = (@scale.y(0.0), left_of(@scale))

  <svg
    class="plot"
    viewBox="0 0 {width} 282"
    role="group"
    aria-label="Each budget's balance by year"
  >
    <rect class="overdraft" x={left} y={zero} width={width - left - margin} height={bottom - zero}/>
    <Gridlines scale={@scale} left={left} right={width - margin}>
      view label(tick) {
        if tick < 0 { "−${-tick}m" } else { "${tick}m" }
      }
    </Gridlines>
    if zero < bottom {
      <text class="overdrawn" x={left + 8.0} y={bottom - 8.0}>"Overdrawn"</text>
    }
    for point in 0..=budget_years {
      <text class="year" x={x_of(point, @scale, width)} y="277">{point_label(point)}</text>
    }

    // The desk's dashed line is drawn last, so it shows even on top of an equal budget's.
    for series in all_series.reversed() { <Line series={series} scale={@scale} width={width}/> }
  </svg>
}

view Line(series: Series, scale: Scale, width: F64) {
  heights = series.balances.map(balance => scale.y(millions(balance)))

  <g
    class="series color-{color(series.number)}"
    stroke-dasharray={dashes(series.number)}
    data-series={series.number}
    tabindex="0"
    role="group"
    aria-label={series.summary()}
    data-tip={series.summary()}
  >
    for point, y in heights key point {
      x = x_of(point, scale, width)
      if point > 0 {
        <line x1={x_of(point - 1, scale, width)} y1={heights[point - 1]} x2={x} y2={y}/>
      }
      <circle cx={x} cy={y} r="4" data-tip="{series.name}, {series.point_text(point)}"/>
    }
  </g>
}

pub view LineSample(number: Int) {
  <svg
    class="sample series color-{color(number)}"
    stroke-dasharray={dashes(number)}
    viewBox="0 0 22 8"
    aria-hidden="true"
  >
    <line x1="0" y1="4" x2="22" y2="4"/>
  </svg>
}
