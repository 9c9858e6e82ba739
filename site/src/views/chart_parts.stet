import ./scale { Scale }

// A choice has the same color as the bill that it turns into, so hiring and salaries are `staff`.
pub type Ink = free | staff | buildings | upkeep | interest | short

pub view Swatch(ink: Ink) {
  <span class="swatch ink-{ink.name}"></span>
}

pub view Gridlines(scale: Scale, left: F64, right: F64, label: view(Int)) {
  for tick in scale.ticks() {
    y = scale.y(F64(tick))
    <g class="gridline" class.zero={tick == 0} data-tick={tick}>
      <line x1={left} x2={right} y1={y} y2={y}/>
      <text x={left - 8.0} y={y + 4.0}>label(tick)</text>
    </g>
  }
}
