import ./figures { all_figures }
import ./generators { allowed }

test read {
  :reserve, "-2.55"                        => :accepted(:money(-2.55))
  :reserve, " −2.55 "                      => :accepted(:money(-2.55))
  :reserve, "+.5"                          => :accepted(:money(0.50))
  :reserve, "17."                          => :accepted(:money(17))
  :reserve, "017.500"                      => :accepted(:money(17.50))
  :reserve, " "                            => :refused(:empty)
  :reserve, "-"                            => :refused(:not_a_number)
  :reserve, "."                            => :refused(:not_a_number)
  :reserve, "--1"                          => :refused(:not_a_number)
  :reserve, "1.2.3"                        => :refused(:not_a_number)
  :reserve, "1e2"                          => :refused(:not_a_number)
  :reserve, "17,5"                         => :refused(:not_a_number)
  :reserve, "17.005"                       => :refused(:too_fine)
  :reserve, "99999999999999999999999"      => :refused(:out_of_range)
  :project(:airport, :build_years), "2.0"  => :accepted(:years(2))
  :project(:airport, :build_years), "+03." => :accepted(:years(3))
  :project(:airport, :build_years), "-2"   => :refused(:out_of_range)
  :project(:airport, :build_years), ".0"   => :refused(:out_of_range)
  :project(:airport, :build_years), "1.5"  => :refused(:too_fine)
}

test "each figure takes both ends of its range, and nothing past them" {
  (figure, below, least, most, above) = each(
    (Figure.reserve, "-1000", "-999.99", "999.99", "1000"),
    (Figure.year(0, :fishing), "-0.01", "0", "999.99", "1000"),
    (Figure.year(1, :taxes), "0", "0.01", "999.99", "1000"),
    (Figure.year(2, :trust_fund), "-0.01", "0", "999.99", "1000"),
    (Figure.year(4, :salaries), "-0.01", "0", "999.99", "1000"),
    (Figure.year(5, :running_costs), "-0.01", "0", "999.99", "1000"),
    (Figure.ministry(:health, :team_salary), "0", "0.01", "99.99", "100"),
    (Figure.ministry(:fisheries, :upkeep), "0", "0.01", "99.99", "100"),
    (Figure.project(:solar, :local_cost), "0", "0.01", "99.99", "100"),
    (Figure.project(:solar, :grant), "-0.01", "0", "99.99", "100"),
    (Figure.project(:clinic, :grant), "-0.01", "0", "0", "0.01"),
    (Figure.project(:solar, :running_cost), "-0.01", "0", "99.99", "100"),
    (Figure.project(:solar, :upkeep), "-0.01", "0", "99.99", "100"),
    (Figure.project(:solar, :earnings), "-0.01", "0", "99.99", "100"),
    (Figure.project(:solar, :build_years), "0", "1", "5", "6"),
  )

  expect read(figure, least) is :accepted(_) and read(figure, most) is :accepted(_)
  expect read(figure, below) == :refused(:out_of_range)
  expect read(figure, above) == :refused(:out_of_range)
}

test "whatever a field shows reads back as the same value" (edits: List<(Figure, i32)>) {
  for (figure, value) in allowed(edits) + all_figures().map(it => (it, originals.get(it))) {
    expect read(figure, value_text(value)) == :accepted(value)
  }
}

test "years of work can't be set to money, nor money to years" {
  expect not Figure.project(:airport, :build_years).allows(:money(2))
  expect not Figure.reserve.allows(:years(2))
}
