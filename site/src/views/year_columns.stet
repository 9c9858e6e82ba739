import extra/data_table { Column }
import ../rules/nation { Year, all_years, calendar_year }

// A table's column for each year of the plan. Its field is the year's number, counted from 0.
pub fn year_columns() -> List<Column> {
  all_years.map(year => {
    data_table.column("{year}", "{calendar_year(year)}", numeric: true, has_data: false)
  })
}

pub fn year_of(field: Str) -> Year? { Year.of(try field.to_int()) }
