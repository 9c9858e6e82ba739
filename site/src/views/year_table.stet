import extra/data_table { Column, Query }
import ../rules/nation { Year, all_years, calendar_year }

// The busiest plan has 62 rows, so one page holds them all.
pub const one_page = Query { page_size: 100 }

// A table's column for each year of the plan. Its field is the year's number, counted from 0.
pub fn year_columns() -> List<Column> {
  all_years.map(year => {
    data_table.column("{year}", "{calendar_year(year)}", numeric: true, has_data: false)
  })
}

pub fn year_of(field: Str) -> Year? { Year.of(try field.to_int()) }
