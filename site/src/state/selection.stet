// The year and the ministry that the officer is looking at.
import ../rules/nation { Ministry, Year }

pub var year: Year = 0
pub var ministry = Ministry.health

pub fn show_year(chosen: Year) { @year = chosen }

pub fn show_ministry(chosen: Ministry) { @ministry = chosen }
