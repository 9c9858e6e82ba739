// The screen, the year and the ministry that the officer is looking at, and how finely the
// accounts are shown.
import ../rules/money { Precision }
import ../rules/nation { Ministry, Year, all_years }

pub table Screen | label: Str {
  plan           | "Plan"
  accounts       | "Accounts"
  stress_test    | "Stress test"
  figures        | "Figures"
}

pub var screen = Screen.plan
pub var year: Year = 0
pub var ministry = Ministry.health
pub var precision = Precision.exact

pub fn show_screen(chosen: Screen) { @screen = chosen }

pub fn show_year(chosen: Year) { @year = chosen }

pub fn show_ministry(chosen: Ministry) { @ministry = chosen }

pub fn set_precision(chosen: Precision) { @precision = chosen }

pub action play() {
  restart if running

  for next in all_years {
    if next > 0 { await sleep(1400ms) }
    @year = next
  }
}

pub fn stop_playing() { play.stop() }
