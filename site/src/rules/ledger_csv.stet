// The lines of the accounts, as a file to download.
import csv
import ./accounts { Accounts }
import ./fishing { Fall }
import ./ledger { lines, unit }
import ./money { Precision, amount_text }
import ./nation { calendar_year }

// The file is read away from the page, so it names any fall that the years were forecast with.
pub fn to_csv(years: [Accounts], fall: Fall, precision: Precision = :exact) -> Text {
  var heading: Text = unit(precision)
  if fall.percent > 0 { heading += ", with {fall.description()}" }
  var out = csv.Writer.for_people(',')
  out.write_row([heading] + years.map(it => "{calendar_year(it.year)}"))
  for it in lines(years, precision) {
    cells = it.amounts.map(amount => amount_text(amount, precision).replace("−", "-"))
    out.write_row([it.label] + cells)
  }

  out.take_text()
}
