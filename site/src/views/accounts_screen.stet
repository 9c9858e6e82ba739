// The screen with the full accounts.
import browser
import icons { Icon }
import extra/data_table
import ../rules/accounts { Accounts }
import ../rules/fishing { Fall }
import ../rules/ledger { Line }
import ../rules/ledger_csv { to_csv }
import ../rules/money { Money, Precision, amount_text, rounded }
import ../rules/nation { calendar_year }
import ../state/selection
import ./year_table { one_page, year_columns, year_of }

pub view AccountsScreen(years: [Accounts], fall: Fall, precision: Precision) {
  live columns =
    [data_table.column("label", ledger.unit(precision), sortable: false)] + year_columns()
  live lines = ledger.lines(years, precision)
  live table = data_table.table(@lines, line => line.label, @columns, one_page)

  <div class="accounts-screen">
    <section class="panel ledger">
      <header class="row">
        <h2>"The accounts"</h2>
        <button
          class="small end"
          on.click={Files.download(File([to_csv(years, fall, precision)], "accounts.csv"))}
        >
          <Icon name={icons.download}/>"Download CSV"
        </button>
      </header>
      <label>
        <input
          type="checkbox"
          role="switch"
          checked={precision == :tenths}
          on.change={selection.set_precision(if checked { :tenths } else { :exact })}
        />
        "Round to $0.1m"
      </label>
      <data_table.Table
        table={@table}
        label="Accounts by year"
        cards={false}
        class="pin-first amounts"
      >
        view cell(line, field) {
          <Cell line={line} field={field} precision={precision}/>
        }
      </data_table.Table>
      <RoundingNotes lines={@lines} precision={precision}/>
    </section>
    <div class="stack"><Reconciliation years={years} precision={precision}/><Assumptions/></div>
  </div>
}

view Cell(line: Line, field: Str, precision: Precision) {
  if year_of(field) is some(year) {
    amount = line.amounts[year]
    <span class.danger={amount < 0 and line.kind != :rounding}>
      {amount_text(amount, precision)}
    </span>
  } else {
    <span class="line-{line.kind.name}">{line.label}</span>
  }
}

view RoundingNotes(lines: [Line], precision: Precision) {
  if lines.any(line => line.kind == :rounding) {
    <p class="muted note">
      "Each amount is rounded by itself. A line of rounding holds the difference that this makes "
      "to the sum below it."
    </p>
  }

  if lines.any(line => line.amounts.any(it => it < 0 and rounded(it, precision) == 0)) {
    <p class="muted note">"−0.0 is a deficit or an overdraft of less than $0.05m."</p>
  }
}

fn term(amount: Money, precision: Precision) -> Text {
  if amount < 0 {
    "− {amount_text(-amount, precision)}"
  } else {
    "+ {amount_text(amount, precision)}"
  }
}

view Reconciliation(years: [Accounts], precision: Precision) {
  <section class="panel">
    <h2>"Every year balances exactly"</h2>
    <p class="muted">"Income + opening balance = spending + closing balance"</p>
    <dl class="sums">
      for year in years key year.year {
        sum = ledger.year_sum(year, precision)
        <dt>"{calendar_year(year.year)}"</dt>
        <dd>
          "{amount_text(year.income(), precision)} {term(year.opening, precision)} "
          if sum.rounding != 0 { "{term(sum.rounding, precision)} of rounding " }
          "= {amount_text(year.spending(), precision)} {term(year.closing, precision)} = "
          <b>{amount_text(sum.total, precision)}</b>
        </dd>
      }
    </dl>
  </section>
}

view Assumptions() {
  <section class="panel">
    <h2>"How Motuvai's money works"</h2>
    <ul>
      <li>"Salaries, running costs, repairs and interest are paid first. The rest is free."</li>
      <li>"New staff are paid for the whole of the year that they're hired in, and stay."</li>
      <li>
        "Each $1 of skipped upkeep returns as ${nation.repair_multiple} of repairs, "
        "{nation.repair_delay} years later."
      </li>
      <li>
        "Work starts in the year that our part is paid in full. Only then does the donor pay, "
        "and only for that project. Its yearly parts are rounded down to $0.01m, and the last "
        "takes the remainder."
      </li>
      <li>
        "A building is finished as its last year of work ends. Its running costs, upkeep and "
        "earnings begin then, so they first show in the next year."
      </li>
      <li>
        "A deficit comes out of the reserve. Past that it's an overdraft, which costs "
        "{nation.overdraft_percent}% in the next year, rounded down to $0.01m."
      </li>
      <li>"Motuvai and its donors are invented, and prices never rise there."</li>
    </ul>
  </section>
}
