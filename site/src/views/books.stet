// The screen with the full accounts.
import browser
import icons { Icon }
import extra/data_table
import ../rules/accounts { Accounts }
import ../rules/fishing { Fall }
import ../rules/ledger { Line }
import ../rules/money { Money, figure }
import ../rules/nation { calendar_year }
import ./year_table { one_page, year_columns, year_of }

pub view Books(years: [Accounts], fall: Fall) {
  live columns = [data_table.column("label", "$ millions", sortable: false)] + year_columns()
  live table = data_table.table(ledger.lines(years), line => line.label, @columns, one_page)

  <div class="books">
    <section class="panel ledger">
      <header class="row">
        <h2>"The accounts"</h2>
        <button
          class="small end"
          on.click={Files.download(File([ledger.to_csv(years, fall)], "accounts.csv"))}
        >
          <Icon name={icons.download}/>"Download CSV"
        </button>
      </header>
      <data_table.Table
        table={@table}
        label="Accounts by year"
        cards={false}
        class="pin-first figures"
      >
        view cell(line, field) { <Cell line={line} field={field}/> }
      </data_table.Table>
    </section>
    <div class="stack"><Reconciliation years={years}/><Assumptions/></div>
  </div>
}

view Cell(line: Line, field: Str) {
  if year_of(field) is some(year) {
    <span class.danger={line.amounts[year] < 0}>{figure(line.amounts[year])}</span>
  } else {
    <span class="line-{line.kind.name}">{line.label}</span>
  }
}

fn sum_text(amount: Money, balance: Money) -> Text {
  if balance < 0 { "{amount} − {-balance}" } else { "{amount} + {balance}" }
}

view Reconciliation(years: [Accounts]) {
  <section class="panel">
    <h2>"Every year balances exactly"</h2>
    <p class="muted">"Income + opening balance = spending + closing balance"</p>
    <dl class="sums">
      for year in years key year.year {
        <dt>"{calendar_year(year.year)}"</dt>
        <dd>
          "{sum_text(year.income(), year.opening)} = {sum_text(year.spending(), year.closing)} = "
          <b>{figure(year.spending() + year.closing)}</b>
        </dd>
      }
    </dl>
  </section>
}

view Assumptions() {
  <section class="panel">
    <h2>"How Motuvai's money works"</h2>
    <ul>
      <li>"Salaries, running costs, repairs and interest are paid first. The rest is free."</li>
      <li>"New staff are paid for the whole of the year that they're hired in, and stay."</li>
      <li>
        "Each $1 of skipped upkeep returns as ${nation.repair_multiple} of repairs, "
        "{nation.repair_delay} years later."
      </li>
      <li>
        "Work starts in the year that our part is paid in full. Only then does the donor pay, "
        "and only for that project. Its yearly parts are rounded down to $0.01m, and the last "
        "takes the remainder."
      </li>
      <li>
        "A building is finished as its last year of work ends. Its running costs, upkeep and "
        "earnings begin then, so they first show in the next year."
      </li>
      <li>
        "A deficit comes out of the reserve. Past that it's an overdraft, which costs "
        "{nation.overdraft_percent}% in the next year, rounded down to $0.01m."
      </li>
      <li>"Motuvai and its donors are invented, and prices never rise there."</li>
    </ul>
  </section>
}
