// The screen on which the officer types the figures that the plan is costed with.
import fields
import extra/data_table { Column, column }
import ../rules/accounts { forecast }
import ../rules/figures { Figure, MinistryItem, ProjectItem, YearItem }
import ../rules/fishing { no_fall }
import ../rules/money { amount_text }
import ../rules/nation { Ministry, budget_years, calendar_year }
import ../rules/projects { Project }
import ../state/desk
import ../state/refusals
import ./figure_field { FigureField }
import ./unsaved_work { may_replace_desk }

// `number` is the place of the year, the ministry or the project in its list.
data Row { number: Int, name: Text }
Row is fields.Fields

fn item_column(field: Str, label: Str) -> Column {
  column(field, label, numeric: true, has_data: false)
}

action restore_originals() {
  skip if running

  if await may_replace_desk(:original_figures) { desk.open(:original_figures) }
}

pub view FiguresScreen() {
  task begin_visit { refusals.begin_visit() }

  <div class="figures-screen">
    <section class="panel">
      <header class="row">
        <h2>"Budget with your own figures"</h2>
        <button
          class="small end"
          disabled={desk.plan.has_originals()}
          on.click={restore_originals()}
        >
          "Restore the originals"
        </button>
      </header>
      <p class="muted">
        "Amounts are in $ millions. A figure takes effect when you press Enter or leave its field. "
        "Save budget keeps the figures along with your choices."
      </p>
      <div class="reserve">
        <div><b>"Opening reserve"</b><p class="muted">"Below zero, it's an overdraft."</p></div>
        <FigureField figure={:reserve}/>
      </div>
    </section>
    <Years/>
    <Ministries/>
    <Projects/>
  </div>
}

view Years() {
  live years = forecast(desk.plan, no_fall)

  <section class="panel years">
    <h2>"Each year"</h2>
    <p class="muted">"The free money is for the choices on your desk, with no fall in income."</p>
    <FigureTable
      heading="Year"
      names={List.filled_by(budget_years + 1, year => "{calendar_year(year)}")}
      items={
        YearItem.all.map(it => item_column(it.name, it.label)) + [item_column("free", "Free money")]
      }
    >
      view cell(year, field) {
        if YearItem.from_name(field) is some(item) {
          <FigureField figure={:year(year, item)}/>
        } else {
          free = @years[year].free_money()
          <b class="free" class.danger={free < 0}>{amount_text(free)}</b>
        }
      }
    </FigureTable>
  </section>
}

view Ministries() {
  <section class="panel ministries">
    <h2>"Each ministry"</h2>
    <p class="muted">"Both are for one year."</p>
    <FigureTable
      heading="Ministry"
      names={Ministry.all.map(it => "{it.title}")}
      items={MinistryItem.all.map(it => item_column(it.name, it.label))}
    >
      view cell(number, field) {
        item = MinistryItem.from_name(field) else return
        <FigureField figure={:ministry(Ministry.all[number], item)}/>
      }
    </FigureTable>
  </section>
}

view Projects() {
  <section class="panel projects">
    <h2>"Each project"</h2>
    <p class="muted">"The running cost, upkeep and earnings are for each year that it's open."</p>
    <FigureTable
      heading="Project"
      names={Project.all.map(it => "{it.title}")}
      items={ProjectItem.all.map(it => item_column(it.name, it.label))}
    >
      view cell(number, field) {
        item = ProjectItem.from_name(field) else return
        project = Project.all[number]
        if item == :grant and project.donor is none {
          <span class="no-donor muted">"No donor"</span>
        } else {
          <FigureField figure={:project(project, item)}/>
        }
      }
    </FigureTable>
  </section>
}

view FigureTable(heading: Str, names: [Text], items: [Column], cell: view(Int, Text)) {
  live rows = List.filled_by(names.size, number => Row { number, name: names[number] })
  live columns = [column("name", heading, sortable: false, cell_class: "wrap")] + items
  live table = data_table.table(@rows, row => row.name, @columns)

  <data_table.Table table={@table} label="Figures by {heading.lower_ascii()}">
    view cell(row, field) {
      if field == "name" { <b class="name">{row.name}</b> } else { cell(row.number, field) }
    }
  </data_table.Table>
}
