import json
import test_tabs { BrowserTab, css, open_blank_tab, open_tab, wait }
import ./rules/figures { Figure, Value, all_figures }
import ./rules/nation { Ministry, Year, all_years }
import ./rules/plan { Choice, Plan, plan_of }
import ./rules/projects { Project }
import ./rules/shelf { Budget, Shelf }

// Browsers already have work under these keys, so they're spelled out here too, and not imported.
pub const desk_key = "draft"
pub const budgets_key = "budgets"

// Puts a plan on the desk, as another tab would.
pub fn store_plan(tab: BrowserTab, plan: Plan, is_heard: Bool = true) {
  tab.store(:local, desk_key, json.encode(plan), is_heard: is_heard)
}

pub fn stored_plan(tab: BrowserTab) -> Plan {
  json.decode<Plan>(tab.stored(:local, desk_key) else "")
}

pub fn store_budgets(tab: BrowserTab, budgets: List<Budget>, is_heard: Bool = true) {
  tab.store(:local, budgets_key, json.encode(Shelf { budgets }), is_heard: is_heard)
}

pub fn stored_budgets(tab: BrowserTab) -> List<Budget> {
  json.decode<Shelf>(tab.stored(:local, budgets_key) else "").budgets
}

pub fn stored_names(tab: BrowserTab) -> List<Text> {
  stored_budgets(tab).map(budget => budget.name)
}

// The desk's plan and the saved budgets, byte for byte.
pub fn stored_texts(tab: BrowserTab) -> (Text?, Text?) {
  (tab.stored(:local, desk_key), tab.stored(:local, budgets_key))
}

// Opens the page with just these choices on the desk, and these figures in place of the originals.
pub fn open_with(choices: [(Year, Choice)], figures: [(Figure, Value)] = []) -> BrowserTab {
  tab = open_tab("/")
  store_plan(tab, plan_of(choices, figures: figures))
  tab.reload()
  tab
}

// A first visit, on a touch screen of 390 × 800.
pub fn open_on_phone() -> BrowserTab {
  tab = open_blank_tab()
  tab.add_touch_screen()
  tab.resize(390, 800)
  tab.visit("/")
  tab
}

// Asking for a box moves a test to Chromium. The simulated browser has no undo of its own, so it
// can't show the harm that one does.
pub fn use_chromium(tab: BrowserTab) { _ = tab.bounding_box(css("main")) }

// A press that comes any sooner after a dialog opens or closes may be half of a double one. The
// page then asks where it was, which moves the test to Chromium.
pub fn pause() { wait(600ms) }

// Presses keys, such as "7 enter ctrl+z", wherever the focus is.
pub fn press_all(tab: BrowserTab, keys: Str) {
  for key in keys.words() { tab.press(key) }
}

// Scrolls the page until the target's middle is this far below the top of the window, if it can.
pub fn scroll_until(tab: BrowserTab, target: Str, y: F64) {
  tab.hover(target)
  box = tab.bounding_box(target)
  tab.scroll_by(target, 0.0, box.y + box.height / 2.0 - y)
}

pub fn open_with_every_goal_met() -> BrowserTab {
  open_with([
    (0, :fund(:solar, 2.40)),
    (0, :fund(:wharf, 3.00)),
    (1, :fund(:hospital, 2.00)),
    (1, :fund(:market, 1.20)),
    (2, :hire(:health, 10)),
    (2, :hire(:education, 10)),
    (4, :fund(:water, 0.80)),
    (4, :fund(:clinic, 0.90)),
  ])
}

// There's next to no revenue, and the existing bills are as large as they can be.
pub fn bleakest_figures() -> List<(Figure, Value)> {
  var figures: List<(Figure, Value)> = [(:reserve, :money(-999.99))]
  for year in 0..=5 {
    figures.extend([
      (:year(year, :fishing), :money(0)),
      (:year(year, :trust_fund), :money(0)),
      (:year(year, :taxes), :money(0.01)),
      (:year(year, :salaries), :money(999.99)),
      (:year(year, :running_costs), :money(999.99)),
    ])
  }

  figures
}

// Every choice is made that can be.
pub fn busiest_choices() -> List<(Year, Choice)> {
  var choices = List<(Year, Choice)>()
  for project in Project.all { choices.push((0, :fund(project, 99.99))) }
  for year in all_years {
    for ministry in Ministry.all {
      choices.extend([(year, :hire(ministry, 10)), (year, :maintain(ministry, 0))])
    }
  }

  choices
}

// The busiest choices, with every figure at its most.
pub fn open_with_everything(except: [(Figure, Value)]) -> BrowserTab {
  open_with(busiest_choices(), figures: all_figures().map(it => (it, it.range().ends().1)) + except)
}

// This is overdrawn with no fall at all, which keeps the stress test quick.
pub fn overdrawn_plan() -> Plan {
  plan_of([(0, :fund(:wharf, 3.00)), (0, :fund(:airport, 2.50)), (0, :fund(:solar, 2.40))])
}

pub fn number_at(tab: BrowserTab, selector: Str, attribute: Str) -> F64 {
  tab.attribute(css(selector), attribute)?.to_float() else panic("that attribute isn't a number")
}

// Reads a height in a chart against its gridlines, as a person would.
pub fn read_axis(tab: BrowserTab, chart: Str, y: F64) -> F64 {
  zero = number_at(tab, "{chart} [data-tick='0'] line", "y1")
  ten = number_at(tab, "{chart} [data-tick='10'] line", "y1")
  (zero - y) / (zero - ten) * 10.0
}

// Says from what percentage to what a band of the free share's chart runs.
pub fn band_span(tab: BrowserTab, year: Int, ink: Str) -> Text {
  band = ".share-chart [data-year='{year}'] .ink-{ink}"
  top = number_at(tab, band, "y")
  ends = [top + number_at(tab, band, "height"), top]
  ends.map(y => (read_axis(tab, ".share-chart", y) + 0.0001).to_fixed(1)).join(" to ")
}

// Picks a year or a ministry.
pub fn pick(tab: BrowserTab, name: Str) { tab.click(css("[role=tab] b", text: name)) }

// Returns each row of a table as its cells' texts, with bars between them.
pub fn table_rows(tab: BrowserTab, within: Str) -> List<Text> {
  cells = tab.texts(css("{within} tbody tr:not([aria-hidden]) > *"))
  cells.chunks(tab.count(css("{within} thead th"))).map(row => row.join("|"))
}

// Returns the amounts on one line of the accounts, with bars between them.
pub fn ledger_line(tab: BrowserTab, label: Str) -> Text? {
  tab.click("Accounts")
  rows = table_rows(tab, ".ledger")
  row = try rows.first_where(it => it.starts_with("{label}|"))
  row[label.size + 1..]
}

// What the ministers' draft closes its years at.
pub const draft_closings = "3.09|3.52|3.54|3.82|2.81"

pub fn closings(tab: BrowserTab) -> Text? { ledger_line(tab, "Closing balance") }

// The names in the stress test's table, from the top.
pub fn listed_names(tab: BrowserTab) -> List<Text> { tab.texts(css(".verdicts tbody b")) }

pub fn enter_figure(tab: BrowserTab, label: Str, typed: Str) {
  tab.click("Figures")
  tab.type(label, typed)
  tab.press_in(label, "enter")
}

// Opens Save budget, and types the name.
fn type_name(tab: BrowserTab, name: Str) {
  tab.click("Save budget")
  pause()
  tab.type("Name", name)
}

// Saves by the button, under a name that's free.
pub fn save_as(tab: BrowserTab, name: Str) {
  type_name(tab, name)
  tab.click("Save")
  pause()
}

// Tries any name by Enter, and stops at the question or the refusal, if there is one.
pub fn enter_name(tab: BrowserTab, name: Str) {
  type_name(tab, name)
  tab.press_in("Name", "enter")
}

// Shows a fall that starts in 2028 in the plan and the accounts.
pub fn apply_fall(tab: BrowserTab, percent: Int, lasting: Str) {
  tab.click("Stress test")
  tab.type("License income falls by", "{percent}")
  tab.type("Starting", "in 2028")
  tab.type("Lasting", lasting)
  tab.click("Show this fall in the plan and the accounts")
}
