import random
import test_tabs { BrowserTab, css, open_tab }
import ../helpers {
  closings, enter_figure, ledger_line, open_with, press_all, save_as, store_plan, stored_budgets,
  stored_plan, use_chromium,
}
import ../rules/plan { Plan, plan_of }

with test_tabs

const fishing = "Fishing licenses, 2028"
const taxes = "Taxes, 2028"

fn fishing_in_accounts(tab: BrowserTab) -> Text? {
  (try ledger_line(tab, "Fishing licenses")).cut('|').0
}

test "a figure takes effect on Enter or on leaving its field, as one step, and shows its original" {
  tab = open_with([])
  tab.click("Figures")
  tab.type("Taxes, 2029", "1")
  tab.type("Taxes, 2029", "18.5")
  expect stored_plan(tab) == Plan() and tab.count(css(".original")) == 0
  tab.press_in("Taxes, 2029", each("enter", "tab"))
  expect tab.value("Taxes, 2029") == "18.50" and tab.texts(css(".original")) == ["Original: 17.30"]
  expect tab.texts(css(".free")) == ["7.00", "8.50", "7.60", "7.90", "8.20", "8.50"]

  tab.click("Undo")
  expect tab.value("Taxes, 2029") == "17.30" and tab.count(css(".original")) == 0
  expect tab.is_disabled("Undo")
  tab.click("Redo")
  tab.reload()
  tab.click("Figures")
  expect tab.value("Taxes, 2029") == "18.50"
}

test "going to another screen in mid-entry keeps the figure" {
  tab = open_with([])
  tab.click("Figures")
  tab.type("Opening reserve", "−2.55")
  tab.click("Plan")
  expect tab.is_visible("$3.80m is left over. The reserve ends the year at $1.25m.")
}

test "the same figure, however it's written, isn't a step" {
  tab = open_with([])
  enter_figure(tab, "Opening reserve", " +3")
  expect tab.value("Opening reserve") == "3.00" and tab.is_disabled("Undo")
}

test "a refused entry has its reason beside it, and the old figure stands" {
  set_time_limit(120s)
  tab = open_with([])
  years = "Years of work, Airport terminal"
  for (label, typed, why) in [
    (taxes, "", "It can't be empty."),
    (taxes, "abc", "It must be a number, such as 17.00."),
    (taxes, "17,5", "It must be a number, such as 17.00."),
    (taxes, "17.005", "It can't be finer than 0.01."),
    (taxes, "0", "It must be from 0.01 to 999.99."),
    (taxes, "-1", "It must be from 0.01 to 999.99."),
    (taxes, "1000", "It must be from 0.01 to 999.99."),
    (years, "0", "It must be from 1 to 5."),
    (years, "6", "It must be from 1 to 5."),
    (years, "1.5", "It must be a whole number."),
  ] {
    enter_figure(tab, label, typed)
    tab.press("tab")
    expect tab.texts(css("[aria-label='{label}'] + .notes")) == ["Not changed. {why}"]
    expect tab.value(taxes) == "17.00" and tab.value(years) == "3"
    expect stored_plan(tab) == Plan() and tab.is_disabled("Undo")
  }
}

test "a reason goes once the figure is typed again, or undone" {
  tab = open_with([])
  enter_figure(tab, "Opening reserve", "4")
  enter_figure(tab, "Opening reserve", "abc")
  expect tab.value("Opening reserve") == "4.00" and tab.count(css(".refusal")) == 1
  if each(true, false) { enter_figure(tab, "Opening reserve", "4.00") } else { tab.click("Undo") }
  expect tab.count(css(".refusal")) == 0
}

test "the keys for Undo and Redo work in a field, except in mid-entry" {
  tab = open_with([])
  enter_figure(tab, "Opening reserve", "4")
  tab.press_in("Opening reserve", "ctrl+z")
  expect tab.value("Opening reserve") == "3.00"
  tab.press_in("Opening reserve", "ctrl+shift+z")
  tab.type("Taxes, 2028", "1")
  tab.press_in("Taxes, 2028", "ctrl+z")
  expect tab.value("Opening reserve") == "4.00"
}

test "Ctrl+Z takes back a field's typing, and then the page's last step" {
  set_time_limit(120s)
  tab = open_tab("/")
  tab.click("Figures")
  tab.type(fishing, "15")
  press_all(tab, "tab 7 ctrl+z")
  expect tab.value(taxes) == "17.00" and tab.value(fishing) == "15.00"
  expect tab.texts(css(".free"))[0] == "4.00"
  tab.press("ctrl+z")
  expect tab.value(fishing) == "18.00" and tab.texts(css(".free"))[0] == "7.00"
  if each(true, false) { tab.click("Redo") } else { tab.press("ctrl+shift+z") }
  expect tab.value(taxes) == "17.00" and tab.value(fishing) == "15.00"
  expect tab.texts(css(".free"))[0] == "4.00" and closings(tab)?.ends_with("|−0.19") == true
}

test "Ctrl+Y brings back a field's typing, and is never the page's Redo" {
  set_time_limit(120s)
  tab = open_tab("/")
  use_chromium(tab)
  tab.click("Figures")
  tab.focus(taxes)
  for (keys, shown) in [
    ("ctrl+a 1 6 ctrl+z", "17.00"),
    ("ctrl+y", "16"),
    ("enter", "16.00"),
    ("ctrl+z", "17.00"),
    ("ctrl+y", "17.00"),
  ] {
    press_all(tab, keys)
    expect tab.value(taxes) == shown
  }

  expect tab.is_enabled("Redo")
}

test "Ctrl+Z in a question changes nothing behind it" {
  set_time_limit(120s)
  tab = open_tab("/")
  use_chromium(tab)
  enter_figure(tab, fishing, "15")
  tab.click("Restore the originals")
  tab.press("ctrl+z")
  (answer, expected) = each(("Discard", "18.00"), ("Cancel", "15.00"))
  tab.click(answer)
  expect tab.value(fishing) == expected and fishing_in_accounts(tab) == expected
}

test "Ctrl+Z never enters a figure that was only halfway through an edit" {
  set_time_limit(120s)
  tab = open_tab("/")
  tab.click("Figures")
  tab.press_in(fishing, "home")
  press_all(tab, "right delete 7 end backspace backspace 5 0 enter tab 7 ctrl+z ctrl+z")
  expect tab.value(fishing) == "18.00" and fishing_in_accounts(tab) == "18.00"
  tab.click("Redo")
  expect fishing_in_accounts(tab) == "17.50" and closings(tab)?.ends_with("|2.31") == true
  tab.click("Figures")
  expect tab.value(fishing) == "17.50"
}

// What the officer expects of the fields for 2028's fishing licenses and taxes, in that order.
data Expected {
  figures: [Int; 2] = [18, 17],
  earlier: List<[Int; 2]> = [],
  later: List<[Int; 2]> = [],
  focus: Int = 0,
  typing: Int? = none,
  taken_back: Int? = none,
}

fn Expected.enter(edit self) {
  if @typing is some(typed) and typed != @figures[@focus] {
    @earlier.push(@figures)
    @later = []
    @figures[@focus] = typed
  }

  (@typing, @taken_back) = (none, none)
}

fn Expected.undo(edit self) {
  @taken_back = @typing.take()
  if @taken_back is none and @earlier.pop() is some(before) {
    @later.push(replace(edit @figures, before))
  }
}

fn Expected.redo(edit self) {
  if @typing is none { @typing = @taken_back.take() }
  if @typing is none and @later.pop() is some(after) {
    @earlier.push(replace(edit @figures, after))
  }
}

test "whatever is typed, undone and redone, the fields and the plan have the figures entered" {
  set_time_limit(180s)
  tab = open_with([])
  use_chromium(tab)
  tab.click("Figures")
  tab.focus(fishing)
  fields = [fishing, taxes]
  var draws = random.new(each(1, 2, 3)), expected = Expected {}
  for _ in 0..40 {
    match draws.below(12) {
      0..=2 => {
        digit = 1 + draws.below(9)
        press_all(tab, "ctrl+a {digit}")
        (expected.typing, expected.taken_back) = (digit, none)
      }
      3 => {
        tab.press("enter")
        expected.enter()
      }
      4 | 5 => {
        tab.press(["tab", "shift+tab"][expected.focus])
        expected.enter()
        expected.focus = 1 - expected.focus
      }
      6..=8 => {
        tab.press("ctrl+z")
        expected.undo()
      }
      9 | 10 => {
        tab.press("ctrl+shift+z")
        expected.redo()
      }
      else => {
        tab.click("Save budget")
        press_all(tab, "a ctrl+z ctrl+z ctrl+z ctrl+shift+z ctrl+y escape")
        tab.focus(fields[expected.focus])
        expected.enter()
      }
    }

    for i, field in fields {
      typing = if i == expected.focus { expected.typing } else { none }
      expect tab.value(field) == (typing.map(it => "{it}") else "{expected.figures[i]}.00")
    }

    kept = stored_plan(tab).figures().of_year(0)
    expect [kept.fishing.units, kept.taxes.units] == expected.figures.map(it => it * 100)
  }
}

test "changing a figure changes no choice and no saved budget" {
  tab = open_with([(0, :fund(:hospital, 2.00))])
  save_as(tab, "Mine")
  (plan, budgets) = (stored_plan(tab), stored_budgets(tab))
  enter_figure(tab, "Local cost, Hospital wing", "0.01")
  expect stored_plan(tab) != plan and stored_plan(tab).has_choices_of(plan)
  expect stored_budgets(tab) == budgets
  enter_figure(tab, "Local cost, Hospital wing", "2")
  expect stored_plan(tab) == plan
}

test "two tabs that are typing at once keep both figures" {
  (first, second) = (open_with([]), open_tab("/"))
  first.click("Figures")
  first.type("Opening reserve", "4")
  enter_figure(second, "Taxes, 2028", "20")
  expect first.value("Opening reserve") == "4" and first.value("Taxes, 2028") == "20.00"
  first.press_in("Opening reserve", "enter")
  expect stored_plan(second)
    == plan_of([], figures: [(:reserve, :money(4)), (:year(0, :taxes), :money(20))])
}

test "a figure doesn't erase work that this tab never heard of" {
  tab = open_with([])
  var theirs = plan_of([(4, :hire(:fisheries, 6))], figures: [(:year(0, :taxes), :money(20))])
  store_plan(tab, theirs, is_heard: false)
  enter_figure(tab, "Opening reserve", "4")
  theirs.set_figure(:reserve, :money(4))
  expect stored_plan(tab) == theirs
}
