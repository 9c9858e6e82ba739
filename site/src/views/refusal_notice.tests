import test_tabs { BrowserTab, css, open_tab }
import ../helpers { closings, ledger_line }

with test_tabs

const fishing = "Fishing licenses, 2028"

fn notices(tab: BrowserTab) -> List<Text> { tab.texts(css(".refused-figures[role=alert] p")) }

fn reason_beside(tab: BrowserTab, label: Str) -> List<Text> {
  tab.texts(css(`[aria-label="` + label + `"] + .notes .refusal`))
}

test "a figure that's refused on the way to Accounts is reported there, and keeps its reason" {
  set_time_limit(120s)
  tab = open_tab("/")
  tab.click("Figures")
  tab.type(fishing, "12,50")
  tab.click("Accounts")
  expect notices(tab)
    == ["“Fishing licenses, 2028” wasn't changed. It must be a number, such as 18.00."]
  expect ledger_line(tab, "Fishing licenses")?.starts_with("18.00|") == true

  tab.click("Plan")
  tab.click("Figures")
  expect tab.value(fishing) == "18.00"
  expect reason_beside(tab, fishing) == ["Not changed. It must be a number, such as 18.00."]

  tab.type(fishing, "12.50")
  tab.click("Accounts")
  expect notices(tab).is_empty() and closings(tab)?.starts_with("−2.41|") == true
}
