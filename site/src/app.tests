import test_tabs { css, open_tab }
import ./helpers { save_as }

with test_tabs

test "a saved plan that breaks a rule isn't used" {
  tab = open_tab("/")
  tab.store(:local, "draft", `{"hires":[[["health",0],4]]}`)
  tab.reload()
  expect tab.is_visible("Hire 20 nurses")
  for damaged in [`{"hires":[[["health",0],-4]]}`, `{"pledges":[[["solar",0],-1.00]]}`, "oops"] {
    tab.store(:local, "draft", damaged)
    tab.reload()
    expect tab.is_visible("Hire 15 nurses")
  }
}

test "every screen fits a phone, even with the longest name" {
  set_time_limit(120s)
  tab = open_tab("/")
  tab.resize(360, 740)
  save_as(tab, "W".repeat(40))
  for screen in Screen.all {
    tab.click(screen.label)
    expect not tab.overflows_horizontally(css("html"))
  }
}

test "a phone shows all five years of the accounts, so a late deficit isn't out of sight" {
  set_time_limit(120s)
  tab = open_tab("/")
  tab.resize(390, 800)
  tab.click("Accounts")
  deficit = tab.bounding_box(css(".ledger .danger"))
  expect deficit.x + deficit.width < 378.0
}

test "random use never breaks the page" {
  set_time_limit(5m)
  tab = open_tab("/")
  tab.click(each("Plan", "Stress test"))
  tab.run_random_steps(80)
}
