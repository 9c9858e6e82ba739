# Island Budget, Five Years On

You're the budget officer of Motuvai, an invented Pacific nation. Once salaries and running costs are paid, only 17.5% of its revenue is free. Divide that among five ministries for 2028 to 2032, and see what each choice claims from the years after.

- **Plan.** Pick a year and a ministry, and move the sliders for hiring, upkeep and construction. The island, the chart of the free share and the table of each choice's later costs all follow. The cabinet has six goals, and one budget can meet them all.
- **Accounts** has every line of every year, and offers them as CSV.
- **Stress test** tries the saved budgets, and the one on your desk, against a fall in fishing license income. It finds the largest fall that each survives.

The page opens on a draft that gets tighter every year. **Start afresh** clears it, and Undo (Ctrl+Z or ⌘Z) takes back changes to the plan until you reload or change it in another tab. Budgets are kept in your browser, and there's no server.

It's written in Stet, whose pages are experimental. It has been tried only in Chromium.

    stet run --watch    # serves the page
    stet prove          # proves the claims
    stet test           # runs the tests, a few of which need Chromium
    stet release        # writes the site to site/dist

## The rules

- **The books balance.** Each year's spending and closing balance equal its income and opening balance. Money is counted and shown in steps of $0.01m, so the figures on the page add up exactly.
- **A deficit is allowed, and shown.** It comes out of the reserve. Past that it's an overdraft, which costs 8% in the next year, rounded down. Choices are never cut to fit, even when fishing income falls.
- **Donor money goes only to its named project, once the local match is paid in full.** A match can be paid over several years, and counts as spent when it's paid, even if it's never completed. Work starts in the year that completes it, and the grant comes in equal parts, one for each year of work.
- **A project takes no more than its local cost.** If you raise an early payment, the later ones shrink to what's still needed, and they come back if you lower it again. **Drop** takes back all of them.
- **Running costs begin when a building is finished,** which is as its last year of work ends. So they first show in the next year, along with its upkeep and any earnings.
- **New staff stay.** Their first year is paid from free money, and every later one comes off the top.
- **Skipped upkeep returns doubled,** two years later, as repairs that have to be paid.

The *free share* is the part of the nation's own revenue, without grants, that's left after salaries, running costs, repairs and interest. Its chart goes on to 2033, the year that you hand on. All the figures are made up, and prices are constant.

## What's proved

These hold for every plan and every fall in income, whenever the calculation returns. That it never panics is only tested.

- Each year's totals balance, its deficit is just what the balance fell by, and it opens with what the last year closed with. Grants never change the closing balance, and every local payment to a project is charged to the budget (accounts.stet).
- A donor pays nothing until the match is complete, then pays in just the years of work, and never pays more than it promised that project. No choice about anything else changes a project's grant or its dates (works.stet).
- A building's running cost is charged in every year after it's finished, and in none before (works.stet, accounts.stet).
- A ministry's hires are added to its later salaries, and its repair bill is twice what it skipped two years before, so skipping never costs less in the end (ministries.stet). Carrying those two sums into the accounts is only tested.
- A budget is never overdrawn at any whole percentage up to its largest safe fall, and is at one point more (stress.stet).
- Saving puts a budget in the list, and leaves those with other names as they were (shelf.stet). Which names count as the same, and writing the list to the browser, are only tested.

## What's only tested

- The forecast's free money, grants and balances, which take in revenue, upkeep and interest, agree with a separately written model on generated plans (model.tests).
- The lines of the accounts add up to their totals, and the table of choices explains all that a plan changes.
- What the page shows, including deficits and the cabinet's goals. Page tests read back the figures, tables and charts against answers worked out by hand. They also try Undo, saving, two tabs at once, damaged storage, a phone's width and random use.

## The code

In site/src, rules/ has the plain functions and their claims, state/ has the vars, and views/ draws them. The nation's figures are in rules/nation.stet and rules/projects.stet.

The page uses Stet's look, data tables, tabs, dialogs, toasts, tooltips, shortcuts, icons and undo. The charts and the island are SVG drawn here, since this copy of Stet has no part for charts.
