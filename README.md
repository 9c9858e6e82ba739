# Island Budget, Five Years On

You're the budget officer of Motuvai, an invented Pacific nation. Once salaries and running costs are paid, only 17.5% of its revenue is free. Divide that among five ministries for 2028 to 2032, and see what each choice claims from the years after.

- **Plan.** Pick a year and a ministry, and move the sliders for hiring, upkeep and construction. The island, the chart of the free share and the table of each choice's later costs all follow. The cabinet has six goals, and with the original figures one budget can meet them all.
- **Accounts** has every line of every year, and offers them as CSV, whose first cell names any fall that they include. Its switch, **Round to $0.1m**, gives both to one decimal place, as the cabinet's papers do.
- **Stress test** tries the saved budgets, and the one on your desk, against a fall in fishing license income. It finds the largest fall that each survives up to the end of 2032, and says when a fall goes on past that. Its table also has the free share that each hands on, in 2033 and once all its buildings are open.
- **Figures** is where you type your own forecast, pay and project terms, in place of the *originals*.

The page opens on a draft that gets tighter every year. **Start afresh** clears its choices, and Undo (Ctrl+Z or ⌘Z) takes back changes to the plan until you reload or change it in another tab. So Start afresh, Restore the originals and Open ask first, if they'd discard work that isn't saved. Budgets are kept in your browser, and there's no server.

It's written in Stet, whose pages are experimental. It has been tried only in Chromium.

    stet run --watch    # serves the page
    stet prove          # proves the claims
    stet test           # runs the tests, many of which need Chromium
    stet release        # writes the site to site/dist

## The rules

- **The books balance.** Each year's spending and closing balance equal its income and opening balance. Money is counted in steps of $0.01m, and shown in them unless the accounts are rounded. Either way, the figures on the page add up exactly.
- **A deficit is allowed, and shown.** It comes out of the reserve. Past that it's an overdraft, which costs 8% in the next year, rounded down. A negative opening reserve is an overdraft too. Choices are never cut to fit, even when fishing income falls.
- **Round to $0.1m changes only how the accounts are shown,** on their screen and in the CSV. Each amount, totals included, is the exact one rounded to the nearest tenth, with halves away from zero, and the decimal is always written. The CSV's first cell is then "$ millions, rounded to 0.1", followed by any fall. The switch is off whenever the page is loaded, and nothing else moves it. It isn't saved with a budget, and isn't a step of Undo.
- **Rounded accounts still add up.** Where rounded amounts would miss the total income, the total spending, the surplus or deficit or the closing balance, a line of *rounding* just above that one holds the difference. It's in both the table and the CSV, and only if some year needs it. A year's sum beside the table names its rounding too, and ends in the sum of its rounded terms, which may not be the exact sum rounded.
- **Rounding hides no deficit or overdraft.** One of less than $0.05m keeps its sign, unlike a share. It's −0.0, in red, with a sentence under the table to explain it, and -0.0 in the CSV.
- **A fall takes its percentage of each year's own fishing income,** with the loss rounded down to $0.01m.
- **Donor money goes only to its named project, once the local match is paid in full.** A match can be paid over several years, and counts as spent when it's paid. One that's never completed stays spent. Work starts in the year that completes it, and the grant comes in one part for each year of work. The parts are rounded down to $0.01m, and the last takes the remainder.
- **A project takes no more than its local cost.** If you raise an early payment, the later ones shrink to what's still needed, and they come back if you lower it again. Later payments come back even if they had shrunk to nothing, and so couldn't be seen. **Drop** takes back all of them.
- **Changing a local cost changes no choice.** If it rises past what's been offered, the project is short. If it falls, payments shrink to what's needed, and come back if it rises again. A payment's slider moves by $0.10m, or by $0.01m when the payment or what's needed lies between those steps.
- **Running costs begin when a building is finished,** which is as its last year of work ends. So they first show in the next year, along with its upkeep and any earnings.
- **New staff stay.** Their first year is paid from free money, and every later one comes off the top.
- **Skipped upkeep returns doubled,** two years later, as repairs that have to be paid.
- **Shares round to the nearest tenth of a point,** with halves away from zero. One that rounds to nothing has no sign.
- **A goal is met at its figure, and not short of it.** The free share is judged as it's shown, so 14.95% counts as 15.0%.
- **The share that's handed on counts the buildings still under way.** A building is *under way* if its local cost is paid in full by 2032 and it isn't open in 2033. The share *once all are open* is 2033's free share, with those buildings' yearly earnings added to the revenue and their running costs to the bills. The goal needs both shares to reach 15.0%, with usual income. A sentence by the chart gives the second share with any fall that the chart's 2033 has, and the stress test gives it with none. It never enters the accounts or the CSV.
- **The stress test stops at 2032,** since 2033's choices are the successor's.
- **The stress test and the reserve's goal judge the ends of years.** So an opening overdraft that's cleared in 2028 doesn't count, though it still costs its interest.
- **Scrolling never moves a slider.** A finger moves one only once it has gone 16 pixels sideways, and further sideways than up or down, without the page scrolling. So a tap on the track does nothing, and for a smaller change you drag past it and come back. A mouse and the keys act at once.
- **A double tap or click does what a single one does,** if the first puts something else under the pointer, as Open and Discard do. For half a second after that's drawn, a press on the same spot is ignored. The same spot is within 40 pixels for a finger, and 8 for a mouse. Anything later or further off counts, and so do the keys and repeated presses of a button that stays, such as Undo.
- **A figure takes effect on Enter or on leaving its field,** as one step of Undo. One that's empty, not a number, out of range or finer than 0.01 is refused. The field goes back to the old figure, and the reason stays beside it, across visits to other screens, until you type there, the figure changes or you reload. A changed figure shows its original. The free money on that screen is with usual income, whatever fall the plan and the accounts show.
- **A refusal follows you out of Figures.** The other screens and Save budget say which figures weren't changed on your latest visit there, and why. They stop when that reason goes, or when you come back to Figures.
- **In a half-typed field, Ctrl+Z takes back only that field's typing,** all at once, and Redo's keys (Ctrl+Shift+Z or ⇧⌘Z) bring it back. With no typing left, they're the page's Undo and Redo. In a dialog, they change nothing behind it. So a field that you aren't typing in shows the figure that the accounts use and that Save budget keeps.
- **Each figure has a range,** in $ millions. The opening reserve is −999.99 to 999.99. A year's figures are 0 to 999.99, a ministry's 0.01 to 99.99, and a project's 0 to 99.99, with 1 to 5 whole years of work. Taxes and local costs are at least 0.01, and a project with no donor has no grant.
- **Figures belong to a budget.** They're kept with the desk, saved with a budget and brought back by Open. Changing one changes no choice and no saved budget, and putting it back restores every answer. Whatever was stored before there were figures has the originals, and stored figures that break their rules count as damage.
- **The stress test tries each budget on its own figures,** and marks those that were saved with figures other than the desk's. While **Try all on the desk's figures** is on, it tries their choices on the desk's figures, the marks stay, and Open brings only the choices. That switch is off whenever the page is loaded. The amount that's lost, and fishing's share of 2028's revenue, are always the desk's.
- **Saving over a name asks first,** and names the budget that would go. Cancel changes nothing, and keeps the typed name. If another tab changes or deletes that budget meanwhile, nothing is replaced, and the page says so.
- **Delete is for good.** It asks first, naming the budget, and Undo doesn't bring that back.
- **Start afresh clears only the choices, and Restore the originals resets only the figures.**
- **Those two and Open ask first,** unless the desk, figures included, is a saved budget, or they'd discard no choice and no changed figure. A changed figure is discarded if it gets another value. The choices are taken as a whole, so opening a budget that only adds to them asks too. If the desk's plan changes while the question is up, nothing is discarded, and the page says so. Undo and Redo never ask, since each takes back the other.
- **Names are the same if they differ only in case or spacing.** A run of spaces inside one counts as one space. Budgets that were saved under such names before all stay, and each can be opened and deleted. A save replaces just one of them: the one that's spaced as you typed it, or else the first.
- **No budget can be saved as "On your desk",** whatever its case or spacing, since that's the desk's name in the stress test. One that already has it can still be opened and deleted.
- **A saved budget that can't be read hides no other.** The stress test lists the sound ones and says that something can't be read. The damaged text stays in the browser until you delete it there, and the examples don't come back. If the plan on the desk can't be read, the page says so and shows the ministers' draft.
- **What the browser won't store isn't passed off as saved.** A refused save or deletion is reported and taken back. The plan on the desk can still be changed, under a warning that stays until it's stored.

The *free share* is the part of the nation's own revenue, without grants, that's left after salaries, running costs, repairs and interest. Its chart goes on to 2033, the year that you hand on. The original figures are made up, and prices are constant.

## Limits

The owner has accepted these.

- A browser that's killed can lose the last minute's saves, and of two tabs that save within a few milliseconds, one can lose.
- There's no checksum, and none is wanted. So damage that leaves another valid plan, such as 7 teams for 4, isn't noticed.
- The page can't recover a desk plan that it can't read, and budgets can't be kept in files.
- The desk and the first 21 saved budgets each have a line that looks different, and the same in the chart, the legend and the table. From the 22nd, the looks repeat.
- A spreadsheet may read the rounded CSV's -0.0 as 0, and so lose the sign of a deficit or an overdraft under $0.05m.
- The stress test slows at about 100 budgets.
- With very large figures, a table may have to be scrolled sideways, shares that don't fit under the chart's columns are listed below it, and the island shows no more than 14 boats.
- A tab that still runs the page from before there were figures takes a plan with changed figures, or a payment over $3.00m, for damage. It keeps the text.

## What's proved

The proofs are about the calculations and the rules for keeping budgets. What the screens and the CSV show, and that a screen never crashes, are only tested.

### The money

These hold for all choices, all figures in range and every fall in income. They take a ministry's pay and upkeep, and a project's terms, as given. That those are the ones typed for that ministry or project is only tested.

- The forecast always gives an answer, with no crash or overflow. So do the lines of the accounts, each choice's costs over the five years, the goals and the search for the largest safe fall.
- Each year balances, and its totals count all of its income and spending. Its deficit is what the balance fell by. It opens with the last year's closing balance, or with the typed reserve. Its taxes, trust fund and existing bills are that year's figures (accounts.stet).
- Grants never change the closing balance, or count as the nation's own revenue (accounts.stet).
- A donor pays nothing until the officer's offers cover the match. It then pays in just the years of work, in parts that add up to exactly its grant. All but the last are rounded down. A project with no donor gets nothing, and no choice or figure for anything else changes a project's grant or dates (works.stet).
- Each year's payments to projects are charged to the budget (accounts.stet). That a project's payments add up to its match before the donor pays, and never to more than its local cost, is only tested.
- A building's running cost, upkeep and earnings count in every year after it's finished, and in none before (works.stet, accounts.stet).
- Every hire is charged in its own year and in all later ones. Each year is charged twice the upkeep that went unpaid two years before, and 8% of the last year's overdraft (accounts.stet). Skipping upkeep always costs more in the end (ministries.stet).
- A fall takes its percentage of each year's own fishing income, rounded down, in just the years that it lasts (fishing.stet, accounts.stet).
- A budget isn't overdrawn by 2032 at any whole percentage up to its largest safe fall, and is at one point more. The year that's given for an overdraft is the first (stress.stet).
- The share once all are open adds the earnings and running costs of just the buildings under way, and changes nothing else in 2033. It counts the running cost of every funded building, once (handover.stet).
- Each of the six goals is met just when the plan reaches its figure. For the free share, both shares have to reach 14.95% (goals.stet). That all six are listed, in words that name the same figures, is only tested.
- On Accounts, the opening balance, total income, total spending, surplus or deficit and closing balance are the forecast's, with their signs. Each grant is listed, as received and as spent, under its own project's name (ledger.stet). The other lines, such as Repairs, are only tested.
- With **Round to $0.1m** on, an amount rounds to the nearest tenth, with halves away from zero. With it off, the amount stays as it is. Either way, an amount in the accounts' table has a minus sign just when the exact one is negative (money.stet). Writing its digits, and amounts such as "−$1.20m" on the other screens, is only tested.
- Each of the four sums in the rounded accounts adds up, counting its line of rounding. The rounding in the surplus or deficit and in the closing balance is at most $0.1m, each or together (ledger.stet). The rounding in income and in spending is simply whatever the items miss their total by. That it's small, and so hides no missing line, is only tested. So is joining the four sums into one table.
- A share rounds to the nearest tenth, with halves away from zero, and 14.95% is the least that rounds to 15.0% (money.stet). Writing it out is only tested.

### Keeping plans and budgets

These hold for any step that doesn't crash. That each control takes the right step, and that the browser stores the result, are only tested.

- A choice changes no other choice and no figure. Drop takes back all of one project's payments, and nothing else (plan.stet).
- Setting a figure changes no choice and no other figure, and putting it back restores the plan (plan.stet). No entry is accepted outside its figure's range (typed_figure.stet). That the ranges are the ones above, that a valid entry is accepted as typed, and that saved budgets are left alone, are only tested.
- Replacing the choices keeps the desk's figures, restoring the originals keeps its choices, and opening a whole budget brings both (replacement.stet).
- Saving puts a budget in the list, and loses none but the one that the officer agreed to replace, even where several share its name. If what's under that name has changed meanwhile, it does nothing. Nothing is saved under the desk's name (shelf.stet). Which names count as the same is only tested.
- Deleting takes out one budget, and only if it still has the name and the plan that were chosen. Deleting damaged entries spares the rest (shelf.stet).
- Each entry of a damaged list is either listed or set aside, and none is lost (shelf.stet). Finding the entries in the stored text, and rescuing budgets from text that's cut short, are only tested.
- The steps that delete run only after a yes in a dialog, and saving replaces a budget only after a yes about that one (app.stet).
- Start afresh, Restore the originals and Open go ahead only after a yes, or if they'd lose no unsaved work (app.stet). When the desk differs from every saved budget, losing its choices or a changed figure counts as losing work (replacement.stet). Looking first for what other tabs have stored, and that the desk still holds the plan that the yes was for, are only tested.

The last two rest on Stet's experimental model of a page, and the words of their questions are only tested.

### The stress test's chart

The desk and the first 21 saved budgets each get a different pair of color number and dashes (balance_chart.stet). The style sheet's eight colors were checked by eye.

## What's only tested

- The forecast's free money, grants and balances, and the share once all are open, agree with a separately written model on generated plans and figures (model.tests).
- The lines of the accounts add up to their totals, and the table of choices explains all that a plan changes.
- Every amount in the CSV reads back with its sign, its years balance, and it matches the screen. The rounded CSV is the exact one as it would be retyped by hand, with lines of rounding that make it add up.
- **Round to $0.1m** changes no other screen and nothing that's stored, and stays as it is until a reload.
- What the page shows. Page tests read back the figures, tables and charts against answers worked out by hand, down to a deficit of $0.01m. They also try typing and refusing figures, the ends of their ranges, Undo, saving, sorting, 22 lines in one chart, two tabs at once, a tab that misses another's writes, reading the charts by keyboard, a phone's width and random use.
- That a swipe changes nothing, and that a second tap or click adds nothing to the first, at drawn positions on a phone's screen. Touch is emulated in Chromium, and no real phone has been tried.
- That the fields and the stored plan agree with a model after drawn typing, Undo and Redo, and that a refused figure is reported however its field is left.
- Damaged storage, both for the plan on the desk and for the saved budgets, whose text is cut and garbled at every position.
- Storage that refuses writes, with one tab or two.

A stored plan's words and years, and the limits on its hires, upkeep, payments and figures, are checked at run time, as it's read.

## The code

In site/src, rules/ has the plain functions and their claims, rules/proofs/ has the accounts' lemmas, state/ has the vars, and views/ draws them. A plan holds both the choices and the figures. The originals and the ranges are in rules/figures.stet.

The page uses Stet's look, data tables, tabs, dialogs, toasts, tooltips, shortcuts, icons and undo. The charts and the island are SVG drawn here, since this copy of Stet has no part for charts. The Figures screen puts plain fields in data tables, and leaves the data table's grid. That edits one cell at a time with a spreadsheet's keys, in a list that scrolls, where this screen needs fields that a phone can tap, each with its own original and reason. The sliders leave extra/gestures too. It's for a surface that takes every touch, where a swipe over a slider has to scroll the page. Its double tap is for one element, where the two halves here land on different screens.
