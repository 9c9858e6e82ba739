# Island Budget, Five Years On

This page shows how one year's budget choices claim the money of the years after. You're the budget officer of Motuvai, an invented Pacific nation, and you divide its free money among five ministries for 2028 to 2032. The cabinet has six goals, and with the original figures one budget can meet them all.

- *Free money* is what's left of the nation's own revenue, without grants, after salaries, running costs, repairs and interest. The *free share* is its part of that revenue, and is charted up to 2033, the year that you hand on.
- A *figure* is a number that you can type, such as a year's taxes. The *originals* are made up, and prices are constant.
- A *plan* is a set of choices and figures. The *desk* holds the plan that you're working on, and a *saved budget* is a copy under a name.
- A *fall* is a drop in income from fishing licenses.

## Make a budget

The page is written in Stet, whose pages are experimental, and has been tried only in Chromium. It has no server, and keeps your work in your browser. Run this in the project's folder, and open the address that it prints:

    stet run --watch

On a first visit, the desk holds an example, the ministers' draft.

1. **Plan** has sliders for each year's hiring, upkeep and construction, and shows their later costs. It says "The free share shrinks from 17.5% to 5.5%".
2. Pick **Education**, and **Drop** the Games stadium. The share now shrinks to 7.6%, since there's no stadium to run.
3. Go to **Accounts**, which has every line of every year, and offers them as CSV. The years close at 3.59, 4.02, 5.24, 6.72 and 6.91, in $ millions.
4. Press **Save budget**, type a name and press **Save**.
5. Go to **Stress test**. For the desk and each saved budget, it gives the largest fall that it survives, and the free share that it hands on.

To use your own forecast, pay and project terms, type them on **Figures**.

## The rules

### What must always hold

1. **Each year's spending and closing balance equal its income and opening balance exactly, and any deficit is shown.**
2. **Donor money goes only to its named project, and only once the local match is paid in full.**
3. **Running costs begin when a building is finished,** which is as its last year of work ends. So they first show in the next year, along with its upkeep and any earnings.

### Money and projects

- **A deficit is allowed.** It comes out of the reserve. Past that it's an overdraft, which costs 8% in the next year. A negative opening reserve is an overdraft too. Choices are never cut to fit, even when fishing income falls.
- **New staff stay.** Their first year is paid from free money, and every later one comes off the top.
- **Skipped upkeep returns doubled,** two years later, as repairs that have to be paid.
- **A project's local cost can be paid over several years.** That cost is the *match*, if there's a donor. It counts as spent when it's paid, even if it's never completed. Work starts in the year that completes it, and the grant comes in one part for each year of work.
- **A project takes no more than its local cost.** If you raise an early payment or lower the cost, payments shrink to what's still needed. They come back when they're needed again, even if they had shrunk to nothing and couldn't be seen. If the cost rises past what you've offered, the project is short. **Drop** takes back every year's payment.

### Rounding

- **Money is counted in steps of $0.01m,** and shown in them unless the accounts are rounded. Either way, the amounts on the page add up exactly. Interest, a fall's loss and a grant's equal parts are rounded down, and the grant's last part takes the remainder.
- **Shares and rounded accounts go to the nearest tenth,** with halves away from zero. A share that rounds to nothing has no sign. A deficit or an overdraft under $0.05m keeps its sign: it's −0.0 in red, with a sentence under the table to explain it, and -0.0 in the CSV.
- **The switch Round to $0.1m changes only how the accounts are shown,** on their screen and in the CSV. Each amount, totals included, is rounded from the exact one, and its decimal is always written. The switch is off whenever the page is loaded, and only you move it. It isn't saved with a budget, and isn't a step of Undo.
- **A line of rounding makes rounded amounts add up.** It holds whatever they'd miss the total income, the total spending, the surplus or deficit or the closing balance by, and stands just above that line. It's in both the table and the CSV, and only if some year needs it. A year's sum beside the table names its rounding too, and ends in the sum of its rounded terms, which may not be the exact sum rounded.
- **The CSV's first cell says what it holds.** That's "$ millions" or "$ millions, rounded to 0.1", followed by any fall that the accounts include.

### The goals and the stress test

- **A goal is met at its target, and not short of it.** The free share is judged as it's shown, so 14.95% counts as 15.0%.
- **The share that's handed on counts the buildings still under way.** A building is *under way* if its local cost is paid in full by 2032 and it isn't open in 2033. The share *once all are open* is 2033's free share, with those buildings' yearly earnings added to the revenue and their running costs to the bills. The goal needs both shares to reach 15.0%, with usual income. A sentence by the chart gives the second share with any fall that the chart's 2033 has, and the stress test gives it with none. It never enters the accounts or the CSV.
- **A fall takes its percentage of each year's own fishing income,** for as long as it lasts.
- **The stress test and the reserve's goal judge the ends of the years up to 2032.** So an opening overdraft that's cleared in 2028 doesn't count, though it still costs its interest. 2033's choices are the successor's, and the stress test says when a fall goes on past 2032.
- **The stress test tries each budget on its own figures,** and marks those that were saved with figures other than the desk's. While **Try all on the desk's figures** is on, it tries their choices on the desk's figures, the marks stay, and Open brings only the choices. That switch is off whenever the page is loaded. The amount that's lost, and fishing's share of 2028's revenue, are always the desk's.

### Figures

- **Figures belong to a plan.** They're kept with the desk, saved with a budget and brought back by Open. Changing one changes no choice and no saved budget, and putting it back restores every answer. A plan that was stored without figures has the originals.
- **A figure takes effect on Enter or on leaving its field,** and a changed one shows its original. A field that you aren't typing in shows the figure that the accounts use and that Save budget keeps. The free money on that screen is with usual income, whatever fall the plan and the accounts show.
- **Each figure has a range,** in $ millions. The opening reserve is −999.99 to 999.99. A year's figures are 0 to 999.99, a ministry's 0.01 to 99.99, and a project's 0 to 99.99, with 1 to 5 whole years of work. Taxes and local costs are at least 0.01, and a project with no donor has no grant.
- **An entry is refused if it's empty, not a number, out of range or finer than 0.01.** The field goes back to the old figure. The reason stays beside it, across visits to other screens, until you type there, the figure changes or you reload. The other screens and Save budget also say which figures were refused on your latest visit to Figures, and why, until that reason goes or you come back to Figures.

### Undo, and discarding work

- **Undo and Redo cover changes to the desk's plan,** until you reload or change it in another tab. Entering a figure is one step. Their keys are Ctrl+Z and Ctrl+Shift+Z, or ⌘Z and ⇧⌘Z.
- **In a half-typed field, Undo's keys take back only that field's typing,** all at once, and Redo's keys bring it back. With no typing left, they're the page's Undo and Redo. Ctrl+Y brings back typing too, and nothing else. In a dialog, these keys change nothing behind it.
- **Start afresh clears only the choices, and Restore the originals resets only the figures.**
- **The page asks before it discards work.** Undo and Redo never ask, since each takes back the other.
  - Start afresh, Restore the originals and Open ask, unless the desk, figures included, is a saved budget, or they'd discard no choice and no changed figure. A changed figure is discarded if it gets another value. The choices are taken as a whole, so opening a budget that only adds to them asks too.
  - Delete asks, and so does saving over a name. Each names the budget that would go, and Undo doesn't bring that back. Cancel changes nothing, and keeps a name that you've typed.
  - If the plan or the budget is changed or deleted while the question is up, as by another tab, nothing is discarded, and the page says so.

### Saved budgets and storage

- **Names are the same if they differ only in case or spacing.** A run of spaces inside one counts as one space. If several stored budgets have the same name, they all stay, and each can be opened and deleted. A save replaces just one of them: the one that's spaced as you typed it, or else the first.
- **No budget can be saved as "On your desk",** whatever its case or spacing, since that's the desk's name in the stress test. One that already has that name can still be opened and deleted.
- **Damage is reported, and hides no sound budget.** The stress test lists the sound ones, and says that something can't be read. The damaged text stays in the browser until you delete it there, and the examples don't come back. If the desk's plan can't be read, the page says so and shows the ministers' draft. Stored figures that break their rules count as damage.
- **What the browser won't store isn't passed off as saved.** A save or a deletion that it refuses is reported and taken back. The desk's plan can still be changed, under a warning that stays until it's stored.

### Sliders and presses

- **A payment's slider moves by $0.10m,** or by $0.01m when the payment or what's needed lies between those steps.
- **Scrolling never moves a slider.** A finger moves one only once it has gone 16 pixels sideways, and further sideways than up or down, without the page scrolling. So a tap on the track does nothing, and for a smaller change you drag past it and come back. A mouse and the keys act at once.
- **A double tap or click does what a single one does,** if the first puts something else under the pointer, as Open and Discard do. For half a second after that's drawn, a press is ignored if it's within 40 pixels for a finger, or 8 for a mouse. Anything later or further off counts, and so do the keys and repeated presses of a button that stays, such as Undo.

## Limits

- A browser that's killed can lose the last minute's saves, and of two tabs that save within a few milliseconds, one can lose.
- There's no checksum, by choice. So damage that leaves another valid plan, such as 7 teams for 4, isn't noticed.
- The page can't recover a desk plan that it can't read, and budgets can't be kept in files.
- The desk and the first 21 saved budgets each have a line that looks different, and the same in the chart, the legend and the table. From the 22nd, the looks repeat.
- A spreadsheet may read the rounded CSV's -0.0 as 0, and so lose the sign of a deficit or an overdraft under $0.05m.
- The stress test slows at about 100 budgets.
- With very large figures, a table may have to be scrolled sideways, shares that don't fit under the chart's columns are listed below it, and the island shows no more than 14 boats.
- A tab that still runs a version of the page with no Figures screen takes a plan with changed figures, or a payment over $3.00m, for damage. It keeps the text.

## What's proved

The proofs cover the calculations and the rules for keeping budgets. Each line names the modules that have its claims.

### The money

These hold for all choices, all figures in range and every fall. That each ministry and project is given its own typed figures is only tested.

- The forecast, the accounts' lines, each choice's costs, the goals and the search for the largest safe fall always end, with no crash or overflow.
- Each year balances, counting all of its income and spending, and its deficit is what the balance fell by. It opens with the last closing balance or the typed reserve, and has its own figures for taxes, the trust fund and existing bills. Grants never change the closing balance, or count as the nation's own revenue (accounts).
- A donor pays nothing until your offers cover the match, and then exactly its grant, in the parts and years given above. A project with no donor gets nothing, and no choice or figure for anything else moves a grant or its dates (works). Payments are charged to the budget (accounts). That they reach the match before the donor pays, and never pass the local cost, is only tested.
- A building's running cost, upkeep and earnings count in just the years after it's finished (works, accounts).
- Hires, repairs, interest and a fall are charged as the rules say, in the right years (accounts, fishing). Skipping upkeep always costs more in the end (ministries).
- A budget isn't overdrawn by 2032 at any whole percentage up to its largest safe fall, and is at one point more. The year that's given for an overdraft is the first (stress).
- The share once all are open adds the earnings and running costs of just the buildings under way, and counts every funded building's running cost once (handover).
- Each goal is met just when the plan reaches its target (goals). That all six are listed, in words that name those targets, is only tested.
- The accounts' balances, totals and surplus or deficit are the forecast's, with their signs. Each grant is listed under its own project, as received and as spent (ledger). The other lines are only tested.
- Shares and rounded amounts go to the nearest tenth, with halves away from zero, and other amounts stay exact. An amount in the accounts' table has a minus sign just when the exact one is negative (money). Writing the digits, and amounts such as "−$1.20m" elsewhere, is only tested.
- The four sums in the rounded accounts add up with their rounding, and so does each year's sum. The rounding in the surplus and in the closing balance is at most $0.1m, each or together (ledger). That the rounding in income and spending is small, and so hides no missing line, is only tested. So is joining the four sums into one table.

### Plans and budgets

These hold for any step that doesn't crash. That each control takes the right step, and that the browser stores the result, are only tested.

- A choice or a figure changes nothing else in the plan, and putting a figure back restores it. Drop takes back just one project's payments (plan).
- No entry is accepted outside its range (typed_figure). That the ranges are those above, that a valid entry is accepted as typed, and that saved budgets are left alone, are only tested.
- Replacing the choices keeps the figures, restoring the originals keeps the choices, and opening a whole budget brings both (replacement).
- Saving lists a budget, never under the desk's name, and loses none but the one that you agreed to replace. If what's under that name has changed, it does nothing (shelf). Which names are the same is only tested.
- Deleting takes out one budget, and only if it's still as it was chosen. Deleting damaged entries spares the rest (shelf).
- Each entry of a damaged list is listed or set aside (stored_text). Finding the entries, and rescuing budgets from text that's cut short, are only tested.
- In Stet's experimental model of a page, deleting needs a yes, and replacing a budget needs a yes about that one. Start afresh, Restore the originals and Open need a yes if they'd lose unsaved choices or changed figures (app, replacement). The questions' words, looking first for other tabs' work, and that the desk still holds the plan that the yes was for, are only tested.
- The desk and the first 21 saved budgets each get a different color number or dashes (balance_chart). The eight colors were checked by eye.

## What's only tested

Besides the points above, these are tested and not proved:

- The forecast and the share once all are open agree with a separately written model, on generated plans and figures.
- The accounts' lines add up to their totals, and the table of choices explains all that a plan changes.
- The CSV reads back with its signs, balances and matches the screen. The rounded one is the exact one as it would be retyped by hand, and adds up.
- The screens don't crash, and show answers that were worked out by hand. That includes the ends of the ranges, a phone's width, the keyboard and random use.
- Typing, refusals, Undo, sorting, the switches, swipes and double presses work as described. Touch is emulated, and no real phone has been tried.
- The page copes with two tabs at once, missed or refused writes, and stored text that's cut or garbled at any position.

A stored plan's words, years and limits are checked each time that it's read.

## The code

`stet test` runs the tests, many of which need Chromium. `stet prove` proves the claims, and `stet release` writes the site to site/dist.

In site/src, rules/ has the plain functions and their claims, rules/proofs/ has every lemma, state/ has the vars, and views/ draws them. The originals and the ranges are in rules/figures.stet. The tests share helpers.tests and rules/generators.tests.

Spec functions, claims that spell out their own numbers, and the tests' models (`Books`, `Expected` and `retyped`) look like copies of the code that they check. Keep them separate from it, so that one slip can't change both.

The page uses Stet's look, data tables, tabs, dialogs, toasts, tooltips, shortcuts, icons and undo. It draws its own charts, since this copy of Stet has no part for them. It leaves the data table's grid, which edits one cell at a time, because Figures needs fields that a phone can tap, each with its original and its reason. It leaves extra/gestures, which takes every touch and hears a double tap on one element, because a swipe has to scroll the page and a second tap may land on another screen.
