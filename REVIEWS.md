# Reviews

## 2027-01-08, at 4471b0e

I found two bugs, both in the controls, and none in the arithmetic.

I tried the built page in Chromium, by mouse, keyboard and touch:

- 150 random plans, each with its own figures and fall, against a model that I wrote from README.md. The accounts and the CSV, exact and rounded, the free shares, the totals of the table of choices and the stress test's verdicts all agreed.
- Odd figures and names, 260 steps of Undo, double clicks, Back, two tabs, a tab on the old page, blocked storage, stored text cut short, and 100 saved budgets, which took 2 seconds.

### Bugs

**1. A refused figure is dropped without a word if the officer leaves it by going to another screen.**

- Input: on Figures, type `12,50` in 2028's Fishing licenses, and click Accounts without pressing Enter. A valid figure that's left this way does take effect.
- Right answer: the officer learns that the figure was refused. README.md says that "the reason stays beside it until you type there again".
- What it did: Accounts shows fishing licenses of 18.00, with no warning. Back on Figures, the field has 18.00 and no reason. So the officer can take the old figure's accounts, or their CSV, for the new one's. A reason that was shown, after Enter, is also gone after a visit to Plan.

**2. On a phone, a double tap on Open changes the plan that it opens.**

- Input: on a first visit, with a touch screen of 390 × 800, go to Stress test and tap Open twice, 0.2 seconds apart, on "Earn first".
- Right answer: the desk holds "Earn first" as it was saved, as it does after one tap. It pays nothing for the clinic in 2028, and that year closes at 3.00. The officer made no choice.
- What it did: the second tap moved a slider on Plan. The desk pays $0.80m for the clinic in 2028, and that year closes at 2.20, while the page says "“Earn first” is on your desk". On "The ministers' draft", it cut Health's upkeep in 2028 to 80%, so that 2032 closes at 2.69 and not 2.81. One or the other happened in 23 of 24 tries, scrolled to different places. It didn't happen with "Take every gift", or in a window 1280 or 1400 wide. The saved budget isn't changed.

### For the owner to decide

- **Should a payment that can't be seen still count?** Start afresh, fund the hospital wing in full in 2030, and then in full in 2028. The 2030 card now shows no payment and no slider. Raise the local cost to 3.00, and the project isn't short: 2030 pays 1.00, and the grant moves to 2030 and 2031. README.md allows this, but an officer who only meant to bring the project forward won't expect it.
- **Is the last figure of a year's rounded sum a "total"?** With no choices and an opening reserve of −4.25, 2028's sum beside the table ends in 35.75. Rounded, it ends in 35.7, which is the sum of its rounded terms, where README.md's "each amount, totals included" would give 35.8. About a quarter of my random years differed in this way. The table and the CSV aren't affected.
- **Are names that differ only in the spaces inside them the same?** `Plan A` and `Plan  A` are both saved, with no question, and look the same in the stress test. `On  your desk`, with two spaces, gives a second row that reads "On your desk".
- **Are these limits, which README.md names, acceptable?** Each can lose work or mislead.
  - A budget was gone when I killed the browser a second after the page said "Saved".
  - Of two tabs that saved different names in the same millisecond, one budget was lost, in all 10 tries. A person could hardly do that.
  - A desk plan that's cut short is reported, but can't be got back from the page. One whose 5 teams became 7 is used with no warning.
  - An overdraft of $0.04m is "-0.0" in the rounded CSV, with no note, and a spreadsheet may read that as 0. I had no spreadsheet to try.
