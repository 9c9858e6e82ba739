# Reviews

## 2027-01-08, at 4471b0e

I found two bugs, both in the controls, and none in the arithmetic.

I tried the built page in Chromium, by mouse, keyboard and touch:

- 150 random plans, each with its own figures and fall, against a model that I wrote from README.md. The accounts and the CSV, exact and rounded, the free shares, the totals of the table of choices and the stress test's verdicts all agreed.
- Odd figures and names, 260 steps of Undo, double clicks, Back, two tabs, a tab on the old page, blocked storage, stored text cut short, and 100 saved budgets, which took 2 seconds.

### Bugs

**1. A refused figure is dropped without a word if the officer leaves it by going to another screen.**

- Input: on Figures, type `12,50` in 2028's Fishing licenses, and click Accounts without pressing Enter. A valid figure that's left this way does take effect.
- Right answer: the officer learns that the figure was refused. README.md says that "the reason stays beside it until you type there again".
- What it did: Accounts shows fishing licenses of 18.00, with no warning. Back on Figures, the field has 18.00 and no reason. So the officer can take the old figure's accounts, or their CSV, for the new one's. A reason that was shown, after Enter, is also gone after a visit to Plan.

**2. On a phone, a double tap on Open changes the plan that it opens.**

- Input: on a first visit, with a touch screen of 390 × 800, go to Stress test and tap Open twice, 0.2 seconds apart, on "Earn first".
- Right answer: the desk holds "Earn first" as it was saved, as it does after one tap. It pays nothing for the clinic in 2028, and that year closes at 3.00. The officer made no choice.
- What it did: the second tap moved a slider on Plan. The desk pays $0.80m for the clinic in 2028, and that year closes at 2.20, while the page says "“Earn first” is on your desk". On "The ministers' draft", it cut Health's upkeep in 2028 to 80%, so that 2032 closes at 2.69 and not 2.81. One or the other happened in 23 of 24 tries, scrolled to different places. It didn't happen with "Take every gift", or in a window 1280 or 1400 wide. The saved budget isn't changed.

### For the owner to decide

- **Should a payment that can't be seen still count?** Start afresh, fund the hospital wing in full in 2030, and then in full in 2028. The 2030 card now shows no payment and no slider. Raise the local cost to 3.00, and the project isn't short: 2030 pays 1.00, and the grant moves to 2030 and 2031. README.md allows this, but an officer who only meant to bring the project forward won't expect it.
- **Is the last figure of a year's rounded sum a "total"?** With no choices and an opening reserve of −4.25, 2028's sum beside the table ends in 35.75. Rounded, it ends in 35.7, which is the sum of its rounded terms, where README.md's "each amount, totals included" would give 35.8. About a quarter of my random years differed in this way. The table and the CSV aren't affected.
- **Are names that differ only in the spaces inside them the same?** `Plan A` and `Plan  A` are both saved, with no question, and look the same in the stress test. `On  your desk`, with two spaces, gives a second row that reads "On your desk".
- **Are these limits, which README.md names, acceptable?** Each can lose work or mislead.
  - A budget was gone when I killed the browser a second after the page said "Saved".
  - Of two tabs that saved different names in the same millisecond, one budget was lost, in all 10 tries. A person could hardly do that.
  - A desk plan that's cut short is reported, but can't be got back from the page. One whose 5 teams became 7 is used with no warning.
  - An overdraft of $0.04m is "-0.0" in the rounded CSV, with no note, and a spreadsheet may read that as 0. I had no spreadsheet to try.

## 2027-01-08, at 59aac04

I found two more bugs, both in the controls. The code hasn't changed since the review above, so its two are still open.

I tried the built page in Chromium, where that review didn't look:

- The Plan screen for 60 random plans, in every year and ministry, against a model of my own. The goals, the year's sentences, the project cards, their sliders and each choice's row in the table all agreed.
- Ctrl+Z in fields, in dialogs and in mid-drag, a half-typed figure left for Save budget, Undo or Restore the originals, and sliders for costs of 2.05 and 99.99.
- Scrolling by touch, a double tap on Replace, sorting 31 budgets, deleting from a sorted or a last page, storage that fills and is freed, 320 pixels' width, dark mode and the print layout.

Touch was emulated. I had no real phone, and no other browser.

### Bugs

**1. After Ctrl+Z, Figures can show one figure while the plan has another.**

- Input: on a first visit, go to Figures, type `15` in 2028's Fishing licenses, and press Enter. Tab to Taxes, type `7`, and press Ctrl+Z twice. Then click Undo.
- Right answer: the fields show the figures that the accounts use and that Save budget keeps. README.md makes a figure one step of Undo, and says that Ctrl+Z is Undo.
- What it did: the first Ctrl+Z took back the `7`, and further ones took back nothing. After the click, the field still shows 15.00, with no "Original" under it, but the plan has 18.00. So 2028's row reads 15.00 + 17.00 + 5.00 − 24.00 − 9.00, beside free money of 7.00. A budget that's saved now has 18.00, and so does Accounts. Clicking in the field and leaving it, with nothing typed, changes the plan back to 15.00.
- A shorter way: enter `15`, click Restore the originals, press Ctrl+Z while it asks, and click Discard. The field still shows 15.00, and the plan has 18.00. One Ctrl+Z too many in Save budget's name, and then Cancel and Undo, does the same.
- It can also put in a figure that was never entered. Edit 18.00 to 17.50 in two places, the 8 and then the 00, and press Enter. Tab to Taxes, type `7`, press Ctrl+Z twice, and go to Accounts. Fishing licenses are 17.00, and that's stored. They should be 18.00, or at worst 17.50.

**2. On a phone, scrolling Plan changes the plan.**

- Input: on a first visit, with a touch screen of 390 × 800, scroll to the hospital wing. Swipe straight up to scroll on, with the finger starting on the middle of its payment slider, away from the knob.
- Right answer: the page scrolls, and the plan stays as it was. The officer made no choice.
- What it did: the page scrolled, and the payment fell from $2.00m to $1.00m. So the $8.00m grant is gone, the wing is never built, and 2032 closes at 8.01 and not 2.81. Only the plan's own figures show it. Undo takes it back, but it's stored at once, and after a reload there's no Undo.
- The sliders for hiring, upkeep and the stress test's fall move in the same way. Scrolling down Plan by upward swipes from random places changed the plan in 12 of 30 visits. A bare slider in Chromium does this too, but here the sliders span the screen, and each touch changes the budget.

### For the owner to decide

- **Does a budget that opens overdrawn have "no overdraft"?** Start afresh, and set the opening reserve to −2. 2028 pays 0.16 of interest, and README.md says that such a reserve "is an overdraft too". But the stress test says "Holds" and counts it under "Budgets with no overdraft up to 2032", and the goal says "The reserve would hold". They look only at the ends of years.
- **Should Delete say that it's for good?** Replace does, but Delete asks only "Delete “Earn first”?". Ctrl+Z straight afterwards doesn't bring the budget back. It takes back the last change to the desk, with no message.
