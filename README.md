# Seasonal household budget interview

This program is a full-screen form for a field officer in Cambodia. She enters a family's harvests, takings and costs as the family tells them, by the sack or the market day, and in riel or dollars. The form spreads them over twelve months, keeps rice eaten apart from rice sold, and raises questions where the stories don't agree. Its summary shows the lean months of a normal year and of a poor one. If she enters the family's loans or savings, it also says whether the cash lasts.

## Running it
    stet release -o out/budget        # builds it
    out/budget sok.json               # starts an interview, or carries on with it
    out/budget sok.json --summary     # prints the household summary
    out/budget sok.json --dollars     # shows the money tables in dollars; also with --summary

The screen needs 80 columns by 24 rows. Each household has a file of its own, which is saved as she goes. If another program changes that file meanwhile, her work goes into a copy beside it, such as sok.copy1.json, and the screen says so.

## A short interview
Run `out/budget sok.json` in a folder that has no such file, and type these keys. ⏎ is Enter, which keeps what a row already has if you've typed nothing.

| What happens | Keys |
|-|-|
| The household is Sok's, and has the usual five people. | `Sok` ⏎ Esc |
| They harvest 40 sacks of rice in November, or 30 in a poor year. | `a` `r` `Wet rice` ⏎ ⏎ ⏎ ⏎ `nov` ⏎ `40` ⏎ `30` ⏎ |
| They have none in store, keep 34, and sell 8 at 1,100r a kg. | ⏎ `34` ⏎ ⏎ `8` ⏎ `1100r/kg` ⏎ Esc |
| They eat 11 cans of rice a day. | `a` `e` ⏎ ⏎ ⏎ ⏎ ⏎ `11` ⏎ |
| They earn $100 a month from December to May, or $80 in a poor year. | `a` `t` `Wages` ⏎ `4` `dec-may` ⏎ `$100` ⏎ `$80` ⏎ Esc |
| They spend 7,000r a day on food. | `a` `s` `Food` ⏎ `1` ⏎ `7000r` ⏎ Esc |
| You try to close the interview, but they've used 42 sacks of 40. You write down their answer. | `c` ⏎ `A brother gave two sacks` ⏎ Esc |
| You close the interview, leave its summary, and quit. | `c` Esc `q` |

Then `out/budget sok.json --summary` prints the lean months, followed by the tables behind them:

    Sok · 5 people · $1 = 4,000r

    Lean months
    Normal year: Jun-Oct
      To save or borrow: 1,071,000r ($268), to cover Jun-Oct
      The year ends 285,000r ($71) ahead
    Poor year: Jun-Nov
      To save or borrow: 1,390,375r ($348), to cover Jun-Nov
      Rice is short by 43.75 kg, in Oct
      The year ends 744,375r ($186) behind

## Keys
| Key | What it does |
|-|-|
| `a` | Adds a rice harvest, other produce, takings, spending, rice eaten, rice bought or a loan |
| Enter, `d` | Edits or deletes the selected activity |
| `h` | The household: its size, the exchange rate, the mill's yield, the price of rice, its first month and its savings |
| `r` | The rice, month by month: harvested, bought, sold, eaten and in store |
| `?` | The questions. Correct the figures, or write down the family's answer |
| `s` | The summary |
| `$` | Switches the money tables between riel and dollars, on the first screen or in the summary |
| `c` | Closes the interview, once no question is open |
| Esc, `q` | Goes back, or quits |

In a form, type to replace a row, and press Enter to go on. A numbered choice takes just its digit. Name a cost in the last row to add it, and press Delete on one to remove it.

| To enter | Type |
|-|-|
| Money, always with its currency | `20,000r`, `$4.50`, `$2 + 3000r` |
| The family's measure and its weight in kg | `sack 50`, `tang 24`, `can 0.25` |
| A quantity | `12` of their measure, `600 kg`, `1.5 t` |
| A price | `1100r/kg`, `$14/sack` |
| Months | `nov-jan`, `4, 9-10`, `all` |
| One month | `mar`, `3` |
| Interest, in percent a month | `1.5`, `1.5%` |

NOTES.md has the other rules, such as how a poor year and a loan are worked out, and which questions are asked.

## What's proved
The proofs begin at the figures that have been entered, and stop at the figures that are to be shown. They hold for any household, unless the program stops on an overflow or on an entry that's out of range. Those are checked as it runs, and it isn't proved that they never happen.

**Cash**
- Produce that's kept is never cash income. Income is the family's takings and the price of what it sold, so changing what's kept, stored or set aside changes no month's income.
- Apart from a loan, an activity's year is its amount times how often it happens, to the nearest riel, and so is each cost's. Dollars are changed at the household's rate. A weekly amount, of money or of produce, counts a seventh for each day of its season.
- The twelve months add up exactly to that year. Each is within a riel of its fair share, and nothing falls outside the months in which it's sold or paid.
- The household's months are the totals of its activities, with the extra rice of a poor year.

**Produce and rice**
- If a normal year uses more of a harvest than there was, or more rice than was harvested, bought or in store, the interview can't close without an answer. That holds even for an edited file.
- That question holds both totals, to the milligram. An answer about other totals, or about another harvest, doesn't count.
- No rice is lost or made up. A year is short by exactly as much as its uses exceed its sources. Each month of such a year begins with what the one before it left, and is short by just what it needs beyond that.
- Rice from earlier years is there from the main harvest. The year is treated as a circle, so rice that comes late in it feeds its earlier months, even if the family would really go without.

**Lean months**
- A month is lean exactly when that rice is short, or its outgoings and repayments exceed its income by even one riel. Borrowed money and savings don't count as income.
- The sum to save or borrow is the largest shortfall, before loans, over any run of up to twelve months.

**A poor year**
- A smaller harvest never raises a poor year's total income. It never lowers that year's total outgoings, what its loans cost, or the rice that it lacks.
- A poor year is no better than a normal one in any of those totals, unless the family says that it gets more or spends less then.
- The rice that a poor year lacks in all, beyond what a normal one does, is costed at the market price. It's charged only to months that lack rice.

**Loans and savings**
- One more loan adds nothing to any month's income, and never makes either year end further ahead.
- What's borrowed and repaid in each month follows from the loan's terms, with interest to the nearest riel, and is the same in both years.
- The principal that's repaid, plus what's still owed, is exactly the loan's amount. Nothing is still owed on a term of up to twelve months.
- The cash in hand is followed once there's a loan or savings are entered. At each month's end it's the savings, plus all that has come in or been borrowed since the first month began, less all that has gone out or been repaid.
- The cash runs out in the first month that ends below 0, and that month is always lean. The month that's named as the lowest is the lowest, or the earliest from the first month if several tie.

**Tables in dollars**
- Twelve months add up to their year, which is rounded to the nearest cent. The months are too if they then add up, and otherwise each is still less than a cent off. A month that has nothing gets no cent, and no shortfall becomes a surplus.
- What's repaid on a loan, less the interest, plus what's still owed, is exactly its amount in cents. The interest and what's owed are each at most a cent from their nearest.

**Answers**
- An answer stays in the interview when the figures change, or when another question is answered.

## What's only tested
- The proofs take some things from the code as they are, so only tests check them: the months' lengths, the units of weight, which harvest is the main one, and the sum for the year's end.
- Tests cover the forms, the keys and the reading of what's typed, including telling riel from dollars. They also run the interview above.
- They check that the screens and the summary show the proved figures in either currency, and that switching currency changes only the money tables. That includes the dollar totals in the findings, the reason that's given for a lean month, and the month that the rice page begins with.
- They check that the order of the activities changes none of the household's figures, that rice bought to match the meals leaves none of its months short, and how a poor year's extra rice is shared among its months.
- Every question but those about overdrawn produce is only tested: when it's raised, and that it needs an answer. So is the wording of them all. The questions about late rice are compared with a plain walk through the months.
- Tests check that each activity shows just its own answers, whatever is added, corrected, renamed, deleted or reopened. That no two activities share an id is checked at every change.
- Saving is tested with crashes, power cuts, a full disk, two runs on one file, and a file that's changed or removed. So is opening the files of older builds.
- The summary is tested on 1,000 harvests and on 1,000 loans at the largest figures, and on 15,000 such harvests that fail.

## Known limits
- Each activity's money is rounded by itself, so a month that breaks even can be lean by a riel.
- Occasions are shared evenly by months, and not by seasons.
- Lower spending in a poor year, even 0, raises no question.
- An answer to a question that has no figures still counts after the amounts change.
- The summary doesn't mention rice in store. The rice page does.
- In dollars, a row may not add up, by its rounding. Nor may a column of activities.
- Enter after a numbered choice skips a row.
- A measure should be typed in the singular.
- A line break or a tab prints as a replacement character.
- At 80 columns, very large figures can wrap on the summary screen, and Space stops at an answer that's taller than the screen.
- A file that's copied in keeps its permissions.
