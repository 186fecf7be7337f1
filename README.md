# Seasonal household budget interview

A full-screen form for a field officer in Cambodia. She enters a family's harvests, takings and costs as the family tells them, by the sack or the market day and in riel or dollars. The form spreads them over twelve months, keeps rice eaten apart from rice sold, raises questions where the stories don't agree, and shows the lean months of a normal and a poor year. With its loans and savings entered, it also says whether the family's cash lasts.

    stet release -o out/budget        # builds it
    out/budget sok.json               # starts an interview, or carries on with it
    out/budget sok.json --summary     # prints the household summary
    out/budget sok.json --dollars     # shows the money tables in dollars; also with --summary

Each household has a file of its own, which is saved as she goes. If another program changes that file meanwhile, her work goes into a new one beside it, such as sok.copy1.json, and the screen says so. If the file is removed after she has entered something, it's saved again. The screen needs 80 columns by 24 rows.

## Keys
| Key | What it does |
|-|-|
| `a` | Adds a rice harvest, other produce, takings, spending, rice eaten, rice bought or a loan |
| Enter, `d` | Edits or deletes the selected activity |
| `h` | The household: its size, the exchange rate, the mill's yield, the price of rice, its first month and its savings |
| `r` | The rice, month by month: harvested, bought, sold, eaten and in store |
| `?` | The questions. Correct the figures, or write down the family's answer |
| `s` | The summary |
| `$` | Switches the money tables between riel and dollars, on the first screen or in the summary |
| `c` | Closes the interview, once no question is open |
| Esc, `q` | Goes back, or quits |

In a form, type to replace a row, and press Enter to go on. A numbered choice takes just its digit, with no Enter. Name a cost in the last row to add it, and press Delete on one to remove it.

| To enter | Type |
|-|-|
| Money, always with its currency | `20,000r`, `$4.50`, `$2 + 3000r` |
| The family's measure and its weight in kg | `sack 50`, `tang 24`, `can 0.25` |
| A quantity | `12` of their measure, `600 kg`, `1.5 t` |
| A price | `1100r/kg`, `$14/sack` |
| Months | `nov-jan`, `4, 9-10`, `all` |
| One month | `mar`, `3` |
| Interest, in percent a month | `1.5`, `1.5%` |

NOTES.md says what makes a month lean, how a poor year and a loan are worked out, how dollars are rounded, and which questions are asked.

## What's proved
Each of these holds for any household, unless the program stops on one of the checks named at the end of this page. The claims work the figures out afresh from what the family said. They take the months' lengths, the main harvest's month and the sum for the year's end from the code, and those are tested.

- **Produce kept for the family is never cash income.** The household's income is its takings and the price of what it sold, and nothing else. Changing what's kept, stored or set aside changes no month's income in either year.
- **The months add up.** Apart from a loan, an activity's year is the amount that the family gave, times how often it happens, to the nearest riel. A weekly amount counts a seventh for each day of its season. The twelve months come to exactly that year, and each is within a riel of its fair share. The same goes for each cost. The household's months are the totals of these, with the extra rice of a poor year.
- **Nothing falls outside its season.** A sale falls in the months that it's sold, and a cost in the months that it's paid.
- **Using more than there was in a normal year is always asked about.** That's when more of a harvest is sold, kept or set aside than was harvested or in store, or when the household's rice sales, seed and meals exceed all that was harvested, bought or in store. The question holds both totals, to the milligram, and no interview is closed without an answer to it, even one that's read from an edited file. An answer to other totals doesn't count, and nor does one about another harvest. Harvests are told apart by ids: that these differ is checked at every change, and that each keeps its own is only tested.
- **Dollars are changed at the household's rate,** to the nearest riel. Telling them from riel as they're typed is only tested, and so are the dollar totals in the summary's findings.
- **In dollars, twelve months add up to their year.** The year is rounded to the nearest cent, and so are its months if they then add up. Otherwise some are rounded the other way, and are still less than a cent off. A month that has nothing gets no cent, and no shortfall becomes a surplus.
- **In dollars, a loan adds up too.** What's repaid, less the interest, plus what's still owed, is exactly its amount in cents. The interest and what's owed are each at most a cent from their nearest. Other sums in dollars, such as across a month's row or down to "All", can be off by their rounding.
- **No rice is lost or made up.** Over the year, exactly as much is short as the uses exceed the sources. In a year that lacks rice, each month begins with what the one before it left, and is short by just what it needs beyond that. Rice from earlier years is there from the main harvest. The year is treated as a circle, so rice that comes late in it feeds its earlier months, even if the family would really go without.
- **The lean months** are exactly those in which that rice is short, or the outgoings and repayments exceed the income. Borrowed money and savings don't count as income. The sum to save or borrow is the largest shortfall before loans over any run of up to twelve months.
- **A loan is never a gain.** One more loan adds nothing to any month's income, and never makes either year end further ahead.
- **A loan is repaid as agreed.** What's borrowed and repaid in each month follows from its terms, with interest to the nearest riel, and is the same in both years. The principal that's repaid, plus what's still owed, is exactly its amount. Nothing is still owed on a term of up to twelve months.
- **The cash in hand** at each month's end is the savings, plus all that has come in or been borrowed since the first month began, less all that has gone out or been repaid. It's worked out only if there's a loan or savings are entered. The summary names the first month below 0, if there is one, and the lowest month, or the earliest if several tie. The month in which the cash runs out is always lean.
- **A failed harvest never makes the year look richer.** Making a poor year's harvest smaller never raises that year's income, and never lowers its outgoings, what its loans cost or the rice that's short. Nor is a poor year better than a normal one in any of these, unless the family says that it gets more or spends less then. This is about the year's totals, and not each month.
- **Extra rice** costs the market price of what a poor year lacks beyond a normal one, and is only charged to months that lack rice. How it's shared among them is only tested.
- **Answers stay in the interview** when the figures are changed, or when another question is answered. Each is shown only while its question is raised. Showing and saving them is only tested.

## What's only tested
The proofs begin at the figures that have been entered, and stop at the figures that are to be shown. These are tested:
- reading what's typed, the forms and the keys;
- that the screens and the summary show the proved figures, in either currency and at the household's rate, for generated households;
- that rice that's bought to match the meals, by the week or in parts, leaves none of its months short;
- which harvest is the main one, against a plain model, and which month the rice page begins with;
- that the order of the activities changes no figure or lean month of the household's;
- that switching to dollars changes only the money tables, and leaves the file as it was;
- the wording of every question, and the reason that's given for a lean month;
- that a file from before loans and savings opens as it was, with the same summary;
- that each activity shows just its own answers, whatever is added, corrected, renamed, deleted or reopened, and where an older file's answers go;
- the questions about rice that runs out sooner than the tables show, in a normal year and in a poor one, against a plain walk through the months;
- the other questions and their limits, including those about cash that runs out, high interest and rice that's bought at a price of 0, and that they too need an answer before the interview closes;
- saving, including crashes, power cuts, a full disk, two runs on one file, a file that's removed, and the copy that's made when another program changes it;
- the summaries of 1,000 harvests and of 1,000 loans at the largest figures, in both currencies, and the cost of 15,000 such harvests that fail.

Overflow and the ranges of entries are checked as the program runs. It isn't proved that it never stops on such a check.
