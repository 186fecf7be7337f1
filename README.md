# Seasonal household budget interview

A full-screen form for a field officer in Cambodia. She enters a family's harvests, takings and costs as the family tells them, by the sack or the market day and in riel or dollars. The form spreads them over twelve months, keeps rice eaten apart from rice sold, raises questions where the stories don't agree, and shows the lean months of a normal and a poor year.

    stet release -o out/budget        # builds it
    out/budget sok.json               # starts an interview, or carries on with it
    out/budget sok.json --summary     # prints the household summary

Each household has a file of its own, which is saved as she goes. The screen needs 80 columns by 24 rows.

## Keys
| Key | What it does |
|-|-|
| `a` | Adds a rice harvest, other produce, takings, spending, rice eaten or rice bought |
| Enter, `d` | Edits or deletes the selected activity |
| `h` | The household: its size, the exchange rate, the mill's yield and the price of rice |
| `r` | The rice, month by month: harvested, bought, sold, eaten and in store |
| `?` | The questions. Correct the figures, or write down the family's answer |
| `s` | The summary |
| `c` | Closes the interview, once no question is open |
| Esc, `q` | Goes back, or quits |

In a form, type to replace a row, and press Enter to go on. A numbered choice takes just its digit. Name a cost in the last row to add it, and press Delete on one to remove it.

| To enter | Type |
|-|-|
| Money, always with its currency | `20,000r`, `$4.50`, `$2 + 3000r` |
| The family's measure and its weight in kg | `sack 50`, `tang 24`, `can 0.25` |
| A quantity | `12` of their measure, `600 kg`, `1.5 t` |
| A price | `1100r/kg`, `$14/sack` |
| Months | `nov-jan`, `4, 9-10`, `all` |

NOTES.md says what makes a month lean, how a poor year is worked out and which questions are asked.

## What's proved
- **Produce kept for the family is never cash income.** A harvest's income in a normal year is the price of what was sold. Changing what's kept, stored or set aside changes no month's income in either year, and a poor harvest never earns more over the year than a normal one.
- **The months add up.** The twelve months of each activity's cash, and of the household's, come to exactly the year's amount. Spreading an amount puts nothing outside its season.
- **Using more than there was is always asked about.** If a harvest's sales and what's kept exceed what was harvested or in store, or the household's rice sales and meals exceed all that was harvested, bought or in store, a question is raised. No interview is closed without an answer to such a question, even one that's read from an edited file.
- **Dollars are changed at the given rate,** to the nearest riel.
- **The lean months** are exactly those whose worked-out cash falls short, or whose rice does.

These hold for calculations that finish. The rest is only tested: reading what's typed, counting how many times a year something happens, adding the activities up into the household's months, finding when the rice runs short, the other questions, asking again when a figure changes, the screens and the summary, and saving. The tests of saving include crashes, power cuts, a full disk and two copies on one file.
