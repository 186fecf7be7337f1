# Reviews

## 2027-01-07: independent review
Read all of the code and its claims, and typed into the built program on a real terminal. Compared the two years of 6,000 generated rice households, and ran `stet test --for 3m`. Closing the terminal or a signal just after an entry lost nothing. Links, a missing folder, a file cut short and a full output were all handled.

### Bugs, worst first
All are fixed, and the commits tell how.
1. **The wrong months lacked rice.** A poor harvest of 18 sacks with 4 for seed, 6 in store, 11 cans eaten a day and 2 sacks bought in October is short in Jun-Sep. It showed Apr and Jul-Sep, and raised no question.
2. **A choice ignored Khmer digits and words.** `៤` or `month` and then Enter left "day", so $20 a month became $20 a day, with no warning.
3. **One answer settled several activities.** Two named "Rice harvest", both sold with no price, raised one question. A third copy of an activity raised none.
4. **A market price of 0 made a poor year's rice free.** A family that was 812 kg short needed nothing saved or borrowed, and the interview closed with no question.
5. **A long name scrambled the summary's tables.** From about 35 letters, every row wrapped, and figures stood under the wrong headings.
6. **An activity that was added by mistake left traces.** `a`, `t`, Esc opened a closed interview. Ctrl-C at that form saved an empty activity.
7. **A zero-width space wasn't a space.** It had good Khmer entries refused, and could replace a name with nothing visible.

### For the owner to decide
The review left these as they were. The last is from reading the code and its tests, and the rest were tried. The owner has since decided them all, and NOTES.md has the rules.
- **An answer can pass to a namesake.** Enter two "Cassava" harvests that each use 600 kg of 500. Answer the first, and then correct it. The second now shows that answer.
- **One riel makes a month lean.** $100 of wages and two outlays of $50, all over Jan-Mar, make February lean by rounding.
- **Late rice feeds earlier months.** A family with 20 sacks in November and nothing in store, which eats 11 cans a day and buys 8 sacks in October, is never short. Its own harvest lasts until June.
- **Food other than rice is free to lose.** Fish that's all kept to eat, and fails in a poor year, changes no figure.
- **A month can be lean in a normal year and not in a poor one.** That happened in 68 of the 6,000 households. Each sold rice that it couldn't spare, and was asked about it.
- **Rice that's paid for out of "food" spending** is unknown to the store, so all twelve months are lean, whatever the family answers. It has to be entered as rice bought.
- **Work that can't be saved has only the screen.** After another program changes the file, the interview goes on under a warning, and is printed at the end. Closing the terminal then loses it. A second file beside the first would keep it.

## 2027-01-07: second review, after loans and dollars
Read all of the code and its claims. Checked the normal year's cash, lean months, loans and cash in hand of 3,000 generated households against a separate model, in riel and in dollars, and found no wrong figure. Sent 90,000 random keys and resizes to the built program, with no panic. Also tried Khmer and pasted text, `$` in a long list, paging the summary, two runs on one file through a link, and files that were cut short, changed or removed.

### Bugs
One, and it's small.
1. **A line break in an answer is printed as `�`.** In a new interview, press `?` and Enter, and paste `From a brother` and `every month` as two lines. Ctrl-J makes a line break too. Press Enter, quit, and run `--summary`. The answer should be on two lines, or have a space there, since the form takes line breaks and the summary on the screen shows them. It printed `Answer: From a brother�every month`. A tab that's pasted into a name also shows as `�` in the summary.

### For the owner to decide
Each was tried. All but the first follow from rules in NOTES.md.
- **A file that's removed while it's open isn't saved again.** Make an entry, wait a second, delete the file from outside, and quit. There's no warning, the exit code is 0, and the whole interview is gone, though it was still on the screen. A file that's written over gets a copy, and a copy that's removed is saved again. Should rule 6 cover this too, or is removing the file taken as meant?
- **Weeks and days that agree make all twelve months lean.** A family eats 8 cans (2 kg) a day and buys 14 kg a week. The year has 52 weeks but 365 days, so it's 2 kg short, every month is "lean: rice", and it's asked where the rest comes from. Wages of 70,000r a week against food at 10,000r a day are lean all year too. In a short season the error is larger, and can hide a shortfall: 75,000r a week going out in January counts as 4 weeks, so takings of 10,000r a day seem to leave 10,000r over.
- **A poor year's hungry months can pass with no question.** A family harvests and keeps 32 sacks in November, or 25 in a poor year. It has nothing in store, eats 11 cans a day, and buys 4.5 milled sacks in October. A poor harvest runs out in August, and the family lacks 118.5 kg until October. August and September look good, no rice is costed, and nothing is asked, since the question about late rice is only for a normal year.
- **In dollars, a row may not add up.** This belongs with the open question in NOTES.md. At 4,100r, with takings of 10,000r every month and spending of 10,000r in January, January shows 2.43 in, 2.44 out, and a dash left over. In the generated households, cash in less cash out missed "Left over" in about one month in eleven, nearly always by one cent.
