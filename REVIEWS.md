# Reviews

## 2027-01-07: independent review
Read all of the code and its claims, and typed into the built program on a real terminal. Compared the two years of 6,000 generated rice households, and ran `stet test --for 3m`. Closing the terminal or a signal just after an entry lost nothing. Links, a missing folder, a file cut short and a full output were all handled.

### Bugs, worst first
All are fixed, and the commits tell how.
1. **The wrong months lacked rice.** A poor harvest of 18 sacks with 4 for seed, 6 in store, 11 cans eaten a day and 2 sacks bought in October is short in Jun-Sep. It showed Apr and Jul-Sep, and raised no question.
2. **A choice ignored Khmer digits and words.** `៤` or `month` and then Enter left "day", so $20 a month became $20 a day, with no warning.
3. **One answer settled several activities.** Two named "Rice harvest", both sold with no price, raised one question. A third copy of an activity raised none.
4. **A market price of 0 made a poor year's rice free.** A family that was 812 kg short needed nothing saved or borrowed, and the interview closed with no question.
5. **A long name scrambled the summary's tables.** From about 35 letters, every row wrapped, and figures stood under the wrong headings.
6. **An activity that was added by mistake left traces.** `a`, `t`, Esc opened a closed interview. Ctrl-C at that form saved an empty activity.
7. **A zero-width space wasn't a space.** It had good Khmer entries refused, and could replace a name with nothing visible.

### For the owner to decide
The review left these as they were. The last is from reading the code and its tests, and the rest were tried. The owner has since decided them all, and NOTES.md has the rules.
- **An answer can pass to a namesake.** Enter two "Cassava" harvests that each use 600 kg of 500. Answer the first, and then correct it. The second now shows that answer.
- **One riel makes a month lean.** $100 of wages and two outlays of $50, all over Jan-Mar, make February lean by rounding.
- **Late rice feeds earlier months.** A family with 20 sacks in November and nothing in store, which eats 11 cans a day and buys 8 sacks in October, is never short. Its own harvest lasts until June.
- **Food other than rice is free to lose.** Fish that's all kept to eat, and fails in a poor year, changes no figure.
- **A month can be lean in a normal year and not in a poor one.** That happened in 68 of the 6,000 households. Each sold rice that it couldn't spare, and was asked about it.
- **Rice that's paid for out of "food" spending** is unknown to the store, so all twelve months are lean, whatever the family answers. It has to be entered as rice bought.
- **Work that can't be saved has only the screen.** After another program changes the file, the interview goes on under a warning, and is printed at the end. Closing the terminal then loses it. A second file beside the first would keep it.

## 2027-01-07: second review, after loans and dollars
Read all of the code and its claims. Checked the normal year's cash, lean months, loans and cash in hand of 3,000 generated households against a separate model, in riel and in dollars, and found no wrong figure. Sent 90,000 random keys and resizes to the built program, with no panic. Also tried Khmer and pasted text, `$` in a long list, paging the summary, two runs on one file through a link, and files that were cut short, changed or removed.

### Bugs
One, and it's small.
1. **A line break in an answer is printed as `�`.** In a new interview, press `?` and Enter, and paste `From a brother` and `every month` as two lines. Ctrl-J makes a line break too. Press Enter, quit, and run `--summary`. The answer should be on two lines, or have a space there, since the form takes line breaks and the summary on the screen shows them. It printed `Answer: From a brother�every month`. A tab that's pasted into a name also shows as `�` in the summary.

### For the owner to decide
Each was tried. All but the first followed from rules in NOTES.md. The owner has since had the first three fixed, and allowed the last.
- **A file that's removed while it's open isn't saved again.** Make an entry, wait a second, delete the file from outside, and quit. There's no warning, the exit code is 0, and the whole interview is gone, though it was still on the screen. A file that's written over gets a copy, and a copy that's removed is saved again. Should rule 6 cover this too, or is removing the file taken as meant?
- **Weeks and days that agree make all twelve months lean.** A family eats 8 cans (2 kg) a day and buys 14 kg a week. The year has 52 weeks but 365 days, so it's 2 kg short, every month is "lean: rice", and it's asked where the rest comes from. Wages of 70,000r a week against food at 10,000r a day are lean all year too. In a short season the error is larger, and can hide a shortfall: 75,000r a week going out in January counts as 4 weeks, so takings of 10,000r a day seem to leave 10,000r over.
- **A poor year's hungry months can pass with no question.** A family harvests and keeps 32 sacks in November, or 25 in a poor year. It has nothing in store, eats 11 cans a day, and buys 4.5 milled sacks in October. A poor harvest runs out in August, and the family lacks 118.5 kg until October. August and September look good, no rice is costed, and nothing is asked, since the question about late rice is only for a normal year.
- **In dollars, a row may not add up.** This belongs with the open question in NOTES.md. At 4,100r, with takings of 10,000r every month and spending of 10,000r in January, January shows 2.43 in, 2.44 out, and a dash left over. In the generated households, cash in less cash out missed "Left over" in about one month in eleven, nearly always by one cent.

## 2027-01-07: third review, of poor years and odd entries
Read the program and its claims, and typed into the built program at 80 by 24. Ran 4,000 generated households with up to three rice activities, forwards and in reverse order. For the 3,474 that have one largest harvest, checked both years' rice, lean months and year's end against a separate model. Only bug 1 showed. Also tried odd file names, a dangling link, a folder that's moved while in use, JSON that resembles an interview, answers at the largest figures, control characters in names, and 300 activities, and lost nothing.

### Bugs, worst first
Only the first gave a wrong figure. It's fixed, and the others are open.
1. **The wrong months lack rice when one activity has two seasons.** Add a rice harvest 3 times a year in `aug, nov-dec`, of 9 sacks each time or 6 in a poor year, with 6 in store and 9 kept. Add 11 cans eaten a day, takings of 10,000r a day in both years, and spending of 9,000r a day.
   - **Right:** the largest harvest is the 18 sacks of Nov-Dec, so by NOTES.md the stored rice is there from November. A poor year is lean in May-Jul and Oct, with 418,875r to save or borrow. The program says just that if the same rice is entered as two activities, of 9 sacks in August and 18 in Nov-Dec.
   - **It did:** it put the stored rice in August, and gave May-Jul and 497,375r. October, which lacks 61 kg, shows as a good month, against rule 5. The interview closed with no question.
   - Two small seasons can also outweigh another activity's larger harvest. With 5 sacks 2 times in `mar, aug`, and 8 sacks in November with 6 in store, the stored rice comes in March, and February is wrongly short.
   - The wrong months lacked rice in 240 of the 1,557 households that had such an activity, and in none of the other 1,917.
2. **A measure that's typed in the plural gets a second ending.** Type `sacks 50` as the measure, and `12` as the harvest. It should read "12 sacks". The form and the first screen say "12 sackses", and `12 sack` is refused.
3. **Space stops paging the summary at a long answer.** Paste 400 words as an answer, press `s`, and keep pressing Space. It should reach the end, since the line of keys says "space more". It stays at the top of that answer, so the questions after it aren't shown. Down and End still work.
4. **A shop's months wrap on the summary screen.** Enter takings of 300,000r a day, or 250,000r in a poor year, spending of 290,000r a day, and 11 cans eaten. At 80 columns each month should have one line, as it does on paper. Each month of the poor year ends in "lean: cash,", with "rice" on a line of its own under the month's name.

### For the owner to decide
Each was tried. The owner has since had free rice and equal harvests fixed, and left the rest.
- **A poor year in which the family spends nothing raises no question.** Wages are 10,000r a day, or 5,000r in a poor year. Food is 9,000r a day, and `0` is typed for a poor year, perhaps meaning "nothing more". The interview closes with no lean month, and the poor year ends 1,825,000r ahead, five times a normal one. README.md names this gap. Should lower spending be asked about, as higher takings are?
- **An answer to a question with no figures covers later slips.** Wages are 10,000r a day, or 12,000r in a poor year, and the family explains why. Change that to `$12,000`, and the old answer still settles it: the interview closes with a poor year $4,379,179 ahead. Likewise, once a rent of 0 is explained, a new cost of that activity that's left at 0 isn't asked about.
- **Rice that's bought is free if its price is skipped.** The row starts at 0, which also means a gift. A family that buys 1.7 sacks a month pays nothing for them, and no question is raised.
- **The order of entry decides between equal harvests.** Take the family of bug 1, but with two harvests of 14 sacks, or 9 in a poor year, all kept: one in March, and one in November with 6 in store. If March is entered first, a poor year is lean in Feb and Aug-Oct, with 392,375r to save or borrow. Otherwise it's Aug-Oct and 497,375r. NOTES.md has no rule for a tie.
- **Occasions are shared by months, even when there's one for each season.** A festival costs 300,000r 2 times a year, in `apr, sep-oct`. April gets only 200,000r, so on wages of 250,000r a month it isn't lean.
- **The summary never mentions rice in store.** A family harvests 10 sacks, has 22 in store, and eats 11 cans a day. It has no lean month and no question, and the summary shows 320 kg harvested and 1,004 kg eaten with nothing to explain the rest. A reader can't tell that the family is eating up its store.
- **Enter after a choice skips a row.** README.md warns of this. For market days, `2`, Enter, `12`, Enter leaves 8 days a month, and takes the 12 as December.
- **A file that others can read stays that way.** NOTES.md says that it's readable only by its owner, and a new one is. One that's copied in with mode 644 still has that after more is entered.
