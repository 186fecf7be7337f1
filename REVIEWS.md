# Reviews

## 2027-01-07: independent review
Read all of the code and its claims, and typed into the built program on a real terminal. Compared the two years of 6,000 generated rice households, and ran `stet test --for 3m`. Closing the terminal or a signal just after an entry lost nothing. Links, a missing folder, a file cut short and a full output were all handled.

### Bugs, worst first
All are fixed, and the commits tell how.
1. **The wrong months lacked rice.** A poor harvest of 18 sacks with 4 for seed, 6 in store, 11 cans eaten a day and 2 sacks bought in October is short in Jun-Sep. It showed Apr and Jul-Sep, and raised no question.
2. **A choice ignored Khmer digits and words.** `៤` or `month` and then Enter left "day", so $20 a month became $20 a day, with no warning.
3. **One answer settled several activities.** Two named "Rice harvest", both sold with no price, raised one question. A third copy of an activity raised none.
4. **A market price of 0 made a poor year's rice free.** A family that was 812 kg short needed nothing saved or borrowed, and the interview closed with no question.
5. **A long name scrambled the summary's tables.** From about 35 letters, every row wrapped, and figures stood under the wrong headings.
6. **An activity that was added by mistake left traces.** `a`, `t`, Esc opened a closed interview. Ctrl-C at that form saved an empty activity.
7. **A zero-width space wasn't a space.** It had good Khmer entries refused, and could replace a name with nothing visible.

### For the owner to decide
The review left these as they were. The last is from reading the code and its tests, and the rest were tried. The owner has since decided them all, and NOTES.md has the rules.
- **An answer can pass to a namesake.** Enter two "Cassava" harvests that each use 600 kg of 500. Answer the first, and then correct it. The second now shows that answer.
- **One riel makes a month lean.** $100 of wages and two outlays of $50, all over Jan-Mar, make February lean by rounding.
- **Late rice feeds earlier months.** A family with 20 sacks in November and nothing in store, which eats 11 cans a day and buys 8 sacks in October, is never short. Its own harvest lasts until June.
- **Food other than rice is free to lose.** Fish that's all kept to eat, and fails in a poor year, changes no figure.
- **A month can be lean in a normal year and not in a poor one.** That happened in 68 of the 6,000 households. Each sold rice that it couldn't spare, and was asked about it.
- **Rice that's paid for out of "food" spending** is unknown to the store, so all twelve months are lean, whatever the family answers. It has to be entered as rice bought.
- **Work that can't be saved has only the screen.** After another program changes the file, the interview goes on under a warning, and is printed at the end. Closing the terminal then loses it. A second file beside the first would keep it.
