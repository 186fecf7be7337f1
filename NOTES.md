# Notes

## Open questions about the spec
None.

## Rules that must always hold
1. Produce that we keep for the family is never counted as cash income.
2. An activity's twelve months add up exactly to its year, and nothing falls outside its season.
3. If we sold and ate more than we harvested, bought or had in store, we're asked about it before the interview closes.
4. Riel are never taken for dollars, or dollars for riel.
5. A month in which we run short is never shown as a good one, and a failed harvest never makes us look richer. That last is about the year's totals, and not each month.
6. What the officer has entered isn't lost, and nobody else's work is overwritten.
7. An answer about one activity never settles a question about another.
8. Borrowed money is never income, and a loan never makes our year end further ahead.
9. The principal that we repay, plus what we still owe, is exactly the loan's amount.
10. With no loans, and savings not asked, the summary and the questions have nothing about either.
11. The program's access to files is for the interview and its copies alone.
12. Switching between riel and dollars never changes our file, our lean months or our questions.
13. Every money table says which currency it's in.
14. The order in which we name our activities never changes our lean months.

## Other rules
These are the rules that neither SPEC.md nor README.md gives.

**Amounts**
- The year has 365 days, and December runs on into January. Daily and weekly amounts follow the length of each month, and market days are limited to the days that a month has. What's counted by the harvest is shared evenly among its months.
- Weights aren't rounded until they're shown, so those that agree exactly never count as overdrawn or short. The one exception is a harvest that comes by the day, market day or week and is sold in other months. Each month's sales are then right to a ten-thousandth of a milligram.
- A number has at most two decimals, and commas only between thousands. Riel are whole.
- An entry goes up to $1,000,000, 10,000,000,000r or 1,000,000 of any unit. A measure weighs 0.01 to 1,000 kg. A dollar is 1,000 to 10,000 riel, the mill gives 40 to 80%, and a household has 1 to 99 people.

**The form**
- It's in English, and accepts Khmer names and digits. A zero-width space counts as a space.
- A new household starts with 5 people, 4,000r to the dollar, a yield of 64% and rice at 2,500r a kg. Its first month is January, and its savings at the start of that month are "not asked", which counts as 0. Typing `not asked` puts them back.
- A new activity joins the interview at its first entry, so one that's left untouched changes nothing.

**Tables in dollars**
- `$` switches just the activity list's two money columns, the months beside a form and the summary's money tables. The choice lasts until the officer quits, and isn't saved. In dollars, an activity's terms wrap in the list.
- A figure is its riel at the household's rate, to the nearest cent, with halves away from 0. It has two decimals, commas between thousands and no `$`. Only an amount of exactly 0 is a dash, so one that's under half a cent is 0.00, or -0.00 if it's a shortfall.
- A figure may be a cent off so that its table adds up. In a column of twelve months, as few as possible are rounded the other way: those that were closest to it, and the earliest from January if tied. A month has the same figure in each table that repeats it. In the table of loans, the odd cent goes to what's still owed, or else to the interest.

**Loans**
- A loan has an amount, interest of 0 to 20% a month, a term and a way of repaying. A new one is taken every January, at 0% for 12 months, in equal parts.
- One that's taken every year comes in one month, and runs for 1 to 12 months. Payments begin the month after. Each year is like the last, so those that fall before it's taken are for last year's loan, and count.
- An older debt's amount is what's still owed, with 1 to 240 months to go. Nothing is received. Payments begin in the household's first month, and only twelve months count. It can't become a yearly loan while its term is over 12.
- The amount is changed to riel once. A month's interest is on the principal owed before that month's payment, and half a riel is rounded up.
- It's repaid in one of three ways, and repayments always include interest:
  - equal parts, rounded down, with each month's interest. The last part takes the remainder;
  - interest each month, and the principal in the last;
  - the principal and all that interest in the last month, with no interest on interest.
- The activity list shows a loan's terms and repayments, and nothing coming in. Its form shows what's borrowed and repaid in each month.

**The summary**
- An open interview's summary is marked as a draft.
- "Cash in", "Cash out" and "Left over" are without loans, and "To save or borrow" says "before loans" if there are any. "The year ends" counts what's borrowed and repaid, but not savings.
- A month whose repayments exceed what's left over is marked "lean: loan", unless its cash was short anyway.
- Each loan has its borrowing, repayments and interest paid in the twelve months, and the principal that an older debt owes afterwards.
- Once there's a loan, or savings are entered, even of 0, each year has a table from the first month: what's left over, borrowed, repaid, and in hand at each month's end. A month that ends below 0 is red on the screen, whether or not it's lean. A finding beside the lean months says whether the cash lasts.
- In a table, a name that leaves no room for the figures has a line of its own.

**Rice**
- Rice is harvested as paddy, and compared as the milled rice that it would give. It's used up by the household's meals, and not by what each harvest is said to keep.
- Only rice can be entered as bought produce. Other food that's bought is spending.
- The main harvest is the largest single season of any rice activity in a normal year. Of equal ones, it's the one that begins latest in the calendar year. A season is an unbroken run of months, which may cross the new year, and one that lasts all year begins in January.
- The rice year begins with the main harvest, unless beginning in another month leaves less missing. Either way, all rice that's left from earlier years is in the store from the month in which the main harvest begins.
- The tables let late rice feed earlier months, so a question asks what the family eats if it would really go without. To find that, a year is followed for twelve months from the start of each season of a normal year's rice harvests, with only what's left in store. The question gives all the hungry months after the main harvest, and the milled weight that's lacking. A month is hungry only if it lacks at least half a gram, and there's no question if none is, or if there's no rice harvest.
  - A normal year is asked about if its tables show no shortage, and yet it has a hungry month from every start.
  - A poor year has a question of its own if, from every start, its total shortage is at least half a gram more than its tables show and than a normal year's.

**A poor year**
- Each harvest, taking and spending has its own poor-year amount. Prices, an activity's costs, meals, seed and rice already bought stay the same.
- What a harvest loses comes out of its sales first. So a month that lacks rice only because the family sells more than it has can stop being lean in a poor year.
- The extra rice that a poor year needs is bought in the first months of the rice year that lack more than usual. Those months still count as lean.

**Questions**
- Produce is overdrawn by any excess at all. Seed, rent and gifts count as used. The question about the household's overdrawn rice says to enter bought rice as "Rice bought", and to take it out of other spending.
- Besides those about overdrawn produce and late rice, a question is raised when:
  - over 10% of a harvest is unexplained, or the rice kept and bought exceeds the meals by over 25%;
  - no meals are entered, or they come to under 200 g or over 800 g a day for each person;
  - a normal year's outgoings exceed its income by over 10%, or its income is over twice its outgoings. Here the outgoings include repayments, less what's borrowed;
  - the finding says that a normal year's cash runs out. The question gives the month and the largest shortfall, and asks how the family gets through, and whether it has other savings or loans;
  - a loan's interest is over 5%, which may not really be by the month;
  - takings, or a harvest of which nothing is kept, cost more than they bring in;
  - a sale has no price, or a rice price is over five times or under a fifth of the market's;
  - some rice is bought at a price of 0, which is allowed. The question gives its weight for the year as it's bought, whether milled or paddy, and asks if it's a gift or pay, or the price is missing;
  - a harvest or taking has no poor-year amount, or a better one than normal;
  - a poor year loses more of a harvest other than rice than its normal sales, and some is kept to eat. The question gives the weight lost beyond the sales, up to the weight kept. That loss isn't costed, so the officer has to raise that year's spending;
  - an amount or the market price of rice is 0, or an activity is entered twice.
- An interview may close while the stories still disagree, once the family's answer to each question is written down. Any change opens it again.

**Answers**
- An answer belongs to its activity, and to the name and figures in its question. If one of those changes, it's asked again, and changing it back brings the answer back. Its weights count to the milligram, or to the gram for late rice. A deleted activity's answers stay in the file, and count for no other.
- Activities may share a name. Their questions are numbered in their order if they would read the same, and each needs its own answer.
- An older file's answer gives only its activity's name. It goes to the activity that older builds show it for. If they don't show it, it goes to the one activity that could have been asked, so that undoing a slip brings it back. If several could have been asked, or none, it stays in the file and settles nothing.

**The file**
- It's JSON, and is saved within a quarter of a second of each entry. Text that hasn't been entered yet isn't saved. An interview that's only looked at is never saved, even if its file is changed or removed.
- A file that the program makes, including a copy, is readable only by its owner. A file that isn't an interview is never overwritten.
- If a file that this run has saved disappears, or can no longer be read, it's saved again under its name, without waiting for another entry. A folder that has gone isn't made again, so that save fails.
- Once another program has changed the file, a copy is made at the next entry, or at once if what this run saved has been written over. It takes the next number that's free, and if it's changed too, another is made. The warning names it, and so does a message at the end, where the exit code is 1.
- A save that fails, even of a copy, is shown and tried again. If it still fails at the end, the interview is printed, and the exit code is 1.
