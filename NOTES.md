# Notes

## Open questions about the spec
- **What is a lean month?** The spec doesn't say. Here it's a month in which more cash goes out than comes in, or the rice runs out. Savings don't stop a month from being lean.
- **May an interview close while the stories still disagree?** Here it may, once the officer has written down the family's answer to each question.
- **Should the form be in Khmer?** It's in English, since few terminals can draw Khmer. It accepts Khmer names and digits.

## Rules that must always hold
1. Produce that we keep for the family is never counted as cash income.
2. An activity's twelve months add up exactly to its year, and nothing falls outside its season.
3. If we sold and ate more than we harvested, bought or had in store, we're asked about it before the interview closes.
4. Riel are never taken for dollars, or dollars for riel.
5. A month in which we run short is never shown as a good one, and a failed harvest never makes us look richer.
6. What the officer has entered isn't lost, and nobody else's work is overwritten.
