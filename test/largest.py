#!/usr/bin/env python3
"""Prints the summary of thousands of harvests, and of 1,000 loans, with the form's largest figures."""
import json
import os
import subprocess

MONTHS = "jan feb mar apr may jun jul aug sep oct nov dec".split()
COUNT = 1000

most = {"count": 1_000_000, "unit": "tonne"}
dearest = {"riel": 10_000_000_000, "dollars": 1_000_000}
harvest = {
    "is_rice": True,
    "measure": {"name": "pinch", "kilograms": 0.01},
    "timing": {"rhythm": "day", "season": MONTHS},
    "harvested": most,
    "in_poor_year": {"instead": {"count": 0}},
    "stored": most,
    "kept": most,
    "set_aside": most,
    "sold": most,
    "price": {"amount": dearest, "per": "own"},
}
activities = [
    {"name": f"Field {n}", "terms": {"harvest": harvest}, "costs": [{"name": "Seed", "amount": dearest}]}
    for n in range(COUNT)
]


def summary(*options, **household):
    with open("largest.json", "w") as file:
        json.dump({"household": {"rate": 10_000, "rice_price": dearest, **household}}, file)
    command = [os.environ["PROGRAM"], "largest.json", "--summary", *options]
    return subprocess.check_output(command, text=True)


def dollars(riel):
    assert riel % 10_000 == 0
    return f"{riel // 10_000:,}.00"


printed = summary(activities=activities)

# A tonne is 100,000 pinches, and each fetches 20,000,000,000 riel.
daily_sales = COUNT * 1_000_000 * 100_000 * 20_000_000_000
figures = printed.split()
assert figures[figures.index("Jan") + 1] == f"{31 * daily_sales:,}", printed[:2000]
assert figures[figures.index("Year") + 1] == f"{365 * daily_sales:,}", printed[:2000]
assert f"with {2 * COUNT + 3:,} questions to ask" in printed, printed[:200]

figures = summary("--dollars", activities=activities).split()
assert figures[figures.index("Jan") + 1] == dollars(31 * daily_sales), figures[:200]
assert figures[figures.index("Year") + 1] == dollars(365 * daily_sales), figures[:200]

# A poor year loses all of these, and buys what they would have given: 640 kg from each tonne.
LOST = 15_000
failing = {**harvest, "stored": {"count": 0}, "sold": {"count": 0}}
printed = summary(activities=[{"name": f"{n}", "terms": {"harvest": failing}} for n in range(LOST)])
extra_rice = LOST * 365 * 1_000_000 * 640 * 20_000_000_000
assert f"Extra rice to buy - - - {extra_rice:,}" in " ".join(printed.split()), printed[:2000]

yearly = {"taken": {"yearly": "jan"}, "term": 12, "repaying": "all_at_end"}
older = {"taken": "earlier", "term": 240, "repaying": "interest_monthly"}
loans = [
    {"name": f"Lender {n}", "terms": {"loan": {"amount": dearest, "interest": 20, **terms}}}
    for n, terms in enumerate([yearly, older] * (COUNT // 2))
]
printed = summary(activities=loans, savings=dearest)
assert all(len(line) <= 80 for line in printed.splitlines())

# Each row of figures is still on one line.
rows = [" ".join(line.split()) for line in printed.splitlines()]
amount = 20_000_000_000
interest = amount // 5
borrowed = COUNT // 2 * amount
repaid = COUNT // 2 * (amount + 13 * interest)
assert f"Jan - {borrowed:,} {repaid:,} {amount + borrowed - repaid:,}" in rows, rows[:70]
assert f"Lender 0 {amount:,} {amount + 12 * interest:,} {12 * interest:,} -" in rows
assert f"Lender 1 - {12 * interest:,} {12 * interest:,} {amount:,}" in rows
assert f"with {COUNT + 3:,} questions to ask" in printed, printed[:200]

printed = summary("--dollars", activities=loans, savings=dearest)
assert all(len(line) <= 80 for line in printed.splitlines())
rows = [" ".join(line.split()) for line in printed.splitlines()]
in_hand = amount + borrowed - repaid
assert f"Jan - {dollars(borrowed)} {dollars(repaid)} {dollars(in_hand)}" in rows, rows[:70]
assert f"Lender 1 - {dollars(12 * interest)} {dollars(12 * interest)} {dollars(amount)}" in rows
