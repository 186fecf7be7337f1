#!/usr/bin/env python3
"""Prints the summary of 1,000 activities with the largest figures that the form accepts."""
import json
import os
import subprocess

MONTHS = "jan feb mar apr may jun jul aug sep oct nov dec".split()
COUNT = 1000

most = {"count": 1_000_000, "unit": "tonne"}
dearest = {"riel": 10_000_000_000, "dollars": 1_000_000}
harvest = {
    "is_rice": True,
    "measure": {"name": "pinch", "kilograms": 0.01},
    "timing": {"rhythm": "day", "season": MONTHS},
    "harvested": most,
    "in_poor_year": {"instead": {"count": 0}},
    "stored": most,
    "kept": most,
    "set_aside": most,
    "sold": most,
    "price": {"amount": dearest, "per": "own"},
}
activities = [
    {"name": f"Field {n}", "terms": {"harvest": harvest}, "costs": [{"name": "Seed", "amount": dearest}]}
    for n in range(COUNT)
]
with open("largest.json", "w") as file:
    json.dump({"household": {"rate": 10_000, "rice_price": dearest, "activities": activities}}, file)

printed = subprocess.run(
    [os.environ["PROGRAM"], "largest.json", "--summary"], check=True, capture_output=True, text=True
).stdout

# A tonne is 100,000 pinches, and each fetches 20,000,000,000 riel.
daily_sales = COUNT * 1_000_000 * 100_000 * 20_000_000_000
figures = printed.split()
assert figures[figures.index("Jan") + 1] == f"{31 * daily_sales:,}", printed[:2000]
assert figures[figures.index("Year") + 1] == f"{365 * daily_sales:,}", printed[:2000]
assert f"with {2 * COUNT + 3:,} questions to ask" in printed, printed[:200]
