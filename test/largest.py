#!/usr/bin/env python3
"""Runs the built program on the longest run that dates allow, and on a large, tangled pool."""
import datetime
import json
import os
import subprocess
from decimal import Decimal

BILLION = 10**9
FIRST_SUNDAY = datetime.date(1, 1, 7)
ALL_WEEKS = (datetime.date.max - FIRST_SUNDAY).days // 7 + 1


def consents(limit):
    return [{"from": "0001-01-01", "through": "9999-12-31", "signed": "0001-01-01",
             "weekly_limit": limit, "record": "letter"}]


def statements(participants, profits, cycle_weeks, percent, recoupment=None):
    weeks = [{"ending": (FIRST_SUNDAY + datetime.timedelta(weeks=i)).isoformat(),
              "receipts": max(profit, 0), "running_costs": max(-profit, 0)}
             for i, profit in enumerate(profits)]
    terms = {"pool_percent": percent, "cycle_weeks": cycle_weeks, "participants": participants}
    if recoupment:
        terms["recoupment"] = recoupment
    with open("show.json", "w") as file:
        file.write(json.dumps({"title": "Long", "terms": terms, "weeks": weeks}))
    return subprocess.check_output([os.environ["PROGRAM"], "show.json"]).decode().splitlines()


def figures(lines, label):
    return [Decimal(line.split()[-1].replace(",", "")) for line in lines if line.startswith(label)]


# One cycle of every week, at the largest profit and then the largest loss, with the widest gap in
# points. The matched minimums come to $999,000,999 a week.
extremes = [{"name": "Small", "points": 0.001, "weekly_minimum": 999, "consents": consents(999)},
            {"name": "Large", "points": 1000, "matches": ["Small"], "consents": consents(BILLION)}]

lines = statements(extremes, [BILLION] * ALL_WEEKS, ALL_WEEKS, 100)
assert figures(lines, "Pool at") == [BILLION * ALL_WEEKS] * 2
assert figures(lines, "Investors' result to date") == [Decimal("0.01")]

lines = statements(extremes, [-BILLION] * ALL_WEEKS, ALL_WEEKS, 100)
assert figures(lines, "Still owed") == [999 * ALL_WEEKS, 999_000_000 * ALL_WEEKS]
assert figures(lines, "Investors' result to date") == [-(BILLION + 999_000_999) * ALL_WEEKS]

# The largest repayment. Half of all the weeks defer every minimum, and the other half have a little
# profit to spare. Small's part of it takes the odd cent, and Large is raised to match.
half = ALL_WEEKS // 2
lines = statements(extremes, [-BILLION] * half + [BILLION] * half, half, 0)
small = round(Decimal((BILLION - 999_000_999) * half) / 1_000_001, 2)
large = small * 1_000_000
assert figures(lines, "Repaid")[-2:] == [small, large]
assert figures(lines, "Still owed")[-2:] == [999 * half - small, 999_000_000 * half - large]

# An open cycle after the largest deferrals, with all but one of the weeks that are left. Its spare
# profit would all be repaid, and this time Large would take the odd cent, so nobody is raised.
lines = statements(extremes, [-BILLION] * half + [BILLION] * (half - 1), half, 0)
held = (BILLION - 999_000_999) * (half - 1)
cash = figures(lines, "Investors' cash to date  ")[-1]
assert figures(lines, "Held for") == [held]
assert figures(lines, "Investors' cash to date if") == [cash - held]

# The longest open cycle, at the largest profit. All but an odd cent would go to top-ups.
lines = statements(extremes, [BILLION] * ALL_WEEKS, ALL_WEEKS + 1, 100)
assert figures(lines, "Held for") == [(BILLION - 999_000_999) * ALL_WEEKS - Decimal("0.01")]
assert figures(lines, "Investors' result to date if") == [Decimal("0.01")]

# The longest search for the week of recoupment. Every week but the last just covers the minimums,
# and the last one's $999,001 is exactly the capitalization.
profits = [999_000_999] * (ALL_WEEKS - 1) + [BILLION]
recoupment = {"capitalization": 999_001, "pool_percent": 100}
lines = statements(extremes, profits, ALL_WEEKS + 1, 0, recoupment)
assert lines.count("Recouped in the week ending 9999-12-26") == 3
assert figures(lines, "Net profit  ") == [0]

# The largest capitalization is recouped in a week, and then the largest minimum and loss follow.
stepped = [{"name": "Only", "points": 1, "recouped_minimum": BILLION}]
recoupment = {"capitalization": BILLION, "pool_percent": 100}
lines = statements(stepped, [BILLION] + [-BILLION] * (ALL_WEEKS - 1), ALL_WEEKS, 0, recoupment)
assert figures(lines, "Net profit") == [0, -2 * BILLION * (ALL_WEEKS - 1)]

# The longest search with caps. The largest cap cuts nothing, and Small's holds them to their
# minimums. That leaves the investors nothing until the last week, and then just the capitalization.
capped = [{"name": "Small", "points": 1, "weekly_minimum": 2, "weekly_cap": 1},
          {"name": "Large", "points": 1, "weekly_cap": BILLION}]
profits = [4] * (ALL_WEEKS - 1) + [BILLION]
recoupment = {"capitalization": BILLION // 2 - 2, "pool_percent": 100}
lines = statements(capped, profits, ALL_WEEKS + 1, 100, recoupment)
assert lines.count("Recouped in the week ending 9999-12-26") == 3
assert figures(lines, "Share after cap") == [ALL_WEEKS]
assert figures(lines, "Earned") == [2 * ALL_WEEKS, sum(profits) // 2]
assert figures(lines, "Net profit") == [0]

# The largest cut, and then the largest share that a promise restores.
lines = statements([dict(each, weekly_cap=0) for each in extremes], [BILLION] * ALL_WEEKS,
                   ALL_WEEKS, 100)
assert figures(lines, "Share after cap") == [0, 0]
assert figures(lines, "Investors' result to date") == [(BILLION - 999_000_999) * ALL_WEEKS]

lines = statements([extremes[0], dict(extremes[1], weekly_cap=0)], [BILLION] * ALL_WEEKS,
                   ALL_WEEKS, 100)
assert figures(lines, "Share after matching") == [figures(lines, "Share by points")[0] * 1_000_000]

# Ten years of 100 people with odd points, who all match one another. This checks the printed
# figures, which the proofs don't reach.
names = [f"P{i}" for i in range(100)]
points = [Decimal(101 + 83 * i) / 1000 for i in range(100)]
tangle = [{"name": name, "points": float(points[i]), "weekly_minimum": 20 + i,
           "matches": [other for other in names if other != name], "consents": consents(30 * i + 9)}
          for i, name in enumerate(names)]
profits = [week * 7919 % 1000 * 500 - 150_000 for week in range(520)]

lines = statements(tangle, profits, 4, 35)
paid = figures(lines, "Paid to date")[-100:]
owed = figures(lines, "Still owed")[-100:]
assert sum(figures(lines, "Repaid")) > 0
assert sum(paid) + sum(owed) + figures(lines, "Investors' result to date")[-1] == sum(profits)
assert sum(paid) + figures(lines, "Investors' cash to date")[-1] == sum(profits)
assert all(paid[i] * points[0] == paid[0] * points[i] for i in range(100))

# P0's 20.00 for 0.101 points is the best rate, which goes up to 20 cents a thousandth.
rounding = sum(200 * each - Decimal(-(-2000 * int(each * 1000) // 101)) / 100 for each in points)
notice = f"Exact matching adds {rounding:,.2f} a week to the minimums of: {', '.join(names)}"
assert lines.count(notice) == 130

# The longest cycle with rounding on shares, and right-to-left names. Everyone is raised from
# the first two's capped rate to a whole number of cents for each thousandth of a point.
names = ["שרה", "ليلى", "C"]
thirds = [{"name": name, "points": each, "weekly_cap": 1000, "matches": [names[at - 1]]}
          for at, (name, each) in enumerate(zip(names, [33.333, 33.333, 33.334]))]
lines = statements(thirds, [BILLION] * ALL_WEEKS, ALL_WEEKS, 100)
cap = 100_000 * ALL_WEEKS
cents = -(-cap // 33_333) * 100_000 - 2 * cap - -(-cap * 33_334 // 33_333)
notice = f"Exact matching adds {Decimal(cents) / 100:,.2f} in this cycle to the shares of: "
assert lines.count(notice + ", ".join(names)) == 1
