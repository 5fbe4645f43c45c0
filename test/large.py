#!/usr/bin/env python3
# Runs the built program on a canton larger than Switzerland, with figures near the limits, and
# checks the rules on the table that it prints.
import csv, io, json, os, random, re, subprocess

FIRST, TODAY, TERM = 1970, 2027, 10
rng = random.Random(1)
original = [f"Town {n}" for n in range(3000)]
roster, mergers, figures = set(original), [], []
for year in range(FIRST, TODAY + 1):
    involved = rng.sample(sorted(roster), 60) if year > FIRST else []
    for n in range(0, len(involved), 3):
        first, second, neighbor = involved[n : n + 3]
        successors = {f"New {year}-{n}": 5, neighbor: 2}
        mergers.append({"year": year, "dissolved": [first, second], "successors": successors})
        roster = (roster - {first, second}) | set(successors)
    reported = {
        name: {"population": rng.randint(1, 33_000), "revenue": rng.randint(0, 330_000_000)}
        for name in sorted(roster)
    }
    figures.append({"year": year, "municipalities": reported})

formula = {
    "from_year": FIRST + 11, "window_years": 10, "lag_years": 2, "payout_below": 95,
    "payout_rate": 87.5, "contribution_above": 100, "contribution_rate": 70, "canton_share": 33.33,
}
years = range(formula["from_year"], TODAY)
# Nothing was paid, so the differences are as large as they can be.
case = {
    "current_year": TODAY, "municipalities": original, "mergers": mergers, "figures": figures,
    "current_municipalities": sorted(roster), "formulas": [formula],
    "transfers": [{"year": year, "canton": 0, "municipalities": {}} for year in years],
    "corrections": [
        {"municipality": min(each["municipalities"]), "year": each["year"], "revenue": 10**11}
        for each in figures
    ],
    "threshold": {"measure": "total_moved", "francs": 1},
    "phasing": {"yearly_limit": {"per_resident": 20_000}, "max_years": TERM},
}
with open("case.json", "w") as file:
    json.dump(case, file)


def run(output_format):
    command = [os.environ["PROGRAM"], "case.json", "--format", output_format]
    result = subprocess.run(command, check=True, capture_output=True)
    passed_over = ", ".join(str(year) for year in range(FIRST + 2, formula["from_year"]))
    assert result.stderr.decode().count(f": {passed_over}\n") == 1
    return result.stdout.decode("utf-8-sig")


heading, *rows = csv.reader(io.StringIO(run("csv")))
due = [f"Due {TODAY + n}" for n in range(TERM)]
assert heading == ["Municipality", *(f"For {year}" for year in years), "Total", *due]
assert [row[0] for row in rows] == sorted(roster) + ["(canton)"]
table = [[int(cell) for cell in row[1:]] for row in rows]
assert all(sum(column) == 0 and any(column) for column in zip(*table))
assert all(sum(row[: len(years)]) == row[len(years)] == sum(row[-TERM:]) for row in table)

assert json.loads(run("json"))["totals"]["canton"] == table[-1][len(years)]
assert run("details").count("\nRerun of ") == len(years)

# The record is added, with many that decided nothing, and then every correction is halved.
record = json.loads(run("settlement"))
idle = {**record, "corrections": record["corrections"][:1], "reopened": [], "installments": []}
case["settlements"] = [record] + [idle] * 200
for correction in case["corrections"]:
    correction["revenue"] //= 2
with open("case.json", "w") as file:
    json.dump(case, file)

heading, *rows = csv.reader(io.StringIO(run("csv")))
sums = ["Total", "Earlier", f"New {TODAY}"]
assert heading == ["Municipality", *(f"For {year}" for year in years), *sums, *due]
later = [[int(cell) for cell in row[1:]] for row in rows]
assert all(sum(column) == 0 and any(column) for column in zip(*later))
for first, row in zip(table, later, strict=True):
    total, earlier, new = row[len(years) : -TERM]
    assert earlier == first[len(years)] and total + earlier == sum(row[-TERM:])
    assert first[-TERM] + new == row[-TERM]

assert len(json.loads(run("settlement"))["reopened"]) == len(years)

# Rounding moves only what's due. If the term has room, the new part of a repayment is round until
# its last year, or stops at the limit. If it hasn't, nothing is rounded.
LIMIT = 100_000_000


def new_installments(round_to):
    case["phasing"].update(yearly_limit={"per_municipality": LIMIT}, round_to=round_to)
    with open("case.json", "w") as file:
        json.dump(case, file)
    schedule = json.loads(run("json"))["new_installments"]
    return [[year["municipalities"].get(name, 0) for year in schedule] for name in sorted(roster)]


rounded = unrounded = 0
for first, row, plan, new in zip(table, later, new_installments(1), new_installments(1_000_000)):
    assert sum(new) == row[len(years)]
    rooms = [max(LIMIT + min(amount, 0), 0) for amount in first[-TERM:]]
    if -sum(new) > sum(rooms):
        assert new == plan
        unrounded += 1
    else:
        payments = [(-amount, room) for amount, room in zip(new, rooms) if amount < 0]
        assert all(amount <= room for amount, room in payments)
        assert all(amount % 1_000_000 == 0 or amount == room for amount, room in payments[:-1])
        rounded += len(payments) > 1
assert rounded > 10 and unrounded > 10

# With no new corrections, every year is checked. Each has a warning once its transfers are wrong.
case["corrections"] = []
for excess in (0, 1000):
    for past in case["transfers"]:
        name = min(figures[past["year"] - FIRST]["municipalities"])
        past.update(canton=-excess, municipalities={name: excess})
    result = subprocess.run(
        [os.environ["PROGRAM"]], input=json.dumps(case), check=True, capture_output=True, text=True
    )
    warned = re.findall(r"transfers of (\d+), .* CHF (\S+)", result.stderr)
    assert warned == [(str(year), "1'000") for year in years if excess]

# The first record is pasted again, with many between that corrected something else.
elsewhere = {**idle["corrections"][0], "municipality": max(original)}
case["settlements"] = [record] + [{**idle, "corrections": [elsewhere]}] * 200 + [record]
with open("case.json", "w") as file:
    json.dump(case, file)

result = subprocess.run([os.environ["PROGRAM"], "case.json"], capture_output=True, text=True)
assert result.returncode == 1 and f"of {TODAY} repeats an earlier one" in result.stderr
