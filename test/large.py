#!/usr/bin/env python3
# Runs the built program on a canton larger than Switzerland, with figures near the limits, and
# checks the rules on what it prints. No test changes a case: each makes its own from the two below.
import csv, functools, io, json, os, random, re, subprocess

FIRST, TODAY, TERM = 1970, 2027, 10
PAID_YEARS = range(FIRST + 11, TODAY)
FOR = [f"For {year}" for year in PAID_YEARS]
DUE = [f"Due {TODAY + n}" for n in range(TERM)]


# 3,000 towns, with 20 mergers and a correction in every year.
@functools.cache
def first_case():
    rng = random.Random(1)
    original = [f"Town {n}" for n in range(3000)]
    roster, mergers, figures = set(original), [], []
    for year in range(FIRST, TODAY + 1):
        involved = rng.sample(sorted(roster), 60) if year > FIRST else []
        for n in range(0, len(involved), 3):
            first, second, neighbor = involved[n : n + 3]
            successors = {f"New {year}-{n}": 5, neighbor: 2}
            mergers.append({"year": year, "dissolved": [first, second], "successors": successors})
            roster = (roster - {first, second}) | set(successors)
        reported = {
            name: {"population": rng.randint(1, 33_000), "revenue": rng.randint(0, 330_000_000)}
            for name in sorted(roster)
        }
        figures.append({"year": year, "municipalities": reported})

    formula = {
        "from_year": PAID_YEARS[0], "window_years": 10, "lag_years": 2, "payout_below": 95,
        "payout_rate": 87.5, "contribution_above": 100, "contribution_rate": 70,
        "canton_share": 33.33,
    }
    # Nothing was paid, so the differences are as large as they can be.
    return {
        "current_year": TODAY, "municipalities": original, "mergers": mergers, "figures": figures,
        "current_municipalities": sorted(roster), "formulas": [formula],
        "transfers": [{"year": year, "canton": 0, "municipalities": {}} for year in PAID_YEARS],
        "corrections": [
            {"municipality": min(each["municipalities"]), "year": each["year"], "revenue": 10**11}
            for each in figures
        ],
        "threshold": {"measure": "total_moved", "francs": 1},
        "phasing": {"yearly_limit": {"per_resident": 20_000}, "max_years": TERM},
    }


# The first case with its record and many that decided nothing, and with every correction halved.
@functools.cache
def later_case():
    case = first_case()
    record = json.loads(output(case, "settlement"))
    idle = {**record, "corrections": record["corrections"][:1], "reopened": [], "installments": []}
    halved = [{**each, "revenue": each["revenue"] // 2} for each in case["corrections"]]
    return {**case, "settlements": [record] + [idle] * 200, "corrections": halved}


# Gives the program the case in a file, or on standard input if it's piped.
def run(case, output_format="summary", piped=False):
    text = json.dumps(case)
    with open("case.json", "w") as file:
        file.write(text)
    command = [os.environ["PROGRAM"], "--format", output_format] + ([] if piped else ["case.json"])
    return subprocess.run(
        command, input=text if piped else "", capture_output=True, encoding="utf-8"
    )


# For a run with corrections, which has to succeed and warn of the years before the formula.
def output(case, output_format):
    result = run(case, output_format)
    assert result.returncode == 0, result.stderr
    passed_over = ", ".join(str(year) for year in range(FIRST + 2, PAID_YEARS[0]))
    assert result.stderr.count(f": {passed_over}\n") == 1
    return result.stdout.removeprefix("\ufeff")


# Returns each party's amounts by column, once the table has been found to have just these columns,
# all in balance, and a row for each party.
def table(case, titles):
    heading, *rows = csv.reader(io.StringIO(output(case, "csv")))
    assert heading == ["Municipality", *titles]
    assert [row[0] for row in rows] == case["current_municipalities"] + ["(canton)"]
    amounts = {name: dict(zip(titles, map(int, cells), strict=True)) for name, *cells in rows}
    for title in titles:
        column = [row[title] for row in amounts.values()]
        assert sum(column) == 0 and any(column)
    return amounts


@functools.cache
def first_table():
    return table(first_case(), [*FOR, "Total", *DUE])


@functools.cache
def later_table():
    return table(later_case(), [*FOR, "Total", "Earlier", f"New {TODAY}", *DUE])


def test_a_first_run_adds_up():
    for row in first_table().values():
        assert sum(row[title] for title in FOR) == row["Total"] == sum(row[title] for title in DUE)

    totals = json.loads(output(first_case(), "json"))["totals"]
    assert totals["canton"] == first_table()["(canton)"]["Total"]
    assert output(first_case(), "details").count("\nRerun of ") == len(PAID_YEARS)


def test_a_later_run_adds_to_what_the_first_left_due():
    for name, row in later_table().items():
        first = first_table()[name]
        assert row["Earlier"] == first["Total"]
        assert row["Total"] + row["Earlier"] == sum(row[title] for title in DUE)
        assert first[DUE[0]] + row[f"New {TODAY}"] == row[DUE[0]]

    assert len(json.loads(output(later_case(), "settlement"))["reopened"]) == len(PAID_YEARS)


# Returns each municipality's new installments in the later case, under another limit and rounding.
def new_installments(limit, round_to):
    phasing = {"yearly_limit": {"per_municipality": limit}, "max_years": TERM, "round_to": round_to}
    outcome = json.loads(output({**later_case(), "phasing": phasing}, "json"))
    return {
        name: [year["municipalities"].get(name, 0) for year in outcome["new_installments"]]
        for name in later_case()["current_municipalities"]
    }


# If the term has room, the new part of a repayment is round until its last year, or stops at the
# limit. If it hasn't, nothing is rounded.
def test_rounding_moves_only_what_is_due():
    limit, step = 100_000_000, 1_000_000
    plans = new_installments(limit, 1)
    rounded = unrounded = 0
    for name, new in new_installments(limit, step).items():
        assert sum(new) == later_table()[name]["Total"]
        rooms = [max(limit + min(first_table()[name][title], 0), 0) for title in DUE]
        if -sum(new) > sum(rooms):
            assert new == plans[name]
            unrounded += 1
        else:
            payments = [(-amount, room) for amount, room in zip(new, rooms) if amount < 0]
            assert all(amount <= room for amount, room in payments)
            assert all(amount % step == 0 or amount == room for amount, room in payments[:-1])
            rounded += len(payments) > 1
    assert rounded > 10 and unrounded > 10


def test_every_year_is_checked_and_warned_of_once_its_transfers_are_wrong():
    for excess in (0, 1000):
        transfers = []
        for year in PAID_YEARS:
            name = min(later_case()["figures"][year - FIRST]["municipalities"])
            transfers.append({"year": year, "canton": -excess, "municipalities": {name: excess}})
        result = run({**later_case(), "transfers": transfers, "corrections": []}, piped=True)
        assert result.returncode == 0, result.stderr
        warned = re.findall(r"transfers of (\d+), .* CHF (\S+)", result.stderr)
        assert warned == [(str(year), "1'000") for year in PAID_YEARS if excess]


def test_a_repeat_is_refused_after_many_that_corrected_something_else():
    record, idle, *_ = later_case()["settlements"]
    elsewhere = {**idle["corrections"][0], "municipality": max(later_case()["municipalities"])}
    settlements = [record] + [{**idle, "corrections": [elsewhere]}] * 200 + [record]
    result = run({**later_case(), "settlements": settlements, "corrections": []})
    assert result.returncode == 1 and f"of {TODAY} repeats an earlier one" in result.stderr


test_a_first_run_adds_up()
test_a_later_run_adds_to_what_the_first_left_due()
test_rounding_moves_only_what_is_due()
test_every_year_is_checked_and_warned_of_once_its_transfers_are_wrong()
test_a_repeat_is_refused_after_many_that_corrected_something_else()
