#!/usr/bin/env python3
"""Compares the built program's reports on ten patchy years with a plain model of README.md."""
import math
import random
from datetime import date, timedelta
from fractions import Fraction
from functools import cache
from itertools import takewhile

from support import service

DAYS = [date(2015, 6, 10) + timedelta(n) for n in range(3650)]
STAGES = ["normal", "watch", "warning", "severe", "emergency"]
RESURVEY = date(2021, 1, 1)
OUTLET, FULL = 2500, 19000
RECOVERY_DAYS, MARGIN, MIN_YEARS = 10, 3, 3
AMPLE = 35  # The sample has low storage ranks on both sides of this.
ALL_YEAR = list(range(1, 13))
TRIGGERS = [
    {"stage": "watch", "measure": "inflow_percentile", "below": 25, "months": ALL_YEAR},
    {"stage": "warning", "measure": "storage_percentile", "below": 20, "months": ALL_YEAR},
    {"stage": "severe", "measure": "fullness", "below": 45, "months": [3, 4, 5]},
    {"stage": "severe", "measure": "fullness", "below": 20, "months": ALL_YEAR},
    {"stage": "emergency", "measure": "fullness", "below": 12.5, "months": ALL_YEAR},
]
SIZES = [1_000_003, 70_001, 997]


def points(size, day):
    size = size * 9 // 10 if day >= RESURVEY else size
    return [(level, size * (level // 4000) ** 2) for level in range(0, 24001, 4000)]


def make_readings(size):
    rng = random.Random(size)
    readings = {}
    for n, day in enumerate(DAYS):
        wetness = math.cos((n + 90) / 365.25 * math.tau) + math.sin(n / 140)
        level = round(11000 + 4500 * wetness + rng.uniform(-200, 200))
        inflow = round(size * (2.2 + wetness) * rng.random() / 20)
        readings[day] = [None if rng.random() < 0.01 else value for value in (level, inflow)]
    return readings


READINGS = {size: make_readings(size) for size in SIZES}


def volume(table, level):
    for (low, less), (high, more) in zip(table, table[1:]):
        if low <= level <= high:
            return math.floor(less + (more - less) * Fraction(level - low, high - low))


def usable(size, day, level):
    table = points(size, day)
    return 0 if level < OUTLET else volume(table, min(level, FULL)) - volume(table, OUTLET)


def column(day, which):
    return [READINGS[size].get(day, [None, None])[which] for size in SIZES]


@cache
def most_storage(day):
    levels = [FULL if level is None else level for level in column(day, 0)]
    return sum(usable(size, day, level) for size, level in zip(SIZES, levels))


def storage(day):
    return None if None in column(day, 0) else most_storage(day)


def inflow(day):
    return None if None in column(day, 1) else sum(column(day, 1))


def known(values):
    return [value for value in values if value is not None]


def days_up_to(day, count):
    return [day - timedelta(back) for back in range(count)]


@cache
def recent_inflow(day):
    read = known(map(inflow, days_up_to(day, 30)))
    return sum(read) // len(read) if len(read) >= 24 else None


def same_dates(day):
    for year in range(2015, day.year):
        is_missing = (day.month, day.day) == (2, 29) and year % 4
        yield date(year, 2, 28) if is_missing else day.replace(year=year)


def percentile(value, measure, day, min_years):
    earlier = known(map(measure, same_dates(day)))
    if value is None or len(earlier) < min_years:
        return None
    halves = sum((other < value) + (other <= value) for other in earlier)
    return Fraction(50 * halves, len(earlier))


@cache
def values_on(day):
    return {
        "fullness": Fraction(100 * most_storage(day), sum(usable(s, day, FULL) for s in SIZES)),
        "storage_percentile": percentile(most_storage(day), storage, day, MIN_YEARS),
        "inflow_percentile": percentile(recent_inflow(day), recent_inflow, day, MIN_YEARS),
    }


@cache
def waits_until(measure):
    return next(day for day in DAYS if values_on(day)[measure] is not None)


def has_a_say(measure, day):
    if measure == "storage_percentile" and values_on(day)["fullness"] >= AMPLE:
        return False
    return day >= waits_until(measure)


@cache
def triggers_on(day):
    """The stage, the threshold and the day's value, for each trigger that's in force.

    Those that have no say are left out. Fullness always has one, so every day has some."""
    in_force = [t for t in TRIGGERS if day.month in t["months"] and has_a_say(t["measure"], day)]
    return [(STAGES.index(t["stage"]), t["below"], values_on(day)[t["measure"]]) for t in in_force]


def counts_toward(stage, day):
    return None not in column(day, 0) + column(day, 1) and all(
        value is not None and value >= below + MARGIN
        for stricter, below, value in triggers_on(day)
        if stricter > stage
    )


def expected_stages():
    stage = 0
    for day in DAYS:
        recovery = days_up_to(day, RECOVERY_DAYS)
        while stage > 0 and all(counts_toward(stage - 1, each) for each in recovery):
            stage -= 1
        for called_for, below, value in triggers_on(day):
            if value is not None and value < below:
                stage = max(stage, called_for)
        yield STAGES[stage]


def similar_years(day):
    found = []
    for other in same_dates(day):
        pairs = zip(map(storage, days_up_to(day, 30)), map(storage, days_up_to(other, 30)))
        gaps = [abs(a - b) for a, b in pairs if None not in (a, b)]
        ours, theirs = recent_inflow(day), recent_inflow(other)
        if len(gaps) >= 24 and None not in (ours, theirs):
            found.append((sum(gaps) // len(gaps) + 30 * abs(ours - theirs), -other.year))
    return [-year for _, year in sorted(found)[:3]]


def season_so_far(day):
    start = date(day.year - (day.month < 10), 10, 1)
    return days_up_to(day, (day - start).days + 1)


def season_mean(day):
    days = season_so_far(day)
    read = known(map(inflow, days))
    return sum(read) // len(read) if Fraction(len(read), len(days)) >= Fraction(4, 5) else None


def check_recommendation(found, day, stages_so_far):
    stage = stages_so_far[-1]
    unchanged = len(list(takewhile(lambda other: other == stage, reversed(stages_so_far))))
    milder, counted = STAGES.index(stage) - 1, 0
    while milder >= 0 and counts_toward(milder, day - timedelta(counted)):
        counted += 1
    assert found["stage"] == stage, (found, day, stage)
    assert found["since"] == str(day - timedelta(unchanged - 1)), (found, day)
    assert found["recovery_days_counted"] == counted, (found, day, counted)


def check(report, day, stages_so_far):
    check_recommendation(report["recommendation"], day, stages_so_far)
    assert report["totals"]["usable_m3"] == storage(day), report
    for rank, measure in [
        (report["storage_rank"], storage),
        (report["inflow_rank"], recent_inflow),
        (report["season"]["inflow_rank"], season_mean),
    ]:
        exact = percentile(measure(day), measure, day, 1)
        shown = rank and round(rank["percentile"] * 100)
        assert shown == (None if exact is None else math.floor(exact * 100)), (report, measure)
    season = known(map(inflow, season_so_far(day)))
    assert report["season"]["inflow_m3"] == (sum(season) if season else None), report
    before, now = storage(min(season_so_far(day)) - timedelta(1)), storage(day)
    change = None if None in (before, now) else now - before
    assert report["season"]["storage_change_m3"] == change, report
    assert [each["year"] for each in report["similar_years"]] == similar_years(day), report


with service.running() as (hydrologist, operator, manager):
    ids = [hydrologist("POST", "/reservoirs", {"name": str(size)})["id"] for size in SIZES]
    for reservoir, size in zip(ids, SIZES):
        for since in DAYS[0], RESURVEY:
            rows = [{"level_mm": mm, "volume_m3": m3} for mm, m3 in points(size, since)]
            table = {"outlet_level_mm": OUTLET, "full_level_mm": FULL, "points": rows}
            hydrologist("PUT", f"/reservoirs/{reservoir}/tables/{since}", table)
        rows = [{"day": d, "level_mm": mm, "inflow_m3": m3} for d, (mm, m3) in READINGS[size].items()]
        operator("PATCH", f"/reservoirs/{reservoir}/readings", {"readings": rows})
    hydrologist("POST", "/zones", {"name": "North", "reservoir_ids": ids, "season_starts": [10]})
    policy = {"recovery_days": RECOVERY_DAYS, "recovery_margin": MARGIN, "min_years": MIN_YEARS}
    hydrologist("PUT", "/zones/1/policy", {**policy, "ample_fullness": AMPLE, "triggers": TRIGGERS})

    # Check both sides of every change of stage, the leap days, and a spread of others.
    stages = list(expected_stages())
    assert set(stages) == set(STAGES), "the sample should reach every stage"
    for n, day in enumerate(DAYS):
        if len(set(stages[n - 1 : n + 2])) > 1 or (day.month, day.day) == (2, 29) or n % 23 == 0:
            check(manager("GET", f"/zones/1/report?day={day}"), day, stages[: n + 1])
    manager("POST", "/zones/1/confirmations", {"day": DAYS[-1], "stage": stages[-1]})
