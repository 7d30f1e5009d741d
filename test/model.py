#!/usr/bin/env python3
"""Compares the built program's reports on ten patchy years with a plain model of README.md."""
import math
import random
from collections import namedtuple
from datetime import date, timedelta
from fractions import Fraction
from functools import cache
from itertools import takewhile

from support import service

DAYS = [date(2015, 6, 10) + timedelta(n) for n in range(3650)]
STAGES = ["normal", "watch", "warning", "severe", "emergency"]
RESURVEY = date(2021, 1, 1)
OUTLET, FULL = 2500, 19000
ALL_YEAR = list(range(1, 13))
TRIGGERS = [
    {"stage": "watch", "measure": "inflow_percentile", "below": 25, "months": ALL_YEAR},
    {"stage": "warning", "measure": "storage_percentile", "below": 20, "months": ALL_YEAR},
    {"stage": "severe", "measure": "fullness", "below": 45, "months": [3, 4, 5]},
    {"stage": "severe", "measure": "fullness", "below": 20, "months": ALL_YEAR},
    {"stage": "emergency", "measure": "fullness", "below": 12.5, "months": ALL_YEAR},
]
# These are low enough that a tie with a dry year would clear the percentiles.
LOWER_TRIGGERS = [{**trigger, "below": 5} for trigger in TRIGGERS[:2]]
POLICY = {
    "recovery_days": 10,
    "recovery_margin": 3,
    "min_years": 3,
    "ample_fullness": 35,  # The sample has low storage ranks on both sides of this.
    "triggers": TRIGGERS,
}

# A reservoir is known by its size. The newest has a short record. Only the remote one has
# estimates, and its gauge is often out for seven weeks. The shallow one runs dry, and goes unread
# for months.
LAKE, TARN, POND, NEWEST, REMOTE, SHALLOW = SIZES = 1_000_003, 70_001, 997, 500_009, 800_011, 30_011
NEWEST_READ = date(2020, 9, 1)

# Each zone's undated reservoirs, and its changes. Most of those fall in a drought or a recovery.
ZONES = {
    "unchanged": ((LAKE, TARN, POND), {}),
    "changed": (
        (TARN, POND),
        {
            date(2016, 11, 1): {"policy": {**POLICY, "recovery_days": 25, "min_years": 2}},
            date(2017, 8, 20): {"reservoirs": (LAKE, TARN)},
            date(2019, 12, 10): {"reservoirs": (LAKE, TARN)},
            date(2020, 10, 15): {"reservoirs": (LAKE, POND, NEWEST), "ranked": (LAKE, POND)},
            date(2021, 10, 1): {"policy": {**POLICY, "recovery_days": 4, "ample_fullness": 25}},
            date(2022, 6, 1): {"reservoirs": (TARN, NEWEST)},
            date(2023, 2, 1): {
                "reservoirs": (TARN, NEWEST),
                "ranked": (TARN,),
                "policy": {**POLICY, "recovery_margin": 6, "triggers": TRIGGERS[1:]},
            },
            date(2099, 1, 1): {"reservoirs": (POND,)},
        },
    ),
    "taken over": ((NEWEST,), {date(2021, 7, 1): {"reservoirs": (LAKE, NEWEST), "ranked": (LAKE,)}}),
    "estimated": (
        (TARN, REMOTE),
        {date(2023, 9, 1): {"reservoirs": (TARN, REMOTE), "ranked": (TARN,)}},
    ),
    "dry": ((SHALLOW,), {date(2020, 1, 1): {"policy": {**POLICY, "triggers": LOWER_TRIGGERS}}}),
}

Terms = namedtuple("Terms", "serving ranked policy changed_on")


@cache
def terms(zone, day):
    undated, changes = ZONES[zone]
    serving, ranked, policy, changed_on = undated, undated, POLICY, None
    for since, change in sorted(changes.items()):
        if since <= day:
            changed_on, policy = since, change.get("policy", policy)
            if "reservoirs" in change:
                serving = change["reservoirs"]
                ranked = change.get("ranked", serving)
    return Terms(serving, ranked, policy, changed_on)


def points(size, day):
    size = size * 9 // 10 if day >= RESURVEY else size
    return [(level, size * (level // 4000) ** 2) for level in range(0, 24001, 4000)]


def make_readings(size):
    """Each day's level, inflow and estimate."""
    rng = random.Random(size)
    readings = {}
    for n, day in enumerate(DAYS):
        wetness = math.cos((n + 90) / 365.25 * math.tau) + math.sin(n / 140)
        if size == NEWEST:
            wetness = 0.6 * wetness + 0.7 * math.sin(n / 50)
        level = round(11000 + 4500 * wetness + rng.uniform(-200, 200))
        inflow = round(size * (2.2 + wetness) * rng.random() / 20)
        if size == SHALLOW:
            level, inflow = level - 6000, inflow if wetness > 0 else 0
        readings[day] = [None if rng.random() < 0.01 else value for value in (level, inflow)]
        is_out = size == REMOTE and n % 170 >= 121
        has_estimate = size == REMOTE and rng.random() < (0.9 if is_out else 0.3)
        readings[day].append(level + rng.randint(-900, 900) if has_estimate else None)
        if is_out:
            readings[day][0] = None
        if size == SHALLOW and n % 500 >= 380:
            readings[day] = [None] * 3
    return {day: read for day, read in readings.items() if size != NEWEST or day >= NEWEST_READ}


READINGS = {size: make_readings(size) for size in SIZES}


def volume(table, level):
    for (low, less), (high, more) in zip(table, table[1:]):
        if low <= level <= high:
            return math.floor(less + (more - less) * Fraction(level - low, high - low))


def usable(size, day, level):
    table = points(size, day)
    return 0 if level < OUTLET else volume(table, min(level, FULL)) - volume(table, OUTLET)


def column(group, day, which):
    return [READINGS[size].get(day, [None] * 3)[which] for size in group]


def levels_used(group, day):
    pairs = zip(column(group, day, 0), column(group, day, 2))
    return [estimate if level is None else level for level, estimate in pairs]


def estimated(group, day):
    found = zip(group, column(group, day, 0), column(group, day, 2))
    return [size for size, level, estimate in found if level is None and estimate is not None]


@cache
def most_storage(group, day):
    levels = [FULL if level is None else level for level in levels_used(group, day)]
    return sum(usable(size, day, level) for size, level in zip(group, levels))


@cache
def most_fullness(group, day):
    return Fraction(100 * most_storage(group, day), sum(usable(s, day, FULL) for s in group))


@cache
def storage(group, day):
    return None if None in levels_used(group, day) else most_storage(group, day)


def inflow(group, day):
    return None if None in column(group, day, 1) else sum(column(group, day, 1))


def known(values):
    return [value for value in values if value is not None]


def days_up_to(day, count):
    return [day - timedelta(back) for back in range(count)]


@cache
def recent_inflow(group, day):
    read = known(inflow(group, each) for each in days_up_to(day, 30))
    return sum(read) // len(read) if len(read) >= 24 else None


def same_dates(day):
    for year in range(2015, day.year):
        is_missing = (day.month, day.day) == (2, 29) and year % 4
        yield date(year, 2, 28) if is_missing else day.replace(year=year)


@cache
def latest(measure, group, day):
    return next(iter(known(measure(group, each) for each in days_up_to(day, 91))), None)


def percentile(value, measure, group, day, min_years, fills_gaps=False):
    found = (latest(measure, group, d) if fills_gaps else measure(group, d) for d in same_dates(day))
    earlier = known(found)
    if value is None or len(earlier) < min_years:
        return None
    if measure is storage and value == 0:
        return 0
    halves = sum((other < value) + (other <= value) for other in earlier)
    return Fraction(50 * halves, len(earlier))


@cache
def values_on(zone, day):
    serving, ranked, policy, _ = terms(zone, day)
    stored, recent, years = most_storage(ranked, day), recent_inflow(ranked, day), policy["min_years"]
    return {
        "fullness": most_fullness(serving, day),
        "storage_percentile": percentile(stored, storage, ranked, day, years),
        "inflow_percentile": percentile(recent, recent_inflow, ranked, day, years),
    }


@cache
def waits_until(zone, measure):
    return next(day for day in DAYS if values_on(zone, day)[measure] is not None)


def second_look(measure, group, day):
    if measure == "storage_percentile":
        return percentile(storage(group, day), storage, group, day, 1, fills_gaps=True)
    least = sum(sum(known(column(group, each, 1))) for each in days_up_to(day, 30)) // 30
    return percentile(least, recent_inflow, group, day, 1, fills_gaps=True)


def status(zone, trigger, day):
    serving, ranked, policy, _ = terms(zone, day)
    measure, value = trigger["measure"], values_on(zone, day)[trigger["measure"]]
    if day < waits_until(zone, measure):
        return "waiting"
    ample = [g for g in (serving, ranked) if most_fullness(g, day) >= policy["ample_fullness"]]
    if measure == "storage_percentile" and ample:
        return "clear" if known(storage(group, day) for group in ample) else "unknown"
    if value is not None and value < trigger["below"]:
        return "crossed"
    gauged = {"fullness": serving, "storage_percentile": ranked, "inflow_percentile": ()}[measure]
    if value is None or None in levels_used(gauged, day):
        return "unknown"
    bar = trigger["below"] + policy["recovery_margin"]
    if value < bar:
        return "within_margin"
    if measure != "fullness" and second_look(measure, ranked, day) < bar:
        return "unknown"
    is_dry = measure == "inflow_percentile" and recent_inflow(ranked, day) == 0
    return "within_margin" if is_dry else "clear"


@cache
def triggers_on(zone, day):
    """The stage and the status of each trigger that's in force."""
    in_force = [t for t in terms(zone, day).policy["triggers"] if day.month in t["months"]]
    return [(STAGES.index(t["stage"]), status(zone, t, day)) for t in in_force]


def counts_toward(zone, stage, day, last):
    """Whether this day counts toward a recovery that ends on the day `last`."""
    serving = terms(zone, day).serving
    return (
        day >= (terms(zone, last).changed_on or day)
        and None not in column(serving, day, 0) + column(serving, day, 1)
        and any(found != "waiting" for _, found in triggers_on(zone, day))
        and all(found in ("clear", "waiting") for to, found in triggers_on(zone, day) if to > stage)
    )


def expected_stages(zone):
    stage = 0
    for day in DAYS:
        recovery = days_up_to(day, terms(zone, day).policy["recovery_days"])
        while stage > 0 and all(counts_toward(zone, stage - 1, each, day) for each in recovery):
            stage -= 1
        stage = max([stage] + [to for to, found in triggers_on(zone, day) if found == "crossed"])
        yield STAGES[stage]


def similar_years(group, day):
    found = []
    for other in same_dates(day):
        days = zip(days_up_to(day, 30), days_up_to(other, 30))
        pairs = [(storage(group, ours), storage(group, theirs)) for ours, theirs in days]
        gaps = [abs(a - b) for a, b in pairs if None not in (a, b)]
        ours, theirs = recent_inflow(group, day), recent_inflow(group, other)
        if len(gaps) >= 24 and None not in (ours, theirs):
            found.append((sum(gaps) // len(gaps) + 30 * abs(ours - theirs), -other.year))
    return [-year for _, year in sorted(found)[:3]]


def season_so_far(day):
    start = date(day.year - (day.month < 10), 10, 1)
    return days_up_to(day, (day - start).days + 1)


def season_mean(group, day):
    days = season_so_far(day)
    read = known(inflow(group, each) for each in days)
    return sum(read) // len(read) if Fraction(len(read), len(days)) >= Fraction(4, 5) else None


@cache
def first_on_record(zone):
    return next(day for day in DAYS if any(day in READINGS[s] for s in terms(zone, day).serving))


def check_recommendation(found, zone, day, stages_so_far):
    stage = stages_so_far[-1]
    is_judged = any(shown not in ("waiting", "unknown") for _, shown in triggers_on(zone, day))
    if stage == "normal" and (storage(terms(zone, day).serving, day) is None or not is_judged):
        assert found is None, (found, day)
        return
    unchanged = len(list(takewhile(lambda other: other == stage, reversed(stages_so_far))))
    milder, counted = STAGES.index(stage) - 1, 0
    while milder >= 0 and counts_toward(zone, milder, day - timedelta(counted), day):
        counted += 1
    assert found["stage"] == stage, (found, day, stage)
    assert found["since"] == str(max(day - timedelta(unchanged - 1), first_on_record(zone))), found
    assert found["recovery_days_counted"] == counted, (found, day, counted)
    assert found["recovery_days_needed"] == terms(zone, day).policy["recovery_days"], (found, day)
    shown = [(STAGES.index(each["stage"]), each["status"]) for each in found["triggers"]]
    assert shown == triggers_on(zone, day), (found, day)


def ids_of(group):
    return sorted(SIZES.index(size) + 1 for size in group)


def check(report, zone, day, stages_so_far):
    check_recommendation(report["recommendation"], zone, day, stages_so_far)
    serving, ranked, _, changed_on = terms(zone, day)
    assert report["changed_on"] == (changed_on and str(changed_on)), report
    assert [each["id"] for each in report["reservoirs"]] == ids_of(serving), report
    assert report["estimated_ids"] == ids_of(estimated(serving, day)), report
    assert report["ranked_ids"] == ids_of(ranked), report
    assert report["totals"]["usable_m3"] == storage(serving, day), report
    for rank, measure in [
        (report["storage_rank"], storage),
        (report["inflow_rank"], recent_inflow),
        (report["season"]["inflow_rank"], season_mean),
    ]:
        exact = percentile(measure(ranked, day), measure, ranked, day, 1)
        shown = rank and round(rank["percentile"] * 100)
        assert shown == (None if exact is None else math.floor(exact * 100)), (report, measure)
    season = known(inflow(terms(zone, each).serving, each) for each in season_so_far(day))
    assert report["season"]["inflow_m3"] == (sum(season) if season else None), report
    eve = min(season_so_far(day)) - timedelta(1)
    before, now = storage(serving, eve), storage(serving, day)
    is_known = None not in (before, now) and set(terms(zone, eve).serving) == set(serving)
    assert report["season"]["storage_change_m3"] == (now - before if is_known else None), report
    assert [each["year"] for each in report["similar_years"]] == similar_years(ranked, day), report


def add_zone(hydrologist, manager, zone):
    """Adds the zone and then its changes, none of which may alter the report for its eve."""
    undated, changes = ZONES[zone]
    new = {"name": zone, "reservoir_ids": ids_of(undated), "season_starts": [10]}
    path = f"/zones/{hydrologist('POST', '/zones', new)['id']}"
    hydrologist("PUT", f"{path}/policy", POLICY)
    for since, change in changes.items():
        body = {"policy": change.get("policy")}
        for field, key in ("reservoir_ids", "reservoirs"), ("ranked_ids", "ranked"):
            if key in change:
                body[field] = ids_of(change[key])
        eve = f"{path}/report?day={min(since - timedelta(1), DAYS[-1])}"
        before = manager("GET", eve)
        hydrologist("PUT", f"{path}/changes/{since}", body)
        assert {**manager("GET", eve), "days_old": 0} == {**before, "days_old": 0}, (zone, since)
    return path


with service.running() as (hydrologist, operator, manager):
    ids = [hydrologist("POST", "/reservoirs", {"name": str(size)})["id"] for size in SIZES]
    assert ids == ids_of(SIZES)
    for reservoir, size in zip(ids, SIZES):
        for since in DAYS[0], RESURVEY:
            rows = [{"level_mm": mm, "volume_m3": m3} for mm, m3 in points(size, since)]
            table = {"outlet_level_mm": OUTLET, "full_level_mm": FULL, "points": rows}
            hydrologist("PUT", f"/reservoirs/{reservoir}/tables/{since}", table)
        rows = [
            {"day": day, "level_mm": mm, "inflow_m3": m3, "estimated_level_mm": estimate}
            for day, (mm, m3, estimate) in READINGS[size].items()
        ]
        operator("PATCH", f"/reservoirs/{reservoir}/readings", {"readings": rows})

    for zone, (_, changes) in ZONES.items():
        path = add_zone(hydrologist, manager, zone)

        # Check both sides of every change of stage, the days around the zone's own changes, the
        # leap days, and a spread of others.
        stages = list(expected_stages(zone))
        assert set(stages) == set(STAGES), "the sample should reach every stage"
        for n, day in enumerate(DAYS):
            is_near_change = any(-1 <= (day - since).days <= 10 for since in changes)
            is_sampled = is_near_change or (day.month, day.day) == (2, 29) or n % 23 == 0
            if len(set(stages[n - 1 : n + 2])) > 1 or is_sampled:
                check(manager("GET", f"{path}/report?day={day}"), zone, day, stages[: n + 1])
        manager("POST", f"{path}/confirmations", {"day": DAYS[-1], "stage": stages[-1]})
