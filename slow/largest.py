#!/usr/bin/env python3
"""Sends each route the largest input that the limits allow, and prints how long the reports take.

It takes a minute or two. After a build, run it on an empty database:

    PORT=8099 PROGRAM=tmp/main DATA=$(mktemp -d) kit/bin/with-database slow/largest.py
"""
import sys
import time
from concurrent.futures import ThreadPoolExecutor
from datetime import date, timedelta
from pathlib import Path

sys.path.insert(0, str(Path(__file__).resolve().parent.parent / "test"))
from support import service

RESERVOIRS, TABLES, POINTS, BATCH, TRIGGERS, CHANGES = 50, 50, 2000, 4000, 200, 20
LOWEST, HIGHEST, MOST = -1_000_000, 9_000_000, 500_000_000_000
DAYS = [str(date(1900, 1, 1) + timedelta(n)) for n in range(45_656)]  # to the end of 2024
NEXT = "2025-01-01"


def timed(call, *request):
    began = time.monotonic()
    reply = call(*request)
    print(f"{request[0]} {request[1]}: {time.monotonic() - began:.1f} s", flush=True)
    return reply


with service.running() as (hydrologist, operator, manager):
    points = [
        {
            "level_mm": LOWEST + (HIGHEST - LOWEST) * n // (POINTS - 1),
            "volume_m3": MOST * n // (POINTS - 1),
        }
        for n in range(POINTS)
    ]
    table = {"outlet_level_mm": LOWEST, "full_level_mm": HIGHEST, "points": points}
    readings = [{"day": day, "level_mm": HIGHEST, "inflow_m3": MOST} for day in DAYS]

    def add_reservoir(n):
        reservoir = hydrologist("POST", "/reservoirs", {"name": f"{n:0100}"})["id"]
        for year in range(1900, 1900 + TABLES):
            hydrologist("PUT", f"/reservoirs/{reservoir}/tables/{year}-01-01", table)
        for at in range(0, len(DAYS), BATCH):
            batch = {"readings": readings[at : at + BATCH]}
            operator("PATCH", f"/reservoirs/{reservoir}/readings", batch)
        return reservoir

    with ThreadPoolExecutor(3) as pool:
        ids = list(pool.map(add_reservoir, range(RESERVOIRS)))
    hydrologist("POST", "/zones", {"name": "All", "reservoir_ids": ids, "season_starts": [1]})
    measures = ["storage_percentile", "inflow_percentile"] * (TRIGGERS // 2)
    triggers = [{"stage": "severe", "measure": measure, "below": 10} for measure in measures]
    policy = {"recovery_days": 366, "triggers": triggers}
    hydrologist("PUT", "/zones/1/policy", policy)

    assert len(timed(manager, "GET", "/reservoirs/1/tables")["items"]) == TABLES
    assert len(timed(manager, "GET", "/reservoirs/1/readings")["items"]) == 1000
    assert len(timed(manager, "GET", "/zones/1/season")["days"]) == 366
    timed(manager, "POST", "/zones/1/confirmations", {"day": DAYS[-1], "stage": "normal"})
    report = timed(manager, "GET", "/zones/1/report")
    assert report["totals"]["usable_m3"] == RESERVOIRS * MOST
    assert report["season"]["inflow_m3"] == 366 * RESERVOIRS * MOST
    assert report["storage_rank"]["years_equal"] == 124

    # The whole control room asks at once.
    with ThreadPoolExecutor(8) as pool:
        for other in pool.map(lambda _: timed(manager, "GET", "/zones/1/report"), range(8)):
            assert other["totals"] == report["totals"]

    # No two lists of reservoirs are the same, so each has to be added up over all the years.
    for n in range(CHANGES):
        serving = ids[:n] + ids[n + 1 :]
        change = {"reservoir_ids": serving, "ranked_ids": serving[:-1], "policy": policy}
        hydrologist("PUT", f"/zones/1/changes/{1905 + 6 * n}-01-01", change)

    assert len(timed(manager, "GET", "/zones/1/changes")["items"]) == CHANGES
    timed(hydrologist, "PUT", "/zones/1", {"name": "All", "reservoir_ids": ids, "season_starts": [1]})
    assert len(timed(manager, "GET", "/zones/1/season")["days"]) == 366
    next_day = {"readings": [{**readings[0], "day": NEXT}]}
    operator("PATCH", f"/reservoirs/{ids[0]}/readings", next_day)
    assert timed(manager, "GET", "/zones/1/report")["recommendation"] is None
    for reservoir in ids[1:]:
        operator("PATCH", f"/reservoirs/{reservoir}/readings", next_day)
    timed(manager, "POST", "/zones/1/confirmations", {"day": NEXT, "stage": "normal"})
    last = f"/zones/1/report?day={DAYS[-1]}"
    report = timed(manager, "GET", last)
    assert report["totals"]["usable_m3"] == (RESERVOIRS - 1) * MOST
    assert report["storage_rank"]["value_m3"] == (RESERVOIRS - 2) * MOST
    assert report["storage_rank"]["years_equal"] == 124
    with ThreadPoolExecutor(8) as pool:
        for other in pool.map(lambda _: timed(manager, "GET", last), range(8)):
            assert other["totals"] == report["totals"]

    # Every level gives way to an estimate of the same height.
    def estimate(reservoir):
        entries = [{"day": day, "level_mm": None, "estimated_level_mm": HIGHEST} for day in DAYS]
        for at in range(0, len(DAYS), BATCH):
            batch = {"readings": entries[at : at + BATCH]}
            operator("PATCH", f"/reservoirs/{reservoir}/readings", batch)

    with ThreadPoolExecutor(3) as pool:
        list(pool.map(estimate, ids))
    estimated = timed(manager, "GET", last)
    assert estimated["estimated_ids"] == sorted(serving)
    for field in "totals", "storage_rank", "season", "similar_years":
        assert estimated[field] == report[field], field
    timed(hydrologist, "DELETE", "/zones/1/changes/1905-01-01")
