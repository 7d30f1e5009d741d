#!/usr/bin/env python3
"""Sends each route the longest body that README.md allows, indented as a person might keep it."""
from datetime import date, timedelta

from support import service

NAME = "\N{DROPLET}" * 98
MONTHS = list(range(1, 13))
LOWEST, MOST = -1_000_000, 500_000_000_000

with service.running() as (hydrologist, operator, _):
    ids = [hydrologist("POST", "/reservoirs", {"name": f"{NAME}{n:02}"})["id"] for n in range(50)]
    zone = {"name": f"{NAME}00", "reservoir_ids": ids, "season_starts": MONTHS}
    hydrologist("POST", "/zones", zone, indent=4)
    hydrologist("PUT", "/zones/1", zone, indent=4)

    points = [{"level_mm": LOWEST + n, "volume_m3": MOST - 2000 + n} for n in range(2000)]
    table = {"outlet_level_mm": LOWEST, "full_level_mm": LOWEST + 1999, "points": points}
    hydrologist("PUT", "/reservoirs/1/tables/1900-01-01", table, indent=4)

    days = [date(1900, 1, 1) + timedelta(n) for n in range(4000)]
    values = {"level_mm": LOWEST, "estimated_level_mm": LOWEST, "inflow_m3": MOST}
    readings = [{"day": day, **values} for day in days]
    operator("PATCH", "/reservoirs/1/readings", {"readings": readings}, indent=4)

    trigger = {"stage": "emergency", "measure": "storage_percentile", "below": 10.25}
    policy = {"recovery_days": 366, "triggers": [{**trigger, "months": MONTHS}] * 200}
    hydrologist("PUT", "/zones/1/policy", policy, indent=4)

    change = {"reservoir_ids": ids, "ranked_ids": ids, "policy": policy}
    for year in range(1900, 1920):
        hydrologist("PUT", f"/zones/1/changes/{year}-01-01", change, indent=4)
    assert len(operator("GET", "/zones/1/changes")["items"]) == 20
