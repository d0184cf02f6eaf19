#!/usr/bin/env python3
"""Plans large villages with the built program, and replays the printed allowances against the
forecast in exact fractions, so that nothing here shares the planner's rounding."""
import csv
import io
import json
import os
import random
import subprocess
import time
from fractions import Fraction


def village(meter_count, hours, scale):
    rng = random.Random(1)

    def use(most):
        start = rng.randrange(24)
        end = (start + rng.randint(1, 12)) % 24
        return {"watts": rng.randint(1, most) * scale, "from": start, "to": end}

    meters = [{"name": "clinic", "kind": "clinic", "essential": [{"watts": 400 * scale}]}]
    for number in range(1, meter_count):
        meter = {"name": f"meter {number}", "kind": "home", "days_cut": rng.randrange(8)}
        meter["extra"] = [use(300), use(100)]
        if number % 10 == 0:
            job = {"name": "mill", "watts": 2000 * scale, "hours": rng.randint(1, 4)}
            meter.update(kind="shop", essential=[{"watts": 60 * scale}], jobs=[job])
        meters.append(meter)

    unit = meter_count * scale
    sun = [max(0, 6 - abs((16 + hour) % 24 - 12)) * rng.randint(10, 50) for hour in range(hours)]
    return {
        "start_hour": 16,
        "battery": {
            "capacity_wh": 1000 * unit, "charge_wh": 600 * unit, "reserve_wh": 200 * unit,
            "charge_loss_percent": 5, "discharge_loss_percent": 8, "standing_loss_w": unit,
        },
        "inverter_w": 70 * unit,
        "solar_wh": [wh * unit for wh in sun],
        "basic": [{"watts": 20 * scale, "from": 18, "to": 23}],
        "meters": meters,
    }


def check(given):
    began = time.monotonic()
    printed = subprocess.run(
        [os.environ["PROGRAM"], "--csv"],
        input=json.dumps(given), stdout=subprocess.PIPE, text=True, check=True,
    ).stdout
    hours = len(given["solar_wh"])
    print(f"{len(given['meters'])} meters for {hours} hours: {time.monotonic() - began:.1f} s")

    rows = list(csv.DictReader(io.StringIO(printed)))
    assert len(rows) == len(given["meters"]) * hours
    essentials = {m["name"]: sum(u["watts"] for u in m.get("essential", [])) for m in given["meters"]}
    load = [0] * hours
    for row in rows:
        hour = (int(row["day"]) - 1) * 24 + int(row["hour"]) - given["start_hour"]
        load[hour] += int(row["allowance_wh"])
        assert int(row["allowance_wh"]) >= int(row["essential_wh"]) == essentials[row["meter"]], row

    battery = given["battery"]
    charge = lowest = battery["charge_wh"]
    for solar, used in zip(given["solar_wh"], load):
        assert used <= given["inverter_w"]
        if solar >= used:
            change = (solar - used) * Fraction(100 - battery["charge_loss_percent"], 100)
        else:
            change = (solar - used) / Fraction(100 - battery["discharge_loss_percent"], 100)
        charge = min(charge - battery["standing_loss_w"] + change, battery["capacity_wh"])
        lowest = min(lowest, charge)

    # These villages ask for too much, so only rounding is left above the reserve.
    assert 0 <= lowest - battery["reserve_wh"] <= hours + 2, float(lowest)


check(village(5000, 24, scale=1))
check(village(500, 7 * 24, scale=1))
check(village(100, 24, scale=10_000))  # The battery has the largest capacity allowed.
