#!/usr/bin/env python3
"""Runs each command of $PROGRAM on ten years of a large terminal, with a million deliveries.

It leaves the ledger in ledger.csv, and prints the times.
"""
import datetime
import random

from elevator import Elevator

DAYS, BINS, FARMERS, TRAINS, CLEANOUTS = 3650, 300, 900, 2500, 2000

rng = random.Random(7)
elevator = Elevator(BINS, suspect=1000)


def emptiest_first():
    return sorted(range(BINS), key=lambda n: elevator.bins[n].kg)


def move(date):
    source, to = rng.sample(range(BINS), 2)
    if kg := min(elevator.bins[source].kg, rng.randint(20_000, 400_000)):
        elevator.move(date, source, to, kg)


def load_train(date):
    name, sources = f"T{len(elevator.shipments)}", rng.sample(emptiest_first()[-60:], 6)
    for _ in range(110):
        if stocked := [n for n in sources if elevator.bins[n].kg]:
            source = stocked[0] if rng.random() < 0.7 else rng.choice(stocked)
            kg = min(elevator.bins[source].kg, rng.randint(95_000, 105_000))
            elevator.ship(date, name, source, kg)


cleanouts = 0
for day in range(DAYS):
    date = datetime.date(2017, 1, 1) + datetime.timedelta(day)
    is_harvest = 200 <= day % 365 < 260
    jobs = ["deliver"] * (1000 if is_harvest else 131) + ["move"] * 12
    jobs += ["train"] * ((day + 1) * TRAINS // DAYS - day * TRAINS // DAYS)
    rng.shuffle(jobs)
    open_bins = rng.sample(emptiest_first()[:75], 25)
    for job in jobs:
        if job == "deliver":
            kg, protein = rng.randint(14_000, 30_000), rng.randint(90, 160) / 10
            elevator.deliver(date, rng.choice(open_bins), kg, rng.randrange(FARMERS), protein)
        elif job == "move":
            move(date)
        else:
            load_train(date)

    for n, lot in enumerate(elevator.bins):
        if lot.kg == 0 and lot.bits and cleanouts < (day + 1) * CLEANOUTS // DAYS:
            elevator.clean_out(date, n)
            cleanouts += 1

elevator.check_totals()
elevator.check_makeup("T2450")
elevator.check_explain(["T2400", "T2420", "T2440", "T2460", "T2480"], at_least=3)
