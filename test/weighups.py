#!/usr/bin/env python3
"""Runs each command of $PROGRAM on years of an elevator that weighs a bin after every delivery.

usage: weighups.py [DELIVERIES BINS DAYS]. It leaves the ledger in ledger.csv, and prints the times.
"""
import datetime
import random
import sys

from elevator import Elevator, run

DELIVERIES, BINS, DAYS = map(int, sys.argv[1:]) if sys.argv[1:] else (200_000, 200, 1000)

rng = random.Random(2)
elevator = Elevator(BINS, suspect=DELIVERIES // 2)
for n in range(DELIVERIES):
    date = datetime.date(2024, 1, 1) + datetime.timedelta(n * DAYS // DELIVERIES)
    to, kg, protein = rng.randrange(BINS), rng.randint(5_000, 30_000), rng.randint(90, 160) / 10
    elevator.deliver(date, to, kg, n % 700, protein)

    source, roll = rng.randrange(BINS), rng.random()
    held = elevator.bins[source].kg
    if roll < 0.3 and held:
        elevator.move(date, source, rng.randrange(BINS), rng.randint(1, held))
    elif roll < 0.4 and held:
        elevator.ship(date, f"T{n // 40}", source, rng.randint(1, held))
    elif roll < 0.405:
        elevator.clean_out(date, source)

    # Now and then a bin is found empty, or with a thousand times its book weight.
    weighed = rng.randrange(BINS)
    (per_mille,) = rng.choices([rng.randint(995, 1005), 0, 1_000_000], [10_000, 100, 1])
    elevator.weigh_up(date, weighed, elevator.bins[weighed].kg * per_mille // 1000)

elevator.check_totals()
elevator.check_weighups(over="0.45")
first, *_, last = elevator.reached()
elevator.check_makeup(last)
elevator.check_explain([first, last], at_least=2)

differences = [weighup[4] for weighup in elevator.weighups]
delivered, overage, shipped, swept, shrink, in_bins = map(int, filter(str.isdigit, run("bins")[-1]))
assert (overage, shrink) == (sum(d for d in differences if d > 0), -sum(d for d in differences if d < 0))
assert delivered + overage == shipped + swept + shrink + in_bins
