#!/usr/bin/env python3
"""Runs each command of $PROGRAM on years of an elevator that moves grain after every other delivery.

usage: large.py [DELIVERIES BINS DAYS]. It leaves the ledger in ledger.csv, and prints the times.
"""
import datetime
import random
import sys

from elevator import Elevator

DELIVERIES, BINS, DAYS = map(int, sys.argv[1:]) if sys.argv[1:] else (200_000, 200, 1000)

rng = random.Random(1)
elevator = Elevator(BINS, suspect=DELIVERIES // 2)
for n in range(DELIVERIES):
    date = datetime.date(2024, 1, 1) + datetime.timedelta(n * DAYS // DELIVERIES)
    to, kg, protein = rng.randrange(BINS), rng.randint(5_000, 30_000), rng.randint(90, 160) / 10
    elevator.deliver(date, to, kg, n % 700, protein)

    source, roll = rng.randrange(BINS), rng.random()
    held = elevator.bins[source].kg
    if roll < 0.5 and held:
        elevator.move(date, source, rng.randrange(BINS), rng.randint(1, held))
    elif roll < 0.6 and held:
        elevator.ship(date, f"T{n // 40}", source, rng.randint(1, held))
    elif roll < 0.605:
        elevator.clean_out(date, source)

elevator.check_totals()
first, *_, last = elevator.reached()
elevator.check_makeup(last)
elevator.check_explain([first, last], at_least=2)
