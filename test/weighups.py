#!/usr/bin/env python3
"""Runs each command of $PROGRAM on years of an elevator that weighs a bin after every delivery.

usage: weighups.py [DELIVERIES BINS DAYS]. It leaves the ledger in ledger.csv, and prints the times.
"""
import busy_years
from elevator import run

elevator = busy_years.simulate(seed=2, move_chance=0.3, has_weighups=True)
elevator.check_totals()
elevator.check_weighups(over="0.45")
first, *_, last = elevator.reached()
elevator.check_makeup(last)
elevator.check_explain([first, last], at_least=2)

differences = [weighup[4] for weighup in elevator.weighups]
delivered, overage, shipped, swept, shrink, in_bins = map(int, filter(str.isdigit, run("bins")[-1]))
assert (overage, shrink) == (sum(d for d in differences if d > 0), -sum(d for d in differences if d < 0))
assert delivered + overage == shipped + swept + shrink + in_bins
