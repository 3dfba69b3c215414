#!/usr/bin/env python3
"""Runs each command of $PROGRAM on years of an elevator that moves grain after every other delivery.

usage: large.py [DELIVERIES BINS DAYS]. It leaves the ledger in ledger.csv, and prints the times.
"""
import busy_years

elevator = busy_years.simulate(seed=1, move_chance=0.5)
elevator.check_totals()
first, *_, last = elevator.reached()
elevator.check_makeup(last)
elevator.check_explain([first, last], at_least=2)
