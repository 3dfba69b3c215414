#!/usr/bin/env python3
"""Runs each command of $PROGRAM on years of a large elevator, and checks it against a plain replay.

usage: large.py [DELIVERIES BINS DAYS]. It leaves the ledger in large.csv, and prints the times.
"""
import collections
import dataclasses
import datetime
import os
import random
import subprocess
import sys
import time

DELIVERIES, BINS, DAYS = map(int, sys.argv[1:]) if sys.argv[1:] else (200_000, 200, 1000)
SUSPECT = DELIVERIES // 2


@dataclasses.dataclass
class Lot:
    kg: int = 0
    protein: float = 0.0
    suspect_share: float = 0.0
    contacts: int = 0  # a bit for each delivery

    def add(self, kg, source):
        total = self.kg + kg
        self.protein = (self.protein * self.kg + source.protein * kg) / total
        self.suspect_share = (self.suspect_share * self.kg + source.suspect_share * kg) / total
        self.contacts |= source.contacts
        self.kg = total

    def draw(self, kg, target):
        self.kg -= kg
        target.add(kg, self)


def write_ledger(out):
    """Writes random rows, replaying each one, and returns the final bins and shipments."""
    rng = random.Random(1)
    bins, shipments = [Lot() for _ in range(BINS)], collections.defaultdict(Lot)
    print("date,event,id,from,to,kg,farmer,protein", file=out)
    for n in range(DELIVERIES):
        date = datetime.date(2024, 1, 1) + datetime.timedelta(n * DAYS // DELIVERIES)
        to, kg, protein = rng.randrange(BINS), rng.randint(5_000, 30_000), rng.randint(90, 160) / 10
        print(f"{date},deliver,D{n},,B{to},{kg},F{n % 700},{protein}", file=out)
        bins[to].add(kg, Lot(kg, protein, float(n == SUSPECT), 1 << n))

        source, roll = rng.randrange(BINS), rng.random()
        held = bins[source].kg
        if roll < 0.5 and held:
            to, kg = rng.randrange(BINS), rng.randint(1, held)
            print(f"{date},move,,B{source},B{to},{kg},,", file=out)
            bins[source].draw(kg, bins[to])
        elif roll < 0.6 and held:
            name, kg = f"T{n // 40}", rng.randint(1, held)
            print(f"{date},ship,{name},B{source},,{kg},,", file=out)
            bins[source].draw(kg, shipments[name])
        elif roll < 0.605:
            print(f"{date},cleanout,,B{source},,{held},,", file=out)
            bins[source] = Lot()
    return bins, shipments


def run(command, *names):
    """Returns the cells of each line after the heading."""
    start = time.monotonic()
    output = subprocess.check_output([os.environ["PROGRAM"], command, "large.csv", *names], text=True)
    print(f"{command}: {time.monotonic() - start:.2f} s")
    return [line.split() for line in output.splitlines()[1:]]


def shows(cell, percent, places):
    """Whether the cell is the percentage, rounded."""
    shown = 0.0 if cell == "trace" else float(cell.rstrip("%"))
    return abs(shown - percent) <= 0.5 * 10**-places + 1e-7


def names_of(contacts):
    return sorted(f"D{n}" for n, bit in enumerate(reversed(bin(contacts))) if bit == "1")


with open("large.csv", "w") as file:
    bins, shipments = write_ledger(file)

for name, kg in run("bins")[:-2]:
    assert int(kg) == bins[int(name[1:])].kg, name

rows = run("shipments")
assert [row[0] for row in rows] == list(shipments)
for name, kg, protein, contacts in rows:
    lot = shipments[name]
    assert (int(kg), int(contacts)) == (lot.kg, lot.contacts.bit_count()), name
    assert shows(protein, lot.protein, 2), name

reached = {name: lot for name, lot in shipments.items() if lot.contacts >> SUSPECT & 1}
rows = [row for row in run("reach", f"D{SUSPECT}") if row[0] == "shipment"]
assert [row[1] for row in rows] == list(reached)
for _, name, _, share in rows:
    assert shows(share, 100 * reached[name].suspect_share, 4), name

first, *_, last = reached
assert sorted(row[0] for row in run("makeup", last)) == names_of(reached[last].contacts)
in_both = names_of(reached[first].contacts & reached[last].contacts)
assert sorted(row[0] for row in run("explain", first, last)) == in_both
