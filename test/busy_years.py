"""Makes up years of a busy elevator, for large.py and weighups.py.

Those scripts may be given DELIVERIES BINS DAYS on the command line.
"""
import datetime
import random
import sys

from elevator import Elevator

DELIVERIES, BINS, DAYS = map(int, sys.argv[1:]) if sys.argv[1:] else (200_000, 200, 1000)
LOAD_CHANCE, CLEANOUT_CHANCE = 0.1, 0.005


def simulate(seed, move_chance, has_weighups=False):
    """Each delivery may be followed by a move, a load or a cleanout, and then by a weigh-up."""
    rng = random.Random(seed)
    elevator = Elevator(BINS, suspect=DELIVERIES // 2)
    for n in range(DELIVERIES):
        date = datetime.date(2024, 1, 1) + datetime.timedelta(n * DAYS // DELIVERIES)
        to, kg, protein = rng.randrange(BINS), rng.randint(5_000, 30_000), rng.randint(90, 160) / 10
        elevator.deliver(date, to, kg, n % 700, protein)

        source, roll = rng.randrange(BINS), rng.random()
        held = elevator.bins[source].kg
        if roll < move_chance and held:
            elevator.move(date, source, rng.randrange(BINS), rng.randint(1, held))
        elif roll < move_chance + LOAD_CHANCE and held:
            elevator.ship(date, f"T{n // 40}", source, rng.randint(1, held))
        elif roll < move_chance + LOAD_CHANCE + CLEANOUT_CHANCE:
            elevator.clean_out(date, source)

        if has_weighups:
            # Now and then a bin is found empty, or with a thousand times its book weight.
            weighed = rng.randrange(BINS)
            (per_mille,) = rng.choices([rng.randint(995, 1005), 0, 1_000_000], [10_000, 100, 1])
            elevator.weigh_up(date, weighed, elevator.bins[weighed].kg * per_mille // 1000)
    return elevator
