"""A plain replay that writes its rows as a ledger, and checks each command of $PROGRAM against it."""
import collections
import csv
import dataclasses
import fractions
import os
import subprocess
import time

HEADER = "date,event,id,from,to,kg,farmer,protein\n"


@dataclasses.dataclass
class Lot:
    kg: int = 0
    handled: int = 0
    protein: float = 0.0
    suspect_share: float = 0.0
    bits: int = 0  # a bit for each delivery that could be here, apart from those in `recent`
    recent: list = dataclasses.field(default_factory=list)

    def contacts(self):
        if self.recent:
            first = self.recent[0]
            self.bits |= sum(1 << (n - first) for n in self.recent) << first
            self.recent.clear()
        return self.bits

    def mix(self, kg, protein, suspect_share):
        total = self.kg + kg
        self.protein = (self.protein * self.kg + protein * kg) / total
        self.suspect_share = (self.suspect_share * self.kg + suspect_share * kg) / total
        self.kg = total
        self.handled += kg

    def draw(self, kg, target):
        self.kg -= kg
        target.mix(kg, self.protein, self.suspect_share)
        target.bits |= self.contacts()
        if target is self:
            self.handled -= kg


class Elevator:
    """Deliveries are numbered from 0, and the share of the one numbered `suspect` is followed."""

    def __init__(self, bin_count, suspect):
        self.bins, self.shipments = [Lot() for _ in range(bin_count)], collections.defaultdict(Lot)
        self.suspect, self.delivery_count = suspect, 0
        self.weighups = []
        self.rows = [HEADER]

    def deliver(self, date, to, kg, farmer, protein):
        n = self.delivery_count
        self.delivery_count += 1
        self.rows.append(f"{date},deliver,D{n},,B{to},{kg},F{farmer},{protein}\n")
        self.bins[to].mix(kg, protein, float(n == self.suspect))
        self.bins[to].recent.append(n)

    def move(self, date, source, to, kg):
        self.rows.append(f"{date},move,,B{source},B{to},{kg},,\n")
        self.bins[source].draw(kg, self.bins[to])

    def ship(self, date, name, source, kg):
        self.rows.append(f"{date},ship,{name},B{source},,{kg},,\n")
        self.bins[source].draw(kg, self.shipments[name])

    def clean_out(self, date, source):
        self.rows.append(f"{date},cleanout,,B{source},,{self.bins[source].kg},,\n")
        self.bins[source] = Lot()

    def weigh_up(self, date, source, kg):
        self.rows.append(f"{date},weighup,,B{source},,{kg},,\n")
        lot = self.bins[source]
        self.weighups.append((str(date), f"B{source}", lot.kg, kg, kg - lot.kg, lot.handled))
        lot.kg = lot.handled = kg

    def reached(self):
        return [name for name, lot in self.shipments.items() if lot.bits >> self.suspect & 1]

    def check_totals(self):
        """Saves the ledger in ledger.csv, and checks bins, shipments and reach."""
        with open("ledger.csv", "w") as file:
            file.writelines(self.rows)

        for name, kg in run("bins")[:-2]:
            assert int(kg) == self.bins[int(name[1:])].kg, name

        rows = run("shipments")
        assert [row[0] for row in rows] == list(self.shipments)
        for name, kg, protein, contacts in rows:
            lot = self.shipments[name]
            assert (int(kg), int(contacts)) == (lot.kg, lot.bits.bit_count()), name
            assert shows(protein, lot.protein, 2), name

        rows = [row for row in run_with_csv("reach", f"D{self.suspect}") if row[0] == "shipment"]
        assert [row[1] for row in rows] == self.reached()
        for _, name, _, share in rows:
            assert shows(share, 100 * self.shipments[name].suspect_share, 4), name

    def check_makeup(self, name):
        lot, rows = self.shipments[name], run_with_csv("makeup", name)
        assert sorted(int(row[0][1:]) for row in rows) == numbers_in(lot.bits)
        weights = [number(row[3]) for row in rows]
        assert weights == sorted(weights, reverse=True)
        assert abs(sum(weights) - lot.kg) <= 0.0005 * len(rows)

    def check_explain(self, names, at_least):
        counts = collections.Counter()
        for name in names:
            counts.update(numbers_in(self.shipments[name].bits))

        found, ranks = [], []
        for delivery, _, *cells in run_with_csv("explain", *names, "--at-least", str(at_least)):
            shares = [number(cell) for cell in cells if cell != "-"]
            found.append((int(delivery[1:]), len(shares)))
            ranks.append((len(shares), min(shares)))
        assert sorted(found) == sorted(item for item in counts.items() if item[1] >= at_least)
        assert ranks == sorted(ranks, reverse=True)

    def check_weighups(self, over):
        rows = run("weighups")
        assert [(*row[:2], *map(int, row[2:6])) for row in rows] == self.weighups
        far_off, limit = [], fractions.Fraction(over)
        for row, (*_, difference, handled) in zip(rows, self.weighups):
            assert shows(row[6], difference and 100 * difference / handled, 2), row
            if 100 * abs(difference) > limit * handled:
                far_off.append(row)
        assert far_off and run("weighups", "--over", over) == far_off


def lines_of(command, *names):
    """Prints the command's time, and returns the lines of its output."""
    start = time.monotonic()
    output = subprocess.check_output([os.environ["PROGRAM"], command, "ledger.csv", *names])
    print(f"{command}{' --csv' * ('--csv' in names)}: {time.monotonic() - start:.3f} s")
    return output.decode().splitlines()


def run(command, *names):
    """Returns the cells of each line after the heading."""
    return [line.split() for line in lines_of(command, *names)[1:]]


def run_with_csv(command, *names):
    """The same, and checks that Python's reader gets the whole table back from --csv."""
    table = [line.split() for line in lines_of(command, *names)]
    numbers = {"-": "0", "trace": "0.000000000001"}
    for words, row in zip(table, csv.reader(lines_of(command, *names, "--csv")), strict=True):
        figures = [numbers.get(word, word.rstrip("%")) for word in words[2 - len(row):]]
        assert row == [words[0], " ".join(words[1:2 - len(row)]), *figures], row
    return table[1:]


def number(cell):
    return 0.0 if cell == "trace" else float(cell.rstrip("%"))


def shows(cell, percent, places):
    """Whether the cell is the percentage, rounded."""
    return abs(number(cell) - percent) <= 0.5 * 10**-places + 1e-7


def numbers_in(bits):
    return [n for n, bit in enumerate(reversed(bin(bits))) if bit == "1"]
