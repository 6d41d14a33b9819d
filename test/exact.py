#!/usr/bin/env python3
"""Compares the scores and verdicts with exact fractions, at the edges of the numbers' range."""
import datetime
import math
import os
import random
import subprocess
from decimal import Decimal, getcontext
from fractions import Fraction

BEGAN = datetime.date(2019, 1, 1)
getcontext().prec = 80


def date(day):
    return BEGAN + datetime.timedelta(days=day)


class Book:
    """A ledger that's kept by the built program. Days are counted from BEGAN."""

    def __init__(self, name, start_day=0):
        self.name = name
        self.run(f"start --artefact A --unit kg --pilot PILOT --on {date(start_day)}")

    def run(self, command):
        words = [os.environ["PROGRAM"], self.name, *command.split()]
        return subprocess.run(words, check=True, capture_output=True, text=True).stdout

    def trip(self, lab, shipped, received):
        self.run(f"ship {lab} --on {date(shipped)}")
        self.run(f"receive {lab} --on {date(received)}")

    def result(self, lab, days, value, uncertainty):
        """Records a result, and returns its mean day and its value as fractions."""
        dates = " ".join(f"--on {date(day)}" for day in days)
        self.run(f"result {lab} {dates} --value {value} --uncertainty {uncertainty}")
        return mean(days), Fraction(value)

    def score_rows(self):
        table = self.run("scores").split("\n\n")[1]
        return [line.split() for line in table.splitlines()[1:]]


def mean(days):
    return Fraction(sum(days), len(days))


def exact_drift(repeats, day):
    """Returns the line's value on the day, and its variance."""

    def total(term):
        return sum(term(x, y) / variance for x, y, variance in repeats)

    s, sx, sy = total(lambda x, y: 1), total(lambda x, y: x), total(lambda x, y: y)
    sxx, sxy = total(lambda x, y: x * x), total(lambda x, y: x * y)
    determinant = s * sxx - sx * sx
    a, b = (sxx * sy - sx * sxy) / determinant, (s * sxy - sx * sy) / determinant
    scale = max(1, total(lambda x, y: (y - a - b * x) ** 2) / (len(repeats) - 2))
    return a + b * day, scale * (sxx - 2 * day * sx + day * day * s) / determinant


def exact_en(repeats, day, value, beside_fit):
    drift, variance = exact_drift(repeats, day)
    return float(value - drift) / (2 * math.sqrt(beside_fit + variance))


def value_with_en(en, repeats, day, beside_fit):
    def decimal(fraction):
        return Decimal(fraction.numerator) / fraction.denominator

    drift, variance = exact_drift(repeats, day)
    return decimal(drift) + Decimal(en) * 2 * decimal(beside_fit + variance).sqrt()


def check(name, nominal, least_uncertainty, decades, shared=None):
    rng, book = random.Random(name), Book(name)
    parts = {lab: Decimal(part) for lab, part in (shared or {}).items()}

    def declare(lab):
        if lab in parts:
            book.run(f"shared {lab} --uncertainty {parts[lab]}")

    def certify(lab, own):
        """Returns a whole uncertainty with about that own part, and its variance beside the fit's."""
        part, pilots = parts.get(lab, 0), parts.get("PILOT", 0)
        whole = (own**2 + part**2).sqrt() if part else own
        variance = Fraction(whole) ** 2 - Fraction(part) ** 2
        return whole, variance + (Fraction(pilots) - Fraction(part)) ** 2

    def measure(lab, arrived):
        days = [arrived + rng.randrange(1, 20) for _ in range(rng.randrange(1, 4))]
        uncertainty = Decimal(least_uncertainty) * 10 ** rng.randint(0, decades)
        value = Decimal(nominal) + Decimal(least_uncertainty) * arrived / 10
        value += uncertainty * rng.randint(-200, 200) / 100
        uncertainty, variance = certify(lab, uncertainty)
        return *book.result(lab, days, value, uncertainty), variance

    declare("PILOT")
    repeats, results = [measure("PILOT", 0)], []
    for trip in range(5):
        book.trip(f"LAB{trip}", 60 * trip + 25, 60 * trip + 30)
        results.append(measure(f"LAB{trip}", 60 * trip + 30))
        declare(f"LAB{trip}")
        book.trip("PILOT", 60 * trip + 55, 60 * trip + 60)
        repeats.append(measure("PILOT", 60 * trip + 60))

    rows = book.score_rows()
    assert len(rows) == len(results), rows
    for row, result in zip(rows, results):
        # En is printed to two places, and the rounding of floats may move it by 0.002.
        expected = exact_en(repeats, *result)
        assert abs(float(row[7]) - expected) <= 0.007, (name, row, expected)
        assert book.run(f"report {row[1]}").count(f"En         {row[7]}, ") == 1

    # However close a result is to the limit, its verdict says which side it's on.
    inside, outside = "0." + "9" * 20, "1." + "0" * 19 + "1"
    ens = [sign + en for en in ["0.8", "0.999", inside, outside, "1.001", "1.2"] for sign in "+-"]
    _, variance = exact_drift(repeats, 35)
    own = Decimal(f"{float(least_uncertainty) + math.sqrt(variance):.1e}")
    uncertainty, beside_fit = certify("LAB0", own)
    for en in ens:
        value = value_with_en(en, repeats, 35, beside_fit)
        book.result("LAB0", [35], value, uncertainty)

    verdicts = [row[8] for row in book.score_rows()[-len(ens) :]]
    assert verdicts == ["pass"] * 6 + ["FAIL"] * 6, (name, verdicts)


def check_steep(name, most_dates, has_early_repeat):
    """The drift passes through 0 among the results, and each uncertainty is near its limit."""
    rng, book = random.Random(name), Book(name, start_day=-700_000)

    def repeat(days, value, uncertainty):
        return *book.result("PILOT", days, value, uncertainty), Fraction(uncertainty) ** 2

    def on_the_drift(days):
        value = 3 * Decimal(sum(days)) / len(days) - 4
        uncertainty = abs(value) * Decimal("1.2e-13") + Decimal("1e-22")
        return days, f"{value:.40f}", f"{uncertainty:.1e}"

    def some_of(days):
        return [rng.choice(days) for _ in range(rng.randint(3, most_dates))]

    book.trip("LAB", 0, 0)
    book.trip("PILOT", 2, 2)
    repeats = [repeat([-700_000], "0", "1e9")] if has_early_repeat else []
    for days in [[0, 0, 4], some_of([0, 3]), some_of([3, 4]), [9]]:
        repeats.append(repeat(*on_the_drift(days)))

    ens = []
    for days in [[1, 1, 2], some_of([1, 1, 2]) + [1, 2, 2, 2], [2]]:
        _, _, uncertainty = on_the_drift(days)
        for en in ["0.8", "-0." + "9" * 12, "1." + "0" * 11 + "1", "-1.2"]:
            value = value_with_en(en, repeats, mean(days), Fraction(uncertainty) ** 2)
            book.result("LAB", days, value, uncertainty)
            ens.append(Fraction(en))

    for row, en in zip(book.score_rows(), ens, strict=True):
        assert abs(Fraction(row[7]) - en) <= 0.007, (name, row, en)
        assert row[8] == ("pass" if abs(en) <= 1 else "FAIL"), (name, row, en)


check("ordinary", "10000.012", "0.0004", decades=1)
check("finest", "1.000000123", "1.1e-13", decades=0)
check("smallest", "0", "1e-30", decades=1)
check("largest", "-9e29", "1e17", decades=1)
check("lopsided", "0", "1e-30", decades=50)

some = {"PILOT": "0.003", "LAB0": "0.001", "LAB1": "3e-3", "LAB3": "1e-30"}
check("traceable", "10000.012", "0.0004", decades=1, shared=some)

# No float can tell these shared parts from each other, or from the whole uncertainties.
close = {"PILOT": "1e20", "LAB0": "99999999999999999999.999", "LAB1": "1e20"}
check("cancelling", "10000.012", "0.0004", decades=1, shared=close)
check("finest-own", "1.000000123", "1.1e-13", decades=0, shared={"PILOT": "1", "LAB0": "1"})
check("smallest-own", "0", "1.1e-30", decades=1, shared={"PILOT": "2e-30", "LAB0": "1e-30"})

for most_dates in [3, 10, 300]:
    for has_early_repeat in [False, True]:
        check_steep(f"steep-{most_dates}-{has_early_repeat}", most_dates, has_early_repeat)
