#!/usr/bin/env python3
"""Compares the scores and verdicts with exact fractions, at the edges of the numbers' range."""
import datetime
import math
import os
import random
import subprocess
from decimal import Decimal, getcontext
from fractions import Fraction

BEGAN = datetime.date(2019, 1, 1)
getcontext().prec = 80


def run(book, command):
    words = [os.environ["PROGRAM"], book, *command.split()]
    return subprocess.run(words, check=True, capture_output=True, text=True).stdout


def score_rows(book):
    table = run(book, "scores").split("\n\n")[1]
    return [line.split() for line in table.splitlines()[1:]]


def date(day):
    return BEGAN + datetime.timedelta(days=day)


def exact_drift(repeats, day):
    """Returns the line's value on the day, and its variance."""

    def total(term):
        return sum(term(x, y) / variance for x, y, variance in repeats)

    s, sx, sy = total(lambda x, y: 1), total(lambda x, y: x), total(lambda x, y: y)
    sxx, sxy = total(lambda x, y: x * x), total(lambda x, y: x * y)
    determinant = s * sxx - sx * sx
    a, b = (sxx * sy - sx * sxy) / determinant, (s * sxy - sx * sy) / determinant
    scale = max(1, total(lambda x, y: (y - a - b * x) ** 2) / (len(repeats) - 2))
    return a + b * day, scale * (sxx - 2 * day * sx + day * day * s) / determinant


def exact_en(repeats, day, value, beside_fit):
    drift, variance = exact_drift(repeats, day)
    return float(value - drift) / (2 * math.sqrt(beside_fit + variance))


def value_with_en(en, repeats, day, beside_fit):
    def decimal(fraction):
        return Decimal(fraction.numerator) / fraction.denominator

    drift, variance = exact_drift(repeats, day)
    return decimal(drift) + Decimal(en) * 2 * decimal(beside_fit + variance).sqrt()


def check(book, nominal, least_uncertainty, decades, shared=None):
    rng = random.Random(book)
    parts = {lab: Decimal(part) for lab, part in (shared or {}).items()}

    def declare(lab):
        if lab in parts:
            run(book, f"shared {lab} --uncertainty {parts[lab]}")

    def certify(lab, own):
        """Returns a whole uncertainty with about that own part, and its variance beside the fit's."""
        part, pilots = parts.get(lab, 0), parts.get("PILOT", 0)
        whole = (own**2 + part**2).sqrt() if part else own
        variance = Fraction(whole) ** 2 - Fraction(part) ** 2
        return whole, variance + (Fraction(pilots) - Fraction(part)) ** 2

    def measure(lab, arrived):
        days = [arrived + rng.randrange(1, 20) for _ in range(rng.randrange(1, 4))]
        uncertainty = Decimal(least_uncertainty) * 10 ** rng.randint(0, decades)
        value = Decimal(nominal) + Decimal(least_uncertainty) * arrived / 10
        value += uncertainty * rng.randint(-200, 200) / 100
        uncertainty, variance = certify(lab, uncertainty)
        dates = " ".join(f"--on {date(day)}" for day in days)
        run(book, f"result {lab} {dates} --value {value} --uncertainty {uncertainty}")
        return Fraction(sum(days), len(days)), Fraction(value), variance

    def move(lab, day):
        run(book, f"ship {lab} --on {date(day - 5)}")
        run(book, f"receive {lab} --on {date(day)}")

    run(book, f"start --artefact A --unit kg --pilot PILOT --on {BEGAN}")
    declare("PILOT")
    repeats, results = [measure("PILOT", 0)], []
    for trip in range(5):
        move(f"LAB{trip}", 60 * trip + 30)
        results.append(measure(f"LAB{trip}", 60 * trip + 30))
        declare(f"LAB{trip}")
        move("PILOT", 60 * trip + 60)
        repeats.append(measure("PILOT", 60 * trip + 60))

    rows = score_rows(book)
    assert len(rows) == len(results), rows
    for row, result in zip(rows, results):
        # En is printed to two places, and the rounding of floats may move it by 0.002.
        expected = exact_en(repeats, *result)
        assert abs(float(row[7]) - expected) <= 0.007, (book, row, expected)
        assert run(book, f"report {row[1]}").count(f"En         {row[7]}, ") == 1

    # However close a result is to the limit, its verdict says which side it's on.
    inside, outside = "0." + "9" * 20, "1." + "0" * 19 + "1"
    ens = [sign + en for en in ["0.8", "0.999", inside, outside, "1.001", "1.2"] for sign in "+-"]
    _, variance = exact_drift(repeats, 35)
    own = Decimal(f"{float(least_uncertainty) + math.sqrt(variance):.1e}")
    uncertainty, beside_fit = certify("LAB0", own)
    for en in ens:
        value = value_with_en(en, repeats, 35, beside_fit)
        run(book, f"result LAB0 --on {date(35)} --value {value} --uncertainty {uncertainty}")

    verdicts = [row[8] for row in score_rows(book)[-len(ens) :]]
    assert verdicts == ["pass"] * 6 + ["FAIL"] * 6, (book, verdicts)


def check_steep(book, most_dates, has_early_repeat):
    """The drift passes through 0 among the results, and each uncertainty is near its limit."""
    rng = random.Random(book)

    def record(lab, days, value, uncertainty):
        dates = " ".join(f"--on {date(day)}" for day in days)
        run(book, f"result {lab} {dates} --value {value} --uncertainty {uncertainty}")
        return Fraction(sum(days), len(days)), Fraction(value), Fraction(uncertainty) ** 2

    def on_the_drift(days):
        value = 3 * Decimal(sum(days)) / len(days) - 4
        uncertainty = abs(value) * Decimal("1.2e-13") + Decimal("1e-22")
        return days, f"{value:.40f}", f"{uncertainty:.1e}"

    def some_of(days):
        return [rng.choice(days) for _ in range(rng.randint(3, most_dates))]

    run(book, f"start --artefact A --unit kg --pilot PILOT --on {date(-700_000)}")
    for lab, day in [("LAB", 0), ("PILOT", 2)]:
        run(book, f"ship {lab} --on {date(day)}")
        run(book, f"receive {lab} --on {date(day)}")

    repeats = [record("PILOT", [-700_000], "0", "1e9")] if has_early_repeat else []
    for days in [[0, 0, 4], some_of([0, 3]), some_of([3, 4]), [9]]:
        repeats.append(record("PILOT", *on_the_drift(days)))

    ens = []
    for days in [[1, 1, 2], some_of([1, 1, 2]) + [1, 2, 2, 2], [2]]:
        _, _, uncertainty = on_the_drift(days)
        for en in ["0.8", "-0." + "9" * 12, "1." + "0" * 11 + "1", "-1.2"]:
            day = Fraction(sum(days), len(days))
            record("LAB", days, value_with_en(en, repeats, day, Fraction(uncertainty) ** 2), uncertainty)
            ens.append(Fraction(en))

    for row, en in zip(score_rows(book), ens, strict=True):
        assert abs(Fraction(row[7]) - en) <= 0.007, (book, row, en)
        assert row[8] == ("pass" if abs(en) <= 1 else "FAIL"), (book, row, en)


check("ordinary", "10000.012", "0.0004", decades=1)
check("finest", "1.000000123", "1.1e-13", decades=0)
check("smallest", "0", "1e-30", decades=1)
check("largest", "-9e29", "1e17", decades=1)
check("lopsided", "0", "1e-30", decades=50)

some = {"PILOT": "0.003", "LAB0": "0.001", "LAB1": "3e-3", "LAB3": "1e-30"}
check("traceable", "10000.012", "0.0004", decades=1, shared=some)

# No float can tell these shared parts from each other, or from the whole uncertainties.
close = {"PILOT": "1e20", "LAB0": "99999999999999999999.999", "LAB1": "1e20"}
check("cancelling", "10000.012", "0.0004", decades=1, shared=close)
check("finest-own", "1.000000123", "1.1e-13", decades=0, shared={"PILOT": "1", "LAB0": "1"})
check("smallest-own", "0", "1.1e-30", decades=1, shared={"PILOT": "2e-30", "LAB0": "1e-30"})

for most_dates in [3, 10, 300]:
    for has_early_repeat in [False, True]:
        check_steep(f"steep-{most_dates}-{has_early_repeat}", most_dates, has_early_repeat)
