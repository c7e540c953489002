#!/usr/bin/env python3
"""Plants slips in a long table, and compares the built program's queries with a plain model's.

It reads suggestions back from the printed report, with --decimals and without. It runs in an empty
folder. An argument sets the number of records.
"""
import functools
import itertools
import os
import random
import re
import subprocess
import sys
from fractions import Fraction

DEGREE = 360_000  # Hundredths of a second, which hold every coordinate below exactly.
BOXES = [
    ("Madagascar", "-25.7", "-11.9", "43.2", "50.5"),
    ("Kenya", "-4.7", "5.1", "33.9", "41.9"),
    ("Mauritius", "-20.55", "-19.95", "57.3", "57.8"),
    ("Fiji", "-21", "-12.4", "176.8", "-178"),
    ("Ecuador", "-5", "1.5", "-81.1", "-75.2"),
    ("Ecuador", "-1.5", "1.7", "-92", "-89.2"),
    ("Gulf of Guinea", "-2", "6", "-2", "9"),
    ("Aldabra", "-9.4975", "-9.3625", "46.1925", "46.5275"),
]
SUGGESTION = re.compile(r"^(  Should it be|  Or) (\S+[NS]), (\S+[EW]) ", re.MULTILINE)
REGIONS = {}
for name, *edges in BOXES:
    REGIONS.setdefault(name, []).append([int(Fraction(edge) * DEGREE) for edge in edges])


def is_inside(region, latitude, longitude):
    return any(
        south <= latitude <= north and (longitude - west) % (360 * DEGREE) <= (east - west) % (360 * DEGREE)
        for south, north, west, east in REGIONS[region]
    )


def make_cell(angle, rng):
    """Returns a cell's text, and its value as written and with its minutes misread."""
    sign = (-1 if angle < 0 else 1) * (-1 if rng.random() < 0.1 else 1)
    whole, rest = divmod(abs(angle), DEGREE)
    is_decimal, is_slip = rng.random() < 0.5, rng.random() < 0.15
    a, b = divmod(rest // 36, 100) if is_decimal != is_slip else divmod(rest // 100, 60)
    if rng.random() < 0.3:
        b = 0
    decimal = whole * DEGREE + (a * 100 + b) * 36
    with_seconds = whole * DEGREE + a * 6000 + b * 100
    minus = "-" if sign < 0 else ""
    if is_decimal:
        text, written = f"{minus}{whole}.{a:02}{b:02}", decimal
        misread = None if a >= 60 else with_seconds if b < 60 else whole * DEGREE + a * 6000 + b * 60
    else:
        text, misread = f"{minus}{whole}°{a}'{b}\"", decimal
        written = with_seconds if b <= 60 and a * 60 + b <= 3600 else None
    return text, [None if size is None or size > 180 * DEGREE else sign * size for size in (written, misread)]


def expected_points(region, cells):
    """Returns None for a record that's inside, and otherwise a point for each suggestion."""
    fits = {}
    for slips in itertools.product((0, 1), repeat=5):
        swap, flip_y, flip_x, minutes_y, minutes_x = slips
        y, x = cells[swap][minutes_y], cells[1 - swap][minutes_x]
        if y is None or x is None:
            continue
        point = (-y if flip_y else y, -x if flip_x else x)
        if is_inside(region, *point):
            if not any(slips):
                return None
            fits[slips] = point
    return sorted(
        point
        for slips, point in fits.items()
        if not any(slips[i] and fits.get(slips[:i] + (0,) + slips[i + 1 :]) == point for i in range(5))
    )


@functools.cache
def read_angle(text):
    parts = re.findall(r"[\d.]+", text)
    size = sum(Fraction(part) * DEGREE / 60**i for i, part in enumerate(parts))
    size = size.numerator if size.denominator == 1 else size  # Whole numbers are quicker.
    return -size if text[-1] in "SW" else size


@functools.cache
def rounded(text, places):
    digits = (2 * abs(read_angle(text)) * 10**places + DEGREE) // (2 * DEGREE)
    return f"{digits // 10**places}.{digits % 10**places:0{places}}°{text[-1]}"


def check_decimals(command, plain, places):
    """Returns how many suggestions needed more places."""
    run = subprocess.run(command + ["--decimals", str(places)], capture_output=True, encoding="utf-8")
    assert (run.returncode, run.stderr) == (1, ""), (run.returncode, run.stderr)
    assert SUGGESTION.sub(r"\1 ", run.stdout) == SUGGESTION.sub(r"\1 ", plain)

    longer = 0
    for before, after in zip(plain.split("\nLine ")[1:], run.stdout.split("\nLine ")[1:]):
        region = re.search(r" is (?:outside|not a possible position in) (.*)\.\n", before)[1]
        for (_, *exact), (_, *printed) in zip(SUGGESTION.findall(before), SUGGESTION.findall(after)):
            assert is_inside(region, *map(read_angle, printed)), after
            usual = [rounded(text, places) for text in exact]
            if printed != usual:
                assert not is_inside(region, *map(read_angle, usual)), after
                for text, shown in zip(exact, printed):
                    assert shown in [rounded(text, more) for more in range(places, 8)], after
                longer += 1
    return longer


def main():
    count = int(sys.argv[1]) if len(sys.argv) > 1 else 50_000
    rng = random.Random(1)
    rows, expected = ["specimen,region,latitude,longitude"], {}
    for line in range(2, count + 2):
        region = rng.choice(list(REGIONS))
        south, north, west, east = rng.choice(REGIONS[region])
        width = (east - west) % (360 * DEGREE)
        latitude = rng.choice([south, north] + [rng.randint(south, north)] * 8)
        longitude = west + rng.choice([0, width] + [rng.randint(0, width)] * 8)
        longitude = (longitude + 180 * DEGREE) % (360 * DEGREE) - 180 * DEGREE
        cells = [make_cell(latitude, rng), make_cell(longitude, rng)]
        if rng.random() < 0.1:
            cells.reverse()
        rows.append(f"S{line},{region},{cells[0][0]},{cells[1][0]}")
        points = expected_points(region, [cell[1] for cell in cells])
        if points is not None:
            expected[line] = points

    with open("regions.csv", "w", encoding="utf-8") as file:
        file.write("region,south,north,west,east\n" + "\n".join(",".join(box) for box in BOXES))
    with open("table.csv", "w", encoding="utf-8") as file:
        file.write("\n".join(rows))
    command = [os.environ["PROGRAM"], "--regions", "regions.csv", "table.csv"]
    run = subprocess.run(command, capture_output=True, encoding="utf-8")
    assert (run.returncode, run.stderr) == (1, ""), (run.returncode, run.stderr)
    assert f"  {count - len(expected):,} inside the stated region\n" in run.stdout

    found = {}
    for query in run.stdout.split("\nLine ")[1:]:
        points = SUGGESTION.findall(query)
        found[int(query.split(",")[0])] = sorted((read_angle(y), read_angle(x)) for _, y, x in points)
    assert list(found) == list(expected), sorted(found.keys() ^ expected.keys())[:10]
    for line, points in expected.items():
        assert found[line] == points, (rows[line - 1], found[line], points)
    assert sum(check_decimals(command, run.stdout, places) for places in range(1, 7)) > 0


main()
