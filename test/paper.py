#!/usr/bin/env python3
"""Checks that --paper gives a table the report that it would get without, once tidied by hand.

The tidying here follows README.md's words, and shares no code with the program. It runs in an empty
folder. An argument sets the number of tables.
"""
import csv
import os
import random
import re
import subprocess
import sys

BOXES = {
    "Peru": "-18.4,0,-81.4,-68.6",
    "Peru: Cusco": "-15.5,-11.1,-74,-70.3",
    "Peru: Puno, Lampa": "-16,-15,-71,-70",
    "Korea, South": "33,38.7,124.5,131",
    "Guinée": "-13,13,-73,73",
}
NAMES = {name.lower() for name in BOXES}
WORDS = ["Peru", "PERU", "Cusco", "Puno", "Lampa", "Korea", "South", "GUINÉE", "Chile", "Río 3", ""]
BLANKS = ["", "na", "n/a", "unknown", "?", "-", "–", "—"]

SPACES = "[ \t\xa0]*"
LAST = r"(\d+(?:[.,]\d+)?|[.,]\d+)"
DEGREE, MINUTE, SECOND = (f"{SPACES}(?:{marks})?{SPACES}" for marks in ["[°:]", "['′:]", '["″]'])
WHOLE = r"(\d+)(?![\d.,])"
NUMBERS = f"{LAST}{DEGREE}|{WHOLE}{DEGREE}(?=\\d)(?:{LAST}{MINUTE}|{WHOLE}{MINUTE}(?=\\d){LAST}{SECOND})"
COORDINATE = re.compile(f"([NSEW]?){SPACES}([-+−–]?){SPACES}(?:{NUMBERS})([NSEW]?)", re.IGNORECASE)


def is_readable(text):
    match = COORDINATE.fullmatch(text)
    if not match:
        return False
    before, sign, *parts, after = match.groups()
    letter = (before + after).upper()
    if len(letter) > 1 or sign and letter and (sign == "+") == (letter in "SW"):
        return False
    degrees, minutes, seconds = ([float(part.replace(",", ".")) for part in parts if part] + [0, 0])[:3]
    return max(minutes, seconds) < 100 and degrees + minutes / 100 + seconds / 10_000 <= 180


def tidy_region(cell):
    ends = [mark.start() for mark in re.finditer("[:;,]", cell)] + [len(cell)]
    tries = [cell[:end] for end in reversed(ends)]
    if ":" not in cell:
        tries.append(re.split("[;,]", cell)[-1])
    known = [name for name in tries if " ".join(name.lower().split()) in NAMES]
    return known[0] if known else cell.split(":")[0].strip() or cell


def with_letter(cell, letter):
    match = COORDINATE.fullmatch(cell)
    is_bare = match and not (match[1] or match[2] or match.groups()[-1])
    return f"{cell} {letter}" if is_bare and letter else cell


def tidy_pair(cell, letters):
    """Returns None if the cell has to be queried."""
    if cell.lower() in BLANKS:
        return ["", ""]
    cuts = [(cell[: cut.start()], cut[0], cell[cut.end() :]) for cut in re.finditer(r"\s*[,;/]\s*|\s+", cell)]
    working = [cut for cut in cuts if all(is_readable(side.strip()) for side in cut[::2])]
    if len(working) != 1 or is_readable(cell):
        return None
    sides = [side.strip() for side in working[0][::2]]
    marks = [(re.findall("[NSEW]", side.upper()) + [letter])[0] for side, letter in zip(sides, letters)]
    if working[0][1].isspace() and re.match(r"[-–−]\s", sides[1]) and marks[1] not in ("S", "W"):
        return None
    pair = [with_letter(side, letter) for side, letter in zip(sides, letters)]
    return pair[::-1] if marks[0] in ("E", "W") and marks[1] in ("N", "S") else pair


def any_coordinate(rng):
    if rng.random() < 0.08:
        return rng.choice([word.upper() for word in BLANKS] + BLANKS + ["12..8", "N.A.", ",5", "250 m"])
    whole, part = rng.choice([0, 3, 12, 15, 36, 70, 72, 126, 200]), rng.choice([5, 30, 49, 75, 125])
    size = rng.choice(["{}", "{}.{}", "{}.{}", "{},{}", "{} {}", "{}°{}′", "{} {} 30", "{}°{}'05\""])
    sign = rng.choice(["{}", "{}", "-{}", "-{}", "+{}", "− {}", "- {}", "– {} L", "{}L", "{} L", "L {}", "-{}L"])
    return sign.format(size.format(whole, part)).replace("L", rng.choice("NSEWs"))


def any_locality(rng):
    text = rng.choice(WORDS + list(BOXES))
    for _ in range(rng.randrange(4)):
        text += rng.choice([": ", ": ", ", ", ", ", "; ", ",", " : ", " ", ":\xa0", ",  "]) + rng.choice(WORDS)
    return text.strip()


def is_two_dittos(cell, separator):
    text = cell.strip(" \xa0")
    return text.startswith(separator) and text.endswith(separator)


def write(path, rows, separator):
    with open(path, "w", encoding="utf-8", newline="") as file:
        csv.writer(file, delimiter=separator).writerows(rows)


def report(*options, **how):
    command = [os.environ["PROGRAM"], *options, "--regions", "regions.csv", "-"]
    run = subprocess.run(command, capture_output=True, **how)
    assert (run.returncode, run.stderr) == (1, b""), (run.returncode, run.stderr)
    return run.stdout.decode()


def report_on_file(path, *options):
    with open(path, "rb") as file:
        return report(*options, stdin=file)


def check_table(rng, count, has_pairs):
    letters = rng.choice([["", ""], ["S", "W"], rng.choices("NSEW", k=2), ["E", "N"]])
    marks = [rng.choice(["{}", "°{}", " ° {} ", "º{}", "˚ {}"]).format(letter or "WGS84") for letter in letters]
    headings = [f"Coordinates ({','.join(marks)})"] if has_pairs else [f"Lat. ({marks[0]})", f"Long({marks[1]})"]
    printed, tidied = [["ID.", "Batch", "Locality", *headings]], [["id", "batch", "region", "lat", "lon"]]
    bad_pairs, separator = [], rng.choice(",;\t")
    for n in range(count):
        start, locality = [f"M{n}", rng.choice(["Li", "Wu"])], any_locality(rng)
        cells = [any_coordinate(rng), any_coordinate(rng)]
        if has_pairs:
            cut = rng.choice([",", ", ", " ,", ";", " / ", " ", " ", " \xa0"])
            cells = [cut.join(cells[: rng.choice([1] + [2] * 9)]).strip()]
        if any(is_two_dittos(cell, separator) for cell in [locality, *cells]):
            continue  # It would stop the run. Tables with other separators have such cells.
        if has_pairs:
            pair = tidy_pair(cells[0], letters)
            if pair is None:
                bad_pairs.append(cells[0])
        else:
            pair = ["" if cell.lower() in BLANKS else with_letter(cell, letter) for cell, letter in zip(cells, letters)]
        printed.append([*start, locality, *cells])
        tidied.append([*start, tidy_region(locality), *(pair or ["BAD", "0"])])

    write("printed.csv", printed, separator)
    write("tidied.csv", tidied, "\t")
    queries = (f'the coordinates "{cell}" can\'t be read as one pair' for cell in bad_pairs)
    stand_in = 'the latitude "BAD" can\'t be read as a coordinate'
    expected = re.sub(stand_in, lambda _: next(queries), report_on_file("tidied.csv"))
    found = report_on_file("printed.csv", "--paper")
    for lines in zip(found.split("\nLine ")[::-1], expected.split("\nLine ")[::-1]):
        assert lines[0] == lines[1], (headings, *lines)
    with open("printed.csv", "rb") as file:
        assert found == expected == report("--paper", input=file.read())


def check_five_million():
    with open("long.tsv", "w", encoding="utf-8") as file:
        file.write("Locality\tCoordinates (°S, °W)\n")
        file.writelines(f"Río {n}, Peru\t12°49′, 72.{n % 1000}\n" for n in range(5_000_000))
        file.write("Peru: Cusco, Río 0\t12 49 72 17\n")
    assert report_on_file("long.tsv", "--paper") == (
        "standard input: 5,000,001 records\n  5,000,000 inside the stated region\n"
        "  1 unreadable or incomplete\n\nQueries for the author\n\n"
        'Line 5000002: the coordinates "12 49 72 17" can\'t be read as one pair.\n'
        "  Could you give the coordinates again?\n"
    )
    os.remove("long.tsv")


def check_long_cells():
    """Each of these has a million places to be cut, so the work mustn't grow as their square."""
    pairs = ["0" * 10**6 + " 1" * 10**6, "1" + " " * 10**6 + "x", "1," * 10**6]
    rows = [f"Peru{', x' * 10**6}\t{pair}\n" for pair in pairs + ["-12; -72"]]
    found = report("--paper", input=("Locality\tCoordinates\n" + "".join(rows)).encode(), timeout=60)
    assert found.startswith("standard input: 4 records\n  1 inside the stated region\n  3 unreadable")


def main():
    with open("regions.csv", "w", encoding="utf-8") as file:
        file.write("region,south,north,west,east\n" + "".join(f'"{name}",{box}\n' for name, box in BOXES.items()))
    rng = random.Random(1)
    for n in range(int(sys.argv[1]) if len(sys.argv) > 1 else 24):
        # The first two are long enough to be read in sections.
        check_table(rng, 60_000 if n < 2 else 2_000, has_pairs=n % 3 != 0)
    check_long_cells()
    check_five_million()


main()
