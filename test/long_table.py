#!/usr/bin/env python3
"""Runs long tables through the built program, with its real vector instructions and threads.

Each table has to get the same report when it's read in sections as when it comes through a pipe
with every row typed so that only the CSV library and the plain parser will take it.
"""
import os
import re
import subprocess
import sys

sys.dont_write_bytecode = True
import museum

ROWS = 50_000
COMMAND = [os.environ["PROGRAM"], "--regions", "regions.csv", "-"]


def report(**how):
    run = subprocess.run(COMMAND, capture_output=True, **how)
    assert (run.returncode, run.stderr) == (1, b""), (run.returncode, run.stderr)
    return run.stdout


def report_on_file(path):
    with open(path, "rb") as file:
        return report(stdin=file)


def counts_in(text):
    summary = text[: text.index(b"\n\n")]
    return [int(count.replace(b",", b"")) for count in re.findall(rb"[\d,]*\d", summary)]


def check_style(style):
    museum.write(".", ROWS, style)
    with open(f"{style}.csv", "rb") as file:
        # The vector code leaves a row alone if there's a space before a quoted cell.
        spaced, changed = re.subn(rb'(?m)^"?(MUS-\d+)"?', rb' "\1"', file.read())
    assert changed == ROWS
    assert report_on_file(f"{style}.csv") == report(input=spaced), style


def check_line_ends():
    with open("messy.csv", "rb") as file:
        table = file.read()
    expected = report(input=table)
    for end in [b"\r", b"\r\n"]:
        with open("ends.csv", "wb") as file:
            file.write(table.replace(b"\n", end))
        assert report_on_file("ends.csv") == expected == report(input=table.replace(b"\n", end)), end


def check_long_rows(gap):
    """Five million rows, of which one in `gap` has two lines. The first ten may be in many sections."""
    count = 5_000_000 // gap
    with open("long.csv", "wb") as file:
        file.write(b"region,lat,lon,note\n")
        file.writelines([b"Nowhere,,,litter\n" * (gap - 1) + b'Nowhere,,,"under\nbark"\n'] * count)
    named = ", ".join(f"{n * (gap + 1)}-{n * (gap + 1) + 1}" for n in range(1, 11))
    expected = (
        "standard input: 5,000,000 records\n  5,000,000 without coordinates\n"
        f"  Rows of several lines, which may hide records: lines {named} and {count - 10:,} more\n"
    )
    with open("long.csv", "rb") as file:
        assert report_on_file("long.csv") == report(input=file.read()) == expected.encode(), gap
    os.remove("long.csv")


def check_five_million():
    with open("typical.csv", "rb") as file:
        headings, rows = file.readline(), file.read()
    with open("long.csv", "wb") as file:
        file.writelines([headings] + [rows] * 100)
    short, long = report_on_file("typical.csv"), report_on_file("long.csv")
    os.remove("long.csv")

    assert counts_in(long) == [100 * count for count in counts_in(short)]
    queries = [query.split(b",", 1) for query in short.split(b"\nLine ")[1:]]
    expected = [b"%d,%s" % (int(line) + copy * ROWS, rest) for copy in range(100) for line, rest in queries]
    assert long.split(b"\nLine ")[1:] == expected


for style in ["typical", "quoted", "primes", "shuffled", "padded", "messy"]:
    check_style(style)
check_line_ends()
for gap in [50, 250_000]:
    check_long_rows(gap)
check_five_million()
