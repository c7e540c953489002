"""Writes a museum-sized table and its regions, to time the program on.

usage: python3 museum.py FOLDER [ROWS] [STYLE]

STYLE is `typical`, or one of these unusual tables:
  quoted    every cell is quoted, and lines end in CR LF
  primes    minutes and seconds have their proper marks, and decimals
  shuffled  the rows are in no order, so there are no runs
  padded    there's a space after each comma
  messy     many rows have no coordinates, odd ones, or a locality of two lines
"""
import os
import random
import sys

SYLLABLES = "ba ca da fe go hu ka li ma na no pa qui ra sa ta to vi wa za lan mor tes rin".split()
PREFIXES = ["", "", "", "", "North ", "South ", "Isla ", "São ", "Republic of the "]
PLACES = ["Río", "Mount", "Lake", "Cerro", "near", "Forest of", "Camp"]
SLIPS = ["swap", "latitude", "longitude", "both", "minutes", "far"]


def word(rng, low, high):
    return "".join(rng.choices(SYLLABLES, k=rng.randint(low, high)))


def make_regions(rng):
    regions = {}
    while len(regions) < 250:
        y, x, boxes = rng.uniform(-50, 55), rng.uniform(-160, 150), []
        for _ in range(rng.randint(1, 3)):
            south, west = round(y + rng.uniform(-6, 6), 1), round(x + rng.uniform(-8, 8), 1)
            north, east = south + rng.uniform(1, 12), west + rng.uniform(1, 15)
            boxes.append((south, round(north, 1), west, round(east, 1)))
        regions[rng.choice(PREFIXES) + word(rng, 2, 5).title()] = boxes
    return regions


def cell(angle, letters, notation, places, style, misread):
    size, letter = abs(angle), letters[angle < 0]
    degrees, rest = divmod(int(size * 3600), 3600)
    minutes, seconds = divmod(rest, 60)
    if notation == "degrees":
        if misread:
            return f"{'-' if angle < 0 else ''}{degrees}.{minutes:02}{seconds:02}"
        return f"{angle:.{places}f}"
    if misread:
        minutes, seconds = divmod(int(size % 1 * 10_000), 100)
    if notation == "minutes":
        return f"{degrees}°{minutes:02}.{seconds * 100 // 60 % 100:02}{'′' if style == 'primes' else chr(39)}{letter}"
    if style == "primes":
        return f"{degrees}°{minutes:02}′{seconds:02}.{int(size * 36_000) % 10}″{letter}"
    return f"{degrees}°{minutes:02}'{seconds:02}\"{letter}"


def make_rows(rng, regions, count, style):
    names = list(regions)
    species = [f"{word(rng, 3, 4).title()} {word(rng, 3, 5)}" for _ in range(5000)]
    simple = [f"{rng.choice(PLACES)} {word(rng, 3, 6).title()}" for _ in range(4000)]
    with_comma = [f"{rng.choice(simple)}, {rng.randint(1, 40)} km N" for _ in range(2000)]
    localities = simple + with_comma
    dates = [f"{rng.randint(1890, 2025)}-{rng.randint(1, 12):02}-{rng.randint(1, 28):02}" for _ in range(5000)]
    number = 0
    while number < count:
        batch, visited = f"B{rng.randrange(2000):04}", rng.sample(names, rng.randint(2, 4))
        notation = rng.choice(["degrees"] * 4 + ["minutes", "seconds"])
        places, shared = rng.randint(4, 6), rng.choice(SLIPS[:5]) if rng.random() < 0.045 else None
        for _ in range(min(rng.randint(20, 500), count - number)):
            number += 1
            region = rng.choice(visited)
            south, north, west, east = rng.choice(regions[region])
            y, x = rng.uniform(south + 0.001, north - 0.001), rng.uniform(west + 0.001, east - 0.001)
            slip = shared or (rng.choice(SLIPS) if rng.random() < 0.018 else None)
            if slip == "far":
                y, x = rng.uniform(-80, 80), rng.uniform(-179, 179)
            y, x = -y if slip in ("latitude", "both") else y, -x if slip in ("longitude", "both") else x
            if slip == "swap":
                y, x = x, y
            latitude = cell(y, "NS", notation, places, style, slip == "minutes")
            longitude = cell(x, "EW", notation, places, style, slip == "minutes")
            locality = rng.choice(localities)
            if style == "messy":
                kind = rng.randrange(100)
                if kind < 20:
                    latitude = longitude = ""
                elif kind < 30:
                    latitude, longitude = f"{y:.12f}", f"{'EW'[x < 0]} {abs(x):.3f}"
                elif kind < 32:
                    locality += ',\nby the "old" road'
            yield [f"MUS-{number:07}", rng.choice(species), region, locality, latitude, longitude, rng.choice(dates), batch]


def line(cells, style):
    if style == "quoted":
        return ",".join('"' + text.replace('"', '""') + '"' for text in cells) + "\r\n"
    if "," in cells[3]:
        cells[3] = '"' + cells[3].replace('"', '""') + '"'
    return (", " if style == "padded" else ",").join(cells) + "\n"


def write(folder, count=5_000_000, style="typical"):
    rng = random.Random(1)
    regions = make_regions(rng)
    with open(os.path.join(folder, "regions.csv"), "w", encoding="utf-8") as file:
        file.write("region,south,north,west,east\n")
        file.writelines(f"{name},{','.join(map(str, box))}\n" for name, boxes in regions.items() for box in boxes)
    rows = make_rows(rng, regions, count, style)
    if style == "shuffled":
        rows = list(rows)
        rng.shuffle(rows)
    with open(os.path.join(folder, f"{style}.csv"), "w", encoding="utf-8", newline="") as file:
        file.write(line("specimen species region locality latitude longitude date batch".split(), style))
        file.writelines(line(cells, style) for cells in rows)


if __name__ == "__main__":
    write(sys.argv[1], *map(int, sys.argv[2:3]), *sys.argv[3:4])
