"""Writes a nation of a million antennas, most of them in towns, to time the program on.

usage: python3 make_nation.py FOLDER [SITES] [by-place] [forward] [antennas-first]

FOLDER gets net0, and net1 to net4, each of which adds 100 sites in the towns to the one before.
By default the sites come in no order, and each is followed by its separations from earlier ones.
by-place sorts the sites by where they are, forward lists each site's separations from later ones,
and antennas-first puts every antenna before any separation.
"""
import math
import os
import random
import shutil
import sys
from collections import defaultdict

folder, *options = sys.argv[1:]
site_count = next((int(option) for option in options if option.isdigit()), 333_334)
rng = random.Random(1)

# The unit of distance is how far a site interferes.
side = math.sqrt(site_count) * 1.3
towns = [(rng.uniform(0, side), rng.uniform(0, side)) for _ in range(site_count // 800 + 1)]


def place_in_town():
    x, y = rng.choice(towns)
    return rng.gauss(x, 4.15), rng.gauss(y, 4.15)


def any_place():
    return place_in_town() if rng.random() < 0.6 else (rng.uniform(0, side), rng.uniform(0, side))


places = [any_place() for _ in range(site_count)]
if "by-place" in options:
    places.sort(key=lambda place: (place[1] // 1, place[0]))
places += [place_in_town() for _ in range(400)]
cells = defaultdict(list)
for site, (x, y) in enumerate(places):
    cells[x // 1, y // 1].append(site)


def nearby(site):
    x, y = places[site]
    for dx in (-1, 0, 1):
        for dy in (-1, 0, 1):
            for other in cells.get((x // 1 + dx, y // 1 + dy), ()):
                distance = math.dist(places[site], places[other])
                if other != site and distance < 1:
                    yield other, distance


has_lock = set()


def antenna_lines(site):
    for sector in "ABC":
        band = "512-517,524-529" if rng.random() < 0.15 else "512-529"
        lock = ""
        is_wanted = rng.random() < 0.0055 and site < site_count and site not in has_lock
        if is_wanted and not any(other in has_lock for other, _ in nearby(site)):
            has_lock.add(site)
            lock = f" locked {rng.choice([512, 514, 517, 524, 526, 529])}"
        yield f"antenna S{site:06}-{sector} S{site:06} {band}{lock}\n"


def separation_lines(site):
    for one, other in ("AB", "AC", "BC"):
        yield f"apart S{site:06}-{one} S{site:06}-{other} 3\n"
    is_forward = "forward" in options and site < site_count
    for other, distance in nearby(site):
        if site < other < site_count if is_forward else other < site:
            for one in "ABC":
                for two in "ABC":
                    if rng.random() < 0.76:
                        gap = 2 if distance < 0.3 else 1
                        yield f"apart S{site:06}-{one} S{other:06}-{two} {gap}\n"


def add_sites(path, sites):
    with open(path, "a") as file:
        if "antennas-first" in options:
            for site in sites:
                file.writelines(antenna_lines(site))
        for site in sites:
            if "antennas-first" not in options:
                file.writelines(antenna_lines(site))
            file.writelines(separation_lines(site))


os.makedirs(folder)
add_sites(f"{folder}/net0", range(site_count))
for step in range(4):
    shutil.copy(f"{folder}/net{step}", f"{folder}/net{step + 1}")
    add_sites(f"{folder}/net{step + 1}", range(site_count + 100 * step, site_count + 100 * (step + 1)))
