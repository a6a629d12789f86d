#!/usr/bin/env python3
"""Plans and repairs awkward networks at several thread counts, and checks rules 1 to 7 of NOTES.md.

Each network is large enough to be read in several parts and built in several blocks. The checks
are written from the spec, and share nothing with the program.
"""
import os
import random
from collections import defaultdict
from dataclasses import dataclass, replace
from pathlib import Path

from towers import run, searched_plan

THREAD_COUNTS = (1, 2, 3, 8, 13)
TOWER_COUNT = 7000  # Each has three antennas.
REMOVED_COUNT = 100
TOP = 2**32 - 1


@dataclass
class Style:
    title: str
    bands: list  # Each is a list of (low, high).
    gaps: list
    stem: str = "t"
    hub_count: int = 0
    is_shuffled: bool = False


STYLES = [
    Style("a narrow band, with hubs", [[(1, 8)], [(1, 2), (7, 8)]], [0, 1, 1, 2], hub_count=6),
    Style(
        "a band on both sides of each table's end",
        [[(500, 503), (560, 565)], [(500, 501), (750, 757)], [(558, 564), (751, 754)]],
        [1, 1, 2, 3, 15],
        stem="é-tower-",
    ),
    Style(
        "a wide band, large gaps and long names, in no order",
        [[(1000, 1400)], [(1000, 1100), (1300, 1399)]],
        [1, 15, 16, 40, 60, 256],
        stem="national-grid/northern-region/a-name-that-is-longer-than-most-lines-",
        hub_count=2,
        is_shuffled=True,
    ),
    Style(
        "every channel, and huge gaps",
        [[(0, TOP)], [(0, 10**9), (TOP - 10**9, TOP)], [(TOP, TOP)]],
        [1, 3 * 10**8, 3 * 10**8, 10**9, TOP],
    ),
]


@dataclass
class Antenna:
    site: str
    band: list
    lock: int = None

    def allows(self, channel):
        return any(low <= channel <= high for low, high in self.band)


class Network:
    def __init__(self, style):
        self.style, self.rng = style, random.Random(style.title)
        self.antennas, self.pairs = {}, []
        names = []
        for tower in range(TOWER_COUNT):
            names += self.add_tower(f"{style.stem}{tower}", names[-60:], names)
        for hub in self.rng.sample(names, style.hub_count):
            self.separate(hub, self.rng.sample(names, 400))
        self.lock_some(names, 200)

    def add_tower(self, site, nearby, anywhere):
        added = [f"{site}-{sector}" for sector in "123"]
        for at, name in enumerate(added):
            self.antennas[name] = Antenna(site, self.rng.choice(self.style.bands))
            self.separate(name, added[:at])
            if nearby:
                self.separate(name, self.rng.choices(nearby, k=4) + [self.rng.choice(anywhere)])
        return added

    def separate(self, name, others):
        for other in others:
            pair = (name, other) if self.rng.random() < 0.8 else (other, name)
            if other != name:
                self.pairs.append((*pair, self.rng.choice(self.style.gaps)))

    def lock_some(self, names, count):
        """No two locks are neighbors, so none clash."""
        links = self.links()
        for name in self.rng.sample(names, count):
            if all(self.antennas[other].lock is None for other in links[name]):
                self.antennas[name].lock = self.rng.choice(self.rng.choice(self.antennas[name].band))

    def change(self, old):
        """Does everything that can rule out a working antenna's channel, and adds some towers."""
        rng = self.rng
        gone = set(rng.sample(list(self.antennas), REMOVED_COUNT))
        self.antennas = {name: each for name, each in self.antennas.items() if name not in gone}
        self.pairs = [pair for pair in self.pairs if gone.isdisjoint(pair[:2])]

        names = list(self.antennas)
        unlocked = [name for name in names if self.antennas[name].lock is None]
        for name in rng.sample(unlocked, 400):
            self.separate(name, rng.sample(names, 2))
        for name in rng.sample(unlocked, 200):
            self.antennas[name] = replace(self.antennas[name], band=rng.choice(self.style.bands))

        added = []
        for tower in range(150):
            start = rng.randrange(len(names))
            added += self.add_tower(f"{self.style.stem}new{tower}", names[start : start + 20], names)
        self.lock_some(added + [name for name in names if old[name] is None], 100)

        # Some of the added antennas go among the old ones.
        for name in added[::2]:
            names.insert(rng.randrange(len(names)), name)
        self.antennas = {name: self.antennas[name] for name in names + added[1::2]}

    def links(self):
        """Returns each antenna's neighbors, with their widest gaps."""
        links = defaultdict(dict)
        for one, other, gap in self.pairs:
            if gap > links[one].get(other, 0):
                links[one][other] = links[other][one] = gap
        return links

    def save(self, path):
        lines = []
        for name, each in self.antennas.items():
            band = ",".join(f"{low}-{high}" for low, high in each.band)
            lock = "" if each.lock is None else f" locked {each.lock}"
            lines.append(f"antenna {name} {each.site} {band}{lock}\n")
        apart = [f"apart {one} {other} {gap}\n" for one, other, gap in self.pairs]
        if self.style.is_shuffled:
            self.rng.shuffle(apart)
            lines = apart[::2] + lines + apart[1::2]
        else:
            lines += apart
        with open(path, "w", encoding="utf-8") as file:
            file.writelines(lines)
        assert os.path.getsize(path) > 1 << 21, "the file should have several parts"


def run_everywhere(*arguments):
    """Returns the plan, which has to be the same printed or saved, at every thread count."""
    outcomes = set()
    for threads in THREAD_COUNTS:
        printed = run(*arguments, threads=threads)
        saved = run(*arguments, "-o", "out", threads=threads)
        assert searched_plan(saved) == ""
        outcomes |= {(searched_plan(printed), printed.stderr), (Path("out").read_bytes().decode(), saved.stderr)}
    assert len(outcomes) == 1, f"{arguments[0]} gave {len(outcomes)} different answers"
    ((plan, _),) = outcomes
    return plan


def channels_in(plan):
    entries = [line.split() for line in plan.splitlines() if line.startswith(("channel", "blocked"))]
    return {words[1]: int(words[2]) if words[0] == "channel" else None for words in entries}


def clashes(name, channel, links, tuned):
    return any(
        tuned[other] is not None and abs(tuned[other] - channel) < gap for other, gap in links[name].items()
    )


def check(network, plan, old):
    """Checks rules 1 to 4, and the whole text. `old` has the channels that the plan is changed from."""
    links, tuned = network.links(), channels_in(plan)
    places = {name: place for place, name in enumerate(network.antennas)}
    lines, jobs = [], defaultdict(list)
    for name, antenna in network.antennas.items():
        was, now = old.get(name), tuned[name]
        assert antenna.lock in (None, now), name
        if now is not None:
            assert antenna.allows(now) and not clashes(name, now, links, tuned), name
            lines.append(f"channel {name} {now}")
            if was != now:
                verb = "gets" if was is None else f"moves from {was} to"
                jobs[antenna.site].append(f"{name} {verb} {now}")
            continue

        taken = {
            other: (tuned[other] - gap + 1, tuned[other] + gap - 1)
            for other, gap in links[name].items()
            if tuned[other] is not None
        }

        # The lowest free channel would start the band, or come just after a blocked one.
        for channel in [low for low, _ in antenna.band] + [high + 1 for _, high in taken.values()]:
            assert not antenna.allows(channel) or clashes(name, channel, links, tuned), name
        blockers = [
            other
            for other, (start, end) in taken.items()
            if any(start <= high and low <= end for low, high in antenna.band)
        ]
        blockers.sort(key=places.get)
        lines.append(f"blocked {name} by" + "".join(f" {other}={tuned[other]}" for other in blockers))
        jobs[antenna.site].append(f"{name} has no channel" if was is None else f"{name} loses {was}")

    lines += [f"revisit {site}: {', '.join(work)}" for site, work in jobs.items()] + ["end", ""]
    for expected, found in zip(lines, plan.split("\n"), strict=True):
        assert found == expected, (found, expected)
    assert None in tuned.values(), "the network should be crowded"


def check_locality(network, tuned, old):
    """Checks rules 6 and 7, and that the repair had clashes, moves and losses to deal with."""
    links, standing = network.links(), {}
    for name, antenna in network.antennas.items():
        was = old.get(name)
        kept = was if was is not None and antenna.allows(was) else None
        standing[name] = kept if antenna.lock is None else antenna.lock

    working = [name for name in network.antennas if old.get(name) is not None]
    clashing = {name for name in working if clashes(name, old[name], links, standing)}
    ruled_out = clashing | {name for name in working if standing[name] is None}
    causes = ruled_out | (network.antennas.keys() - old.keys())
    retuned = {name for name in working if tuned[name] != old[name]}
    for name in retuned:
        is_helping = tuned[name] is not None and not causes.isdisjoint(links[name])
        assert name in ruled_out or is_helping, name
        assert standing[name] is None or clashes(name, old[name], links, tuned), name
    assert clashing and retuned - ruled_out and any(tuned[name] is None for name in retuned)


for style in STYLES:
    print(style.title)
    network = Network(style)
    network.save("net")
    first = run_everywhere("plan", "net")
    old = channels_in(first)
    check(network, first, old)

    os.rename("out", "plan")
    network.change(old)
    network.save("net")
    second = run_everywhere("repair", "net", "plan", "--drop", str(REMOVED_COUNT))
    check(network, second, old)
    check_locality(network, channels_in(second), old)
