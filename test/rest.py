#!/usr/bin/env python3
"""Rolls out the rest after a skip in the README's way, from files that are damaged or oddly named."""
import os
import random
import subprocess
from pathlib import Path

EXAMPLES = Path(__file__).resolve().parent.parent / "examples"
MARK = b"\xef\xbb\xbf"
USUAL_NAMES = ("old", "new", "order")


def towers(*arguments):
    done = subprocess.run([os.environ["PROGRAM"], *arguments], capture_output=True)
    assert done.returncode == 0, done.stderr
    return done.stdout


def on_air(files, names=USUAL_NAMES):
    """Saves OLD, NEW and the work order under these names, and asks what's on the air."""
    for name, contents in zip(names, files):
        Path(name).write_bytes(contents)
    return subprocess.run([os.environ["PROGRAM"], "on-air", "net", *names], capture_output=True)


def plan_from(done):
    assert done.returncode == 0, done.stderr
    return done.stdout


def check_refused(done, name):
    assert (done.returncode, done.stdout) == (1, b""), (name, done.stdout)
    assert done.stderr.startswith(f"towers: {name}:".encode()), (name, done.stderr)


def valley():
    """Returns the README's two plans, and a work order that leaves both of its jobs for later."""
    Path("net").write_bytes((EXAMPLES / "valley.net").read_bytes() + (EXAMPLES / "pier.net").read_bytes())
    towers("plan", EXAMPLES / "valley.net", "-o", "old")
    towers("repair", "net", "old", "-o", "new")
    return Path("old").read_bytes(), Path("new").read_bytes(), towers("rollout", "net", "old", "new", "--skip", "town")


def check_valley_rest(done):
    Path("live").write_bytes(plan_from(done))
    rest = towers("rollout", "net", "live", "new")
    assert rest == b"stage 1\nvisit town: town-1 moves from 1 to 8\nstage 2\nvisit pier: pier-1 gets 1\nend\n", rest


def test_a_file_that_is_cut_short_is_refused():
    old, new, order = valley()
    check_refused(on_air((b"".join(old.splitlines(keepends=True)[:3]), new, order)), "old")
    check_refused(on_air((b"", new, order)), "old")
    check_refused(on_air((old, b"", order)), "new")
    check_refused(on_air((old, new, b"")), "order")


def test_a_byte_order_mark_makes_no_difference():
    old, new, order = valley()
    check_valley_rest(on_air((old, new, MARK + order)))
    check_valley_rest(on_air((MARK + old, MARK + new, order)))


def test_a_name_makes_no_difference():
    files = valley()
    check_valley_rest(on_air(files, ("rev=1.plan", "new", "order")))
    check_valley_rest(on_air(files, ("2027.1", "2027.10", "skip=town.order")))


ANTENNAS = ["a", "b,", "moves", "end", "later", "é", "1", "1.0", "pauses", "x:"]
SITES = ["hill", "town:", "visit", "7"]
FILE_NAMES = ["old", "new", "order", "a=1", "2027.1", "2027.10", "1e3", "1000", "two words", "é", "a\\tb", "*"]


def plan_file(channels):
    lines = [f"blocked {name} by" if channel is None else f"channel {name} {channel}" for name, channel in channels.items()]
    return "\n".join([*lines, "end\n"]).encode()


def tuned_in(plan):
    lines = [line.split() for line in plan.decode().splitlines()]
    assert lines[-1] == ["end"]
    return {words[1]: int(words[2]) for words in lines if words[0] == "channel"}


def draw(rng):
    """Saves a network. Returns its sites, an old plan that may clash and has one antenna too many, and a safe new one."""
    sites = {name: rng.choice(SITES) for name in ANTENNAS}
    pairs = [rng.sample(ANTENNAS, 2) for _ in range(12)]
    lines = [f"antenna {name} {site} 1-3\n" for name, site in sites.items()] + [f"apart {a} {b} 1\n" for a, b in pairs]
    Path("net").write_bytes("".join(lines).encode())
    old = {name: rng.choice([1, 1, 2, 2, 3, 3, None]) for name in [*rng.sample(ANTENNAS, 8), "gone"]}
    new = {}
    for name in ANTENNAS:
        taken = {new.get(other) for pair in pairs if name in pair for other in pair}
        new[name] = rng.choice([channel for channel in (1, 1, 2, 2, 3, 3) if channel not in taken] + [None])
    return sorted(set(sites.values())), plan_file(old), plan_file(new)


def carry_out(order, live):
    """Does what the crews do, to the channels of the antennas that are on the air."""
    for line in order.decode().splitlines():
        if line.startswith("retire "):
            live.pop(line.split()[1], None)
        words = line.split()[2:] if line.startswith("visit ") else []
        while words:
            verb = words[1].rstrip(",")
            size = {"pauses": 2, "gets": 3, "loses": 3, "resumes": 4, "moves": 6}[verb]
            live.pop(words[0], None)
            if verb not in ("pauses", "loses"):
                live[words[0]] = int(words[size - 1].rstrip(","))
            words = words[size:]


def check_whatever_the_files(rng, files, live):
    names = rng.sample(FILE_NAMES, 3)
    edited = [rng.choice([b"", MARK]) + file.replace(b"\n", rng.choice([b"\n", b"\r\n", b" # end\n"])) for file in files]
    assert tuned_in(plan_from(on_air(edited, names))) == live

    for which, file in enumerate(files):
        lines = file.splitlines(keepends=True)
        at = rng.randrange(len(lines))
        for cut in (b"".join(lines[:at]), file[: rng.randrange(len(file) - 1)]):
            check_refused(on_air([*files[:which], cut, *files[which + 1 :]], names), names[which])

        # A lost line or the wrong file may do no harm, but mustn't give a wrong plan.
        for wrong in (b"".join(lines[:at] + lines[at + 1 :]), files[which - 1], b"end\n"):
            done = on_air([*files[:which], wrong, *files[which + 1 :]], names)
            assert (done.returncode, done.stdout) == (1, b"") or tuned_in(plan_from(done)) == live


def test_the_rest_starts_from_what_is_on_the_air_or_is_refused():
    for seed in range(60):
        rng = random.Random(seed)
        sites, old, new = draw(rng)
        live = tuned_in(old)

        # The skipped sites open one at a time.
        closed = rng.sample(sites, rng.randint(1, len(sites)))
        for count in range(len(closed), -1, -1):
            Path("old").write_bytes(old)
            Path("new").write_bytes(new)
            skips = [word for site in closed[:count] for word in ("--skip", site)]
            order = towers("rollout", "net", "old", "new", "--drop", "1", "--pause", "9", *skips)
            carry_out(order, live)
            check_whatever_the_files(rng, (old, new, order), live)
            old = plan_from(on_air((old, new, order)))
        assert live == tuned_in(new)


test_a_file_that_is_cut_short_is_refused()
test_a_byte_order_mark_makes_no_difference()
test_a_name_makes_no_difference()
test_the_rest_starts_from_what_is_on_the_air_or_is_refused()
