#!/usr/bin/env python3
"""Rolls out the rest after a skip in the README's way, from files that are damaged or oddly named."""
import random
from pathlib import Path

from towers import channel_after, output, read_order, refusal, run

EXAMPLES = Path(__file__).resolve().parent.parent / "examples"
MARK = b"\xef\xbb\xbf"
USUAL_NAMES = ("old", "new", "order")


def on_air(files, names=USUAL_NAMES):
    """Saves OLD, NEW and the work order under these names, and asks what's on the air."""
    for name, contents in zip(names, files):
        Path(name).write_bytes(contents)
    return run("on-air", "net", *names)


def bytes_from(done):
    return output(done).encode()


def check_refused(done, name):
    assert refusal(done).startswith(f"towers: {name}:"), (name, done.stderr)


def valley():
    """Returns the README's two plans, and a work order that leaves both of its jobs for later."""
    Path("net").write_bytes((EXAMPLES / "valley.net").read_bytes() + (EXAMPLES / "pier.net").read_bytes())
    output(run("plan", EXAMPLES / "valley.net", "-o", "old"))
    output(run("repair", "net", "old", "-o", "new"))
    order = bytes_from(run("rollout", "net", "old", "new", "--skip", "town"))
    return Path("old").read_bytes(), Path("new").read_bytes(), order


def check_valley_rest(done):
    Path("live").write_bytes(bytes_from(done))
    rest = output(run("rollout", "net", "live", "new"))
    assert rest == "stage 1\nvisit town: town-1 moves from 1 to 8\nstage 2\nvisit pier: pier-1 gets 1\nend\n", rest


def test_a_file_that_is_cut_short_is_refused():
    old, new, order = valley()
    check_refused(on_air((b"".join(old.splitlines(keepends=True)[:3]), new, order)), "old")
    check_refused(on_air((b"", new, order)), "old")
    check_refused(on_air((old, b"", order)), "new")
    check_refused(on_air((old, new, b"")), "order")


def test_a_byte_order_mark_makes_no_difference():
    old, new, order = valley()
    check_valley_rest(on_air((old, new, MARK + order)))
    check_valley_rest(on_air((MARK + old, MARK + new, order)))


def test_a_name_makes_no_difference():
    files = valley()
    check_valley_rest(on_air(files, ("rev=1.plan", "new", "order")))
    check_valley_rest(on_air(files, ("2027.1", "2027.10", "skip=town.order")))


ANTENNAS = ["a", "b,", "moves", "end", "later", "é", "1", "1.0", "pauses", "x:"]
SITES = ["hill", "town:", "visit", "7"]
FILE_NAMES = ["old", "new", "order", "a=1", "2027.1", "2027.10", "1e3", "1000", "two words", "é", "a\\tb", "*"]


def plan_file(channels):
    lines = [f"blocked {name} by" if channel is None else f"channel {name} {channel}" for name, channel in channels.items()]
    return "\n".join([*lines, "end\n"]).encode()


def tuned_in(plan):
    lines = [line.split() for line in plan.decode().splitlines()]
    assert lines[-1] == ["end"]
    return {words[1]: int(words[2]) for words in lines if words[0] == "channel"}


def draw(rng):
    """Saves a network. Returns its sites, an old plan that may clash and has one antenna too many, and a safe new one."""
    sites = {name: rng.choice(SITES) for name in ANTENNAS}
    pairs = [rng.sample(ANTENNAS, 2) for _ in range(12)]
    lines = [f"antenna {name} {site} 1-3\n" for name, site in sites.items()] + [f"apart {a} {b} 1\n" for a, b in pairs]
    Path("net").write_bytes("".join(lines).encode())
    old = {name: rng.choice([1, 1, 2, 2, 3, 3, None]) for name in [*rng.sample(ANTENNAS, 8), "gone"]}
    new = {}
    for name in ANTENNAS:
        taken = {new.get(other) for pair in pairs if name in pair for other in pair}
        new[name] = rng.choice([channel for channel in (1, 1, 2, 2, 3, 3) if channel not in taken] + [None])
    return sorted(set(sites.values())), plan_file(old), plan_file(new)


def carry_out(order, live):
    """Does what the crews do, to the channels of the antennas that are on the air."""
    retired, steps, _ = read_order(order.decode())
    for name in retired:
        live.pop(name, None)
    for _, name, action in steps:
        live.pop(name, None)
        if channel_after(action) is not None:
            live[name] = channel_after(action)


def check_whatever_the_files(rng, files, live):
    names = rng.sample(FILE_NAMES, 3)
    edited = [rng.choice([b"", MARK]) + file.replace(b"\n", rng.choice([b"\n", b"\r\n", b" # end\n"])) for file in files]
    assert tuned_in(bytes_from(on_air(edited, names))) == live

    for which, file in enumerate(files):
        lines = file.splitlines(keepends=True)
        at = rng.randrange(len(lines))
        for cut in (b"".join(lines[:at]), file[: rng.randrange(len(file) - 1)]):
            check_refused(on_air([*files[:which], cut, *files[which + 1 :]], names), names[which])

        # A lost line or the wrong file may do no harm, but mustn't give a wrong plan.
        for wrong in (b"".join(lines[:at] + lines[at + 1 :]), files[which - 1], b"end\n"):
            done = on_air([*files[:which], wrong, *files[which + 1 :]], names)
            assert (done.returncode, done.stdout) == (1, "") or tuned_in(bytes_from(done)) == live


def test_the_rest_starts_from_what_is_on_the_air_or_is_refused():
    for seed in range(60):
        rng = random.Random(seed)
        sites, old, new = draw(rng)
        live = tuned_in(old)

        # The skipped sites open one at a time.
        closed = rng.sample(sites, rng.randint(1, len(sites)))
        for count in range(len(closed), -1, -1):
            Path("old").write_bytes(old)
            Path("new").write_bytes(new)
            skips = [word for site in closed[:count] for word in ("--skip", site)]
            order = bytes_from(run("rollout", "net", "old", "new", "--drop", "1", "--pause", "9", *skips))
            carry_out(order, live)
            check_whatever_the_files(rng, (old, new, order), live)
            old = bytes_from(on_air((old, new, order)))
        assert live == tuned_in(new)


test_a_file_that_is_cut_short_is_refused()
test_a_byte_order_mark_makes_no_difference()
test_a_name_makes_no_difference()
test_the_rest_starts_from_what_is_on_the_air_or_is_refused()
