#!/usr/bin/env python3
"""Rolls out the rest after a skip in the README's way, from files that are damaged or oddly named."""
import os
import subprocess
from pathlib import Path

EXAMPLES = Path(__file__).resolve().parent.parent / "examples"
MARK = b"\xef\xbb\xbf"
USUAL_NAMES = ("old", "new", "order")


def towers(*arguments):
    done = subprocess.run([os.environ["PROGRAM"], *arguments], capture_output=True)
    assert done.returncode == 0, done.stderr
    return done.stdout


def on_air(files, names=USUAL_NAMES):
    """Saves OLD, NEW and the work order under these names, and asks what's on the air."""
    for name, contents in zip(names, files):
        Path(name).write_bytes(contents)
    old, new, order = names
    return subprocess.run(["awk", "-f", EXAMPLES / "on_air.awk", order, old, new], capture_output=True)


def plan_from(done):
    assert done.returncode == 0, done.stderr
    return done.stdout


def check_refused(done, name):
    assert (done.returncode, done.stdout) == (1, b""), (name, done.stdout)
    assert done.stderr.startswith(f"towers: {name}:".encode()), (name, done.stderr)


def valley():
    """Returns the README's two plans, and a work order that leaves both of its jobs for later."""
    Path("net").write_bytes((EXAMPLES / "valley.net").read_bytes() + (EXAMPLES / "pier.net").read_bytes())
    towers("plan", EXAMPLES / "valley.net", "-o", "old")
    towers("repair", "net", "old", "-o", "new")
    return Path("old").read_bytes(), Path("new").read_bytes(), towers("rollout", "net", "old", "new", "--skip", "town")


def check_valley_rest(done):
    Path("live").write_bytes(plan_from(done))
    rest = towers("rollout", "net", "live", "new")
    assert rest == b"stage 1\nvisit town: town-1 moves from 1 to 8\nstage 2\nvisit pier: pier-1 gets 1\nend\n", rest


def test_a_file_that_is_cut_short_is_refused():
    old, new, order = valley()
    check_refused(on_air((b"".join(old.splitlines(keepends=True)[:3]), new, order)), "old")
    check_refused(on_air((b"", new, order)), "old")
    check_refused(on_air((old, b"", order)), "new")
    check_refused(on_air((old, new, b"")), "order")


def test_a_byte_order_mark_makes_no_difference():
    old, new, order = valley()
    check_valley_rest(on_air((old, new, MARK + order)))
    check_valley_rest(on_air((MARK + old, MARK + new, order)))


def test_a_name_makes_no_difference():
    files = valley()
    check_valley_rest(on_air(files, ("rev=1.plan", "new", "order")))
    check_valley_rest(on_air(files, ("2027.1", "2027.10", "skip=town.order")))


test_a_file_that_is_cut_short_is_refused()
test_a_byte_order_mark_makes_no_difference()
test_a_name_makes_no_difference()
