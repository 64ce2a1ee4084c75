#!/usr/bin/env python3
"""Runs the built program on events with 2,000 weights each, and reads its output with an XML parser.

Pass a number of events to try a larger file.
"""
import os
import random
import subprocess
import sys
from xml.etree import ElementTree

PARTICLES = """5 1 1.50 91 0.007 0.118
2 -1 0 0 0 0 0 0 50 50 0 0 9
-2 -1 0 0 0 0 0 0 -50 50 0 0 9
23 2 1 2 0 0 0 0 0 100 100 0 9
11 1 3 3 0 0 0 0 50 50 0 0 9
-11 1 3 3 0 0 0 0 -50 50 0 0 9
"""
GROUPS = {"scale": [f"s{n}" for n in range(9)], "PDF": [str(n) for n in range(1_991)]}
IDS = GROUPS["scale"] + GROUPS["PDF"]
rng = random.Random(1)

count = int(sys.argv[1]) if len(sys.argv) > 1 else 100
events = [{name: f"{rng.uniform(-9, 9):+.7e}" for name in IDS} for _ in range(count)]
with open("weights.lhe", "w") as file:
    file.write('<LesHouchesEvents version="3.0">\n<header>\n<initrwgt>\n')
    for group, names in GROUPS.items():
        declared = "".join(f'<weight id="{name}"> {group} </weight>\n' for name in names)
        file.write(f'<weightgroup name="{group}">\n{declared}</weightgroup>\n')
    file.write("</initrwgt>\n</header>\n<init>\n2212 2212 6500 6500\n</init>\n")
    for values in events:
        shuffled = rng.sample(IDS, len(IDS))
        named = "".join(f"<wgt id='{name}'> {values[name]} </wgt>\n" for name in shuffled)
        listed = rng.choice(" \n").join(values.values())
        file.write(f"<event>\n{PARTICLES}<rwgt>\n{named}</rwgt>\n")
        file.write(f"<weights>{listed}</weights>\n</event>\n")
    file.write("</LesHouchesEvents>\n")


def slim(*options):
    run = subprocess.run([os.environ["PROGRAM"], "weights.lhe", *options],
                         capture_output=True, text=True)
    assert run.returncode == 0, run.stderr
    return ElementTree.fromstring(run.stdout), run.stderr


particles = slim()[0].find("event").text
for options, kept in [
    (["--no-weights"], []),
    (["--weight", "1990", "--weight-group", "scale"], GROUPS["scale"] + ["1990"]),
    (["--weight-group", "PDF", "--weight-group", "scale"], IDS),
]:
    root, summary = slim(*options)
    assert f"weights in kept events: {4_000 * count} read, {2 * len(kept) * count} kept\n" in summary
    assert [weight.get("id") for weight in root.iter("weight")] == kept
    assert len(root.findall("event")) == count
    for values, event in zip(events, root.iter("event")):
        assert event.text == particles
        named = [(weight.get("id"), weight.text) for weight in event.iter("wgt")]
        assert sorted(named) == sorted((name, f" {values[name]} ") for name in kept)
        assert event.findtext("weights", "").split() == [values[name] for name in kept]
