#!/usr/bin/env python3
"""Runs the built program on a large file of random events, and judges the output from SPEC.md and
NOTES.md alone. Then it does the same with --sort.

Pass a number of events to try a larger file.
"""
import os
import random
import subprocess
import sys

KEPT_TYPE = 6
PREAMBLE = '<LesHouchesEvents version="3.0">\n<init>\n2212 2212 6500 6500\n</init>\n'
rng = random.Random(1)


def make_event(intermediates):
    """Returns the particles, each a list of 13 words. The last word tells them apart."""
    finals = [[rng.uniform(-90, 90) for _ in range(3)] + [200] for _ in range(rng.randint(1, 9))]
    half = [sum(axis) / 2 for axis in zip(*finals)]
    rows = [(21, -1, 0, 0, half)] * 2
    for momentum in [None] * intermediates + finals:
        candidates = min(len(rows), 2 + intermediates)
        first = rng.randint(1, candidates)
        last = min(first + rng.choice([0, 0, 0, 1, 2]), candidates)
        status = 1 if momentum else rng.choice([2, 3, -2])
        rows.append((rng.choice([6, -6, 23, 24, 25]), status, first, last, momentum or half))

    if rng.random() < 0.3:  # List the children before their parents.
        end = len(rows) + 1
        rows = [(t, s, last and end - last, first and end - first, p)
                for t, s, first, last, p in reversed(rows)]

    return [f"{t} {s} {first} {last} 0 0".split() + [f"{x:+.10e}" for x in p] + ["0.", "0.", f"{at}."]
            for at, (t, s, first, last, p) in enumerate(rows)]


def event_text(particles):
    lines = "".join(" " + " ".join(words) + "\n" for words in particles)
    return f"<event>\n {len(particles)} 1 1.0 91.2 0.0078 0.118\n{lines}</event>\n"


def parents(particles, words):
    first, last = map(int, words[2:4])
    return particles[first - 1:last] if first else []


def ancestors(particles, words):
    found, waiting = set(), [words]
    while waiting:
        for parent in parents(particles, waiting.pop()):
            if parent[-1] not in found:
                found.add(parent[-1])
                waiting.append(parent)
    return found


def nearest(particles, words, kept):
    """Returns the ancestors in `kept` that are reached through no other one."""
    found, waiting = set(), [words]
    while waiting:
        for parent in parents(particles, waiting.pop()):
            if parent[-1] not in found:
                found.add(parent[-1])
                if parent[-1] not in kept:
                    waiting.append(parent)
    return found & kept


def is_writable(particles, kept):
    left = [words for words in particles if words[-1] in kept]
    line_of = {words[-1]: at for at, words in enumerate(left)}
    all_lines = ([line_of[name] for name in nearest(particles, words, kept)] for words in left)
    return all(not lines or max(lines) - min(lines) + 1 == len(lines) for lines in all_lines)


def check(before, after):
    """Returns how many unwanted particles stayed."""
    originals = {words[-1]: words for words in before}
    kept = {words[-1] for words in after}
    assert [words[-1] for words in after] == [name for name in originals if name in kept]
    for words in after:
        original = originals[words[-1]]
        assert words[:2] + words[4:] == original[:2] + original[4:]
        assert ancestors(after, words) == ancestors(before, original) & kept
        assert {parent[-1] for parent in parents(after, words)} == nearest(before, original, kept)

    wanted = {words[-1] for words in before
              if abs(int(words[1])) == 1 or abs(int(words[0])) == KEPT_TYPE}
    groups = (parents(before, words) for words in before)
    one_of_several = {parent[-1] for group in groups if len(group) > 1 for parent in group}
    assert wanted <= kept <= wanted | one_of_several
    assert (kept == wanted) == is_writable(before, wanted)
    return len(kept - wanted)


def place(words):
    stage, type_code = {-9: 0, -1: 1, 1: 3}.get(int(words[1]), 2), int(words[0])
    return (stage, abs(type_code), type_code < 0) if stage >= 2 else (stage,)


def in_standard_order(particles):
    """Returns None if some particle's parents wouldn't be on consecutive lines."""
    ordered = sorted(particles, key=place)
    line_of = {words[-1]: at + 1 for at, words in enumerate(ordered)}
    result = []
    for words in ordered:
        lines = sorted(line_of[parent[-1]] for parent in parents(particles, words)) or [0]
        if lines != list(range(lines[0], lines[-1] + 1)):
            return None
        result.append(words[:2] + [str(lines[0]), str(lines[-1])] + words[4:])
    return result


def rows_of(text):
    return [line.split() for line in text.split("</event>")[0].splitlines()]


count = int(sys.argv[1]) if len(sys.argv) > 1 else 20_000
events = [make_event(rng.randint(0, 12)) for _ in range(count)] + [make_event(3_000)]
torn = 0
with open("large.lhe", "w") as file:
    file.write(PREAMBLE)
    for event in events:
        text = event_text(event)
        if rng.random() < 0.01:
            file.write(text[:rng.randint(1, len(text) - 2)])
            torn += 1
        file.write(text)

run = subprocess.run([os.environ["PROGRAM"], "large.lhe", "-k", str(KEPT_TYPE)],
                     capture_output=True, text=True)
assert run.returncode == 1, run.stderr
assert f"events: {len(events) + torn} read, {len(events)} kept\n  incomplete: {torn}\n" in run.stderr

written = run.stdout.split("<event>\n")[1:]
assert len(written) == len(events)
total_before, total_after, unwanted = 0, 0, 0
for before, text in zip(events, written):
    header, *after = rows_of(text)
    assert int(header[0]) == len(after)
    unwanted += check(before, after)
    total_before += len(before)
    total_after += len(after)

assert total_after < total_before and unwanted > 0
assert (f"particles in kept events: {total_before} read, {total_after} kept\n"
        f"  kept only to preserve ancestry: {unwanted}\n") in run.stderr

sorting = subprocess.run(run.args + ["--sort"], capture_output=True, text=True)
assert sorting.returncode == 1, sorting.stderr

sorted_texts = sorting.stdout.split("<event>\n")[1:]
assert len(sorted_texts) == len(written)
moved, in_order, scattered = 0, 0, 0
for text, sorted_text in zip(written, sorted_texts):
    header, *pruned = rows_of(text)
    expected = in_standard_order(pruned)
    if expected is None or expected == pruned:
        assert sorted_text == text
    else:
        assert rows_of(sorted_text) == [header] + expected
        moved += 1
    in_order += expected == pruned
    scattered += expected is None

assert min(moved, in_order, scattered) > 0
line = f"events not sorted, since a particle's parents wouldn't be on consecutive lines: {scattered}\n"
assert sorting.stderr == run.stderr.replace("the input is cut off", line + "the input is cut off")
