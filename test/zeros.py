#!/usr/bin/env python3
"""Runs the built program on files with a long stretch of zero bytes. Each has to take under 50 MB,
from a file and from a pipe, and give just the answer that one zero byte would.
"""
import os
import subprocess

MB = 1_000_000
PREAMBLE = b"<LesHouchesEvents>\n<init>\n2212 2212 6500 6500\n</init>\n"
EVENT = b"<event>\n2 1 1 1 1 1\n23 -1 0 0 0 0 0 0 0 9 9 0 9\n23 1 1 0 0 0 0 0 0 9 9 0 9\n</event>\n"
END = b"</LesHouchesEvents>\n"


def slim(before, zeros, after, is_piped):
    """Returns the exit code, the output and the messages."""
    with open("in.lhe", "wb") as file:  # The zeros are a hole, which takes no disk.
        file.write(before)
        file.truncate(len(before) + zeros)
        file.seek(0, os.SEEK_END)
        file.write(after)

    command = 'cat in.lhe | "$PROGRAM"' if is_piped else '"$PROGRAM" in.lhe'
    shell = subprocess.Popen(f"{command} > out 2> err", shell=True)
    _, status, usage = os.wait4(shell.pid, 0)
    shell.returncode = os.waitstatus_to_exitcode(status)
    peak = usage.ru_maxrss * 1024
    assert peak < 50 * MB, f"{zeros // MB} MB of zeros after {before[-20:]} took {peak // MB} MB"
    with open("out", "rb") as out, open("err", "rb") as err:
        return shell.returncode, out.read(), err.read()


def check(before, zeros, after):
    expected = slim(before, 1, after, is_piped=False)
    for is_piped in False, True:
        assert slim(before, zeros, after, is_piped) == expected, (before, after)
    return expected


torn = PREAMBLE + EVENT + EVENT[:30]
assert check(torn, 1_000 * MB, b"")[:2] == (1, PREAMBLE + EVENT + END)
assert check(torn, 1_000 * MB, EVENT + END)[:2] == (1, PREAMBLE + EVENT + EVENT + END)
assert check(PREAMBLE + EVENT + END, 1_000 * MB, b"")[:2] == (1, PREAMBLE + EVENT + END)

# At the start, in the middle and at the end of every kind of line, from the > of </init> on.
whole = PREAMBLE + b"<!-- a\nb -->\n" + EVENT + b"# c\n" + EVENT + END + b"<!-- d -->\n"
start = len(PREAMBLE)
places = [start - 1, len(whole)]
for line in whole[start:].splitlines():
    places += [start, start + len(line) // 2, start + len(line)]
    start += len(line) + 1

for at in places:
    check(whole[:at], 60 * MB, whole[at:])
