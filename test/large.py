#!/usr/bin/env python3
"""Runs the built program on 1024 by 1024 pictures, and checks each cleaned copy against the report."""
import os
import random
import re
import subprocess

SIZE = 1024
random.seed(1)


def noise():
    return {(x, y) for y in range(SIZE) for x in range(SIZE) if random.random() < 0.3}


def shaky_lines():
    ink = set()
    for start in range(-SIZE, SIZE, 16):
        y = start
        for x in range(SIZE):
            if random.random() < 0.4:
                if random.random() < 0.2:
                    ink.add((x, y))  # This doubles the corner.
                y += 1
            ink.add((x, y))
    return {(x, y) for x, y in ink if 0 <= y < SIZE}


def hatching():
    """Each stroke has a wobble that can't be mended until its neighbor's has been."""
    rows = [y for y, size in enumerate((2, 2, 4, 1, 1, 2, 2, 2)) for _ in range(size)]
    lefts, tops = range(0, SIZE - 16, 18), range(0, SIZE - 8, 3)
    return {(left + x, top + y) for left in lefts for top in tops for x, y in enumerate(rows)}


def uneven_hatching():
    """The strokes are upright, and every other one begins a pixel lower."""
    columns = [x for x, size in enumerate((2, 2, 2, 2, 4, 1, 1, 2, 2, 2, 2, 2)) for _ in range(size)]
    tops, strokes = range(0, SIZE - 26, 26), range(337)
    return {(3 * at + x, top + y) for top in tops for at in strokes for y, x in enumerate(columns) if y >= at % 2}


def piece_count(ink):
    left, count = set(ink), 0
    while left:
        count += 1
        waiting = [left.pop()]
        while waiting:
            x, y = waiting.pop()
            near = left & {(x + dx, y + dy) for dx in (-1, 0, 1) for dy in (-1, 0, 1)}
            left -= near
            waiting.extend(near)
    return count


def as_text(ink):
    rows = ("".join("#" if (x, y) in ink else "." for x in range(SIZE)) for y in range(SIZE))
    return "\n".join(rows) + "\n"


for drawn in (noise(), shaky_lines(), hatching()):
    with open("in", "w") as file:
        file.write(as_text(drawn))
    command = [os.environ["PROGRAM"], "in", "-o", "clean"]
    report = subprocess.check_output(command, text=True, timeout=60)

    edits = re.findall(r"^  (?:move|erase) \((\d+),(\d+)\)(?: to \((\d+),(\d+)\))?$", report, re.M)
    assert len(edits) > 1000, len(edits)
    cleaned = set(drawn)
    for x, y, new_x, new_y in edits:
        cleaned.remove((int(x), int(y)))
        if new_x:
            cleaned.add((int(new_x), int(new_y)))

    with open("clean") as file:
        assert file.read() == as_text(cleaned), "the copy isn't what the report lists"
    assert piece_count(cleaned) == piece_count(drawn), "a stroke was broken or joined"


def shaded(ink):
    """Two shades of ink, on bands of paint with scattered highlights and blanks."""
    def color(x, y):
        if (x, y) in ink:
            return "kb"[x // 5 % 2]
        return random.choice("w.") if random.random() < 0.1 else "gh#"[y // 3 % 3]

    return [[color(x, y) for x in range(SIZE)] for y in range(SIZE)]


def rows_as_text(rows):
    return "".join("".join(row) + "\n" for row in rows)


rows = shaded(shaky_lines())
with open("in", "w") as file:
    file.write(rows_as_text(rows))
command = [os.environ["PROGRAM"], "in", "-o", "clean", "--ink", "kb", "--lock", "1023,255,0,0"]
report = subprocess.check_output(command, text=True, timeout=60)
assert "spoil the paint" in report and "cover a locked cell" in report

pattern = r"^  (?:move|erase) \((\d+),(\d+)\)(?: to \((\d+),(\d+)\))?, leaving (\S+)$"
edits = re.findall(pattern, report, re.M)
assert len(edits) > 1000, len(edits)
locked = rows_as_text(rows[:256])
for x, y, new_x, new_y, left in edits:
    if new_x:
        rows[int(new_y)][int(new_x)] = rows[int(y)][int(x)]
    rows[int(y)][int(x)] = "." if left == "blank" else left

with open("clean") as file:
    copy = file.read()
assert copy == rows_as_text(rows), "the colored copy isn't what the report lists"
assert copy.startswith(locked), "a locked cell changed"


def edits_made(*options, seconds=60):
    """Returns the changes of each edit that's suggested, as (from, to) or (from,)."""
    command = [os.environ["PROGRAM"], "in", "-o", "clean", *options]
    report = subprocess.check_output(command, text=True, timeout=seconds)

    def cells(line):
        return tuple((int(x), int(y)) for x, y in re.findall(r"\((\d+),(\d+)\)", line))

    blocks = re.findall(r"(?:^  (?:move|erase) .*\n)+", report, re.M)
    return [tuple(map(cells, block.splitlines())) for block in blocks]


for drawn in (shaky_lines(), hatching()):
    with open("in", "w") as file:
        file.write(as_text(drawn))
    suggested = edits_made()
    skipped = suggested[100::101]
    made = edits_made(*("--skip=%d,%d" % edit[-1][0] for edit in skipped))
    assert len(made) > 1000, len(made)
    assert set(made) <= set(suggested) - set(skipped), "an edit was skipped, or wasn't suggested"

    changes = [change for edit in made for change in edit]
    cleaned = drawn - {change[0] for change in changes} | {to for change in changes for to in change[1:]}
    with open("clean") as file:
        assert file.read() == as_text(cleaned), "with skips, the copy isn't what the report lists"
    assert piece_count(cleaned) == piece_count(drawn), "a skip left a stroke broken or joined"

with open("in", "w") as file:
    file.write(as_text(uneven_hatching()))
assert len(edits_made(seconds=30)) == 13143, "a stroke of the hatching wasn't mended"
