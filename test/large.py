#!/usr/bin/env python3
"""Runs the built program on 1024 by 1024 pictures, and checks each cleaned copy against the report.

Ink is a set of (x, y), and an image is a list of rows, each a list of characters.
"""
import os
import random
import re
import subprocess
from collections import namedtuple

SIZE = 1024

# `to` is None if the pixel is erased, and `left` is None if the report doesn't say what it leaves.
Change = namedtuple("Change", "pixel to left")

# `edits` has a tuple of changes for each edit that wasn't rejected.
Outcome = namedtuple("Outcome", "report edits copy")


def noise():
    return {(x, y) for y in range(SIZE) for x in range(SIZE) if random.random() < 0.3}


def shaky_lines():
    ink = set()
    for start in range(-SIZE, SIZE, 16):
        y = start
        for x in range(SIZE):
            if random.random() < 0.4:
                if random.random() < 0.2:
                    ink.add((x, y))  # This doubles the corner.
                y += 1
            ink.add((x, y))
    return {(x, y) for x, y in ink if 0 <= y < SIZE}


def hatching():
    """Each stroke has a wobble that can't be mended until its neighbor's has been."""
    rows = [y for y, size in enumerate((2, 2, 4, 1, 1, 2, 2, 2)) for _ in range(size)]
    lefts, tops = range(0, SIZE - 16, 18), range(0, SIZE - 8, 3)
    return {(left + x, top + y) for left in lefts for top in tops for x, y in enumerate(rows)}


def uneven_hatching():
    """The strokes are upright, and every other one begins a pixel lower."""
    columns = [x for x, size in enumerate((2, 2, 2, 2, 4, 1, 1, 2, 2, 2, 2, 2)) for _ in range(size)]
    tops, strokes = range(0, SIZE - 26, 26), range(337)
    return {(3 * at + x, top + y) for top in tops for at in strokes for y, x in enumerate(columns) if y >= at % 2}


def plain(ink):
    return [["#" if (x, y) in ink else "." for x in range(SIZE)] for y in range(SIZE)]


def shaded(ink):
    """Two shades of ink, on bands of paint with scattered highlights and blanks."""
    def color(x, y):
        if (x, y) in ink:
            return "kb"[x // 5 % 2]
        return random.choice("w.") if random.random() < 0.1 else "gh#"[y // 3 % 3]

    return [[color(x, y) for x in range(SIZE)] for y in range(SIZE)]


def as_text(image):
    return "".join("".join(row) + "\n" for row in image)


def read_change(line):
    pattern = r"  (?:move|erase) \((\d+),(\d+)\)(?: to \((\d+),(\d+)\))?(?:, leaving (\S+))?"
    x, y, new_x, new_y, left = re.fullmatch(pattern, line).groups()
    to = (int(new_x), int(new_y)) if new_x else None
    return Change((int(x), int(y)), to, "." if left == "blank" else left)


def run(image, *options, seconds=60):
    with open("in", "w") as file:
        file.write(as_text(image))
    command = [os.environ["PROGRAM"], "in", "-o", "clean", *options]
    report = subprocess.check_output(command, text=True, timeout=seconds)

    blocks = re.findall(r"(?:^  (?:move|erase) .*\n)+", report, re.M)
    edits = [tuple(map(read_change, block.splitlines())) for block in blocks]
    assert len(edits) > 1000, f"{len(edits)} edits are too few to show much"
    with open("clean") as file:
        return Outcome(report, edits, file.read())


def piece_count(ink):
    left, count = set(ink), 0
    while left:
        count += 1
        waiting = [left.pop()]
        while waiting:
            x, y = waiting.pop()
            near = left & {(x + dx, y + dy) for dx in (-1, 0, 1) for dy in (-1, 0, 1)}
            left -= near
            waiting.extend(near)
    return count


def expect_clean_copy(drawn, outcome):
    """The copy of a picture in one ink has just the listed changes, and as many pieces."""
    cleaned = set(drawn)
    for edit in outcome.edits:
        for pixel, to, left in edit:
            assert left is None, "a color is named without --ink"
            cleaned.remove(pixel)
            if to:
                cleaned.add(to)

    assert outcome.copy == as_text(plain(cleaned)), "the copy isn't what the report lists"
    assert piece_count(cleaned) == piece_count(drawn), "a stroke was broken or joined"


def test_one_ink():
    for drawn in (noise(), shaky_lines(), hatching()):
        expect_clean_copy(drawn, run(plain(drawn)))


def test_colors_with_a_lock():
    image = shaded(shaky_lines())
    outcome = run(image, "--ink", "kb", "--lock", "1023,255,0,0")
    assert "spoil the paint" in outcome.report and "cover a locked cell" in outcome.report
    assert outcome.copy.startswith(as_text(image[:256])), "a locked cell changed"

    for edit in outcome.edits:
        for (x, y), to, left in edit:
            if to:
                image[to[1]][to[0]] = image[y][x]
            image[y][x] = left
    assert outcome.copy == as_text(image), "the colored copy isn't what the report lists"


def test_skips():
    for drawn in (shaky_lines(), hatching()):
        image = plain(drawn)
        suggested = run(image).edits
        skipped = suggested[100::101]
        outcome = run(image, *("--skip=%d,%d" % edit[-1].pixel for edit in skipped))
        allowed = set(suggested) - set(skipped)
        assert set(outcome.edits) <= allowed, "an edit was skipped, or wasn't suggested"
        expect_clean_copy(drawn, outcome)


def test_uneven_hatching_in_good_time():
    outcome = run(plain(uneven_hatching()), seconds=30)
    assert len(outcome.edits) == 13143, "a stroke of the hatching wasn't mended"


random.seed(1)
test_one_ink()
test_colors_with_a_lock()
test_skips()
test_uneven_hatching_in_good_time()
