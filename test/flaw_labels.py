#!/usr/bin/env python3
"""Runs the built program, and checks that the word "Flaw" hides nothing on its maps.

Points are complex numbers, in the page's pixels. A box is its top left and bottom right corners.
"""
import itertools
import random
import re

import program
from program import CUTTING_MAP, GARDEN
from viewer import Picture

# Half the size of the word with its white edge, in a wide font such as DejaVu Sans Bold.
WORD = 18.5 + 7.5j


def box_around(middle, reach):
    return middle - reach, middle + reach


def overlap(a, b):
    return all(gap.real > 0 and gap.imag > 0 for gap in (a[1] - b[0], b[1] - a[0]))


def holds(outer, inner):
    return all(gap.real > 0 and gap.imag > 0 for gap in (inner[0] - outer[0], outer[1] - inner[1]))


def check(flaws, **options):
    """Returns how many flaws are labeled."""
    command = program.run(GARDEN, flaws, **options).args
    cutting_map = Picture(CUTTING_MAP)
    [cloth] = cutting_map.of_class("cloth")

    # Each word is drawn twice, and has a tooltip that says whose it is.
    places = [mark.place() for mark in cutting_map.marks if mark.text == "Flaw"][::2]
    owners = re.findall(r"<title>Flaw ([\d.]+),([\d.]+),", CUTTING_MAP.read_text(encoding="utf-8"))
    words = [box_around(place, WORD) for place in places]
    hatched = [mark.corners()[::2] for mark in cutting_map.of_class("flaw")]
    rings = [mark.corners()[::2] for mark in cutting_map.of_class("ring")]
    dots_and_numbers = [
        box_around(mark.place(), mark.number("r") * abs(mark.transform.across) * (1 + 1j))
        for mark in cutting_map.of_tag("circle")
    ]
    assert len(hatched) == len(flaws), command
    sizes = [min(width, length, cloth.number("width") - x) for x, _, width, length in flaws]
    assert len(rings) == 2 * sum(size < 1 / 3 for size in sizes), command

    for word, (across, down) in zip(words, owners, strict=True):
        assert all(map(cutting_map.shows, word)), command
        assert not any(overlap(word, mark) for mark in rings + dots_and_numbers), (command, word)

        # It may be written on its own flaw, if that shows all around it.
        corner = cloth.transform.apply(complex(float(across), float(down)))
        under = [area for area in hatched if overlap(word, area)]
        assert len(under) <= 1, (command, word)
        assert all(abs(area[0] - corner) < 1e-6 and holds(area, word) for area in under), command

    assert not any(overlap(a, b) for a, b in itertools.combinations(words, 2)), command
    return len(words)


def draw_flaws(rng):
    """Pinholes, creases and stains, which crowd each other, the cuts and the cloth's edges."""
    spread = rng.choice([2, 8, 20])
    sizes = [[0.03, 0.375, 1, 2, 30], [0.03, 0.375, 1, 2]]
    return [
        (*(rng.randrange(8 * spread) / 8 for _ in "xy"), *map(rng.choice, rng.sample(sizes, 2)))
        for _ in range(rng.randint(1, 8))
    ]


assert check([(10, 10, 0.375, 0.375), (10, 10.625, 0.375, 0.375)], yards=2, size=4) == 2
assert check([(20.25, 2.1, 0.0313, 0.0313)], yards=2, size=4) == 1

# Wherever the scores put a sampled run's cuts, this pinhole is just above a stack's dot.
assert check([(5.2, 11.7, 0.0313, 0.0313)], yards=2, height=3, stack=True) == 1

# A stain's word makes way for a pinhole in its middle, and the pinhole's has no room.
assert check([(10, 10, 6, 6), (13, 13, 0.03, 0.03)], yards=2, size=4) == 1

for seed in range(60):
    for kind in dict(size=2, samples=50), dict(height=1.5, stack=True):
        check(draw_flaws(random.Random(seed)), yards=8, width=20, **kind)
