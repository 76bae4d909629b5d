#!/usr/bin/env python3
"""Runs the built program, and checks that the word "Flaw" hides nothing on its maps.

Points are complex numbers, in the page's pixels. A box is its top left and bottom right corners.
"""
import itertools
import os
import subprocess

from pictures import GARDEN, arguments
from viewer import Picture

# Half the size of the word with its white edge, in a wide font such as DejaVu Sans Bold.
WORD = 18.5 + 7.5j


def box_around(middle, reach):
    return middle - reach, middle + reach


def overlap(a, b):
    return all(gap.real > 0 and gap.imag > 0 for gap in (a[1] - b[0], b[1] - a[0]))


def check(options, flaws):
    """Returns how many flaws are labeled."""
    command = [os.environ["PROGRAM"], GARDEN, "quilt", *options.split(), *arguments({}, flaws)]
    subprocess.run(command, check=True, capture_output=True)
    cutting_map = Picture("quilt/cutting-map.svg")
    words = {box_around(mark.place(), WORD) for mark in cutting_map.marks if mark.text == "Flaw"}
    hatched = [mark.corners()[::2] for mark in cutting_map.of_class("flaw")]
    dots_and_numbers = [
        box_around(mark.place(), mark.number("r") * abs(mark.transform.across) * (1 + 1j))
        for mark in cutting_map.of_tag("circle")
    ]
    for word, mark in itertools.product(words, hatched + dots_and_numbers):
        assert not overlap(word, mark), (options, flaws, word, mark)
    return len(words)


assert check("--yards 2 --size 4", [(10, 10, 0.375, 0.375), (10, 10.625, 0.375, 0.375)]) == 2
assert check("--yards 2 --size 4", [(20.25, 2.1, 0.0313, 0.0313)]) == 1

# Wherever the scores put a sampled run's cuts, this pinhole is just above a stack's dot.
assert check("--yards 2 --height 3 --stack", [(5.2, 11.7, 0.0313, 0.0313)]) == 1
