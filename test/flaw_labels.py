#!/usr/bin/env python3
"""Runs the built program, and checks that the word "Flaw" hides nothing on its maps."""
import random

import program
from flaws import box_of, check_words, overlap
from program import CUTTING_MAP, GARDEN
from reading import Quilt, badges
from viewer import Picture


def check(flaws, **options):
    """Returns how many flaws are labeled."""
    print(flaws, options)  # If a check fails, the last line says which run it was.
    program.run(GARDEN, flaws, **options)
    cutting_map = Picture(CUTTING_MAP)
    [cloth] = cutting_map.of_class("cloth")
    assert len(cutting_map.of_class("flaw")) == len(flaws)
    sizes = [min(width, length, cloth.number("width") - x) for x, _, width, length in flaws]
    assert len(cutting_map.of_class("ring")) == 2 * sum(size < 1 / 3 for size in sizes)
    return len(check_words(cutting_map))


def check_word_makes_way_for_a_number():
    """A block's number is just below a pinhole, where its word would otherwise go.

    The scores can't move a stack's numbers, and on plain cloth they can't move its dots either.
    """
    plain = program.write_print("repeat 8x8\n")

    def word_for_pinhole(down):
        pinhole = (0.5, down, 0.0001, 0.0001)
        quilt = Quilt(plain, [pinhole], yards=2, width=24, height=2, blocks=4, stack=True)
        [(word, corner)] = check_words(quilt.cutting_map)
        return quilt.cutting_map, word, corner

    # The first pinhole is in bare cloth, and the other is beside the second layer's first cut.
    _, free_word, free_corner = word_for_pinhole(4.6)
    cutting_map, word, corner = word_for_pinhole(8.6)
    usual = [point - free_corner + corner for point in free_word]
    [in_the_way] = [disk for disk in cutting_map.of_tag("circle") if overlap(usual, box_of(disk))]
    assert in_the_way in [disk for disk, _ in badges(cutting_map)]
    assert in_the_way.place().imag > corner.imag and not overlap(word, box_of(in_the_way))


def draw_flaws(rng):
    """Pinholes, creases and stains, which crowd each other, the cuts and the cloth's edges."""
    spread = rng.choice([2, 8, 20])
    sizes = [[0.03, 0.375, 1, 2, 30], [0.03, 0.375, 1, 2]]
    return [
        (*(rng.randrange(8 * spread) / 8 for _ in "xy"), *map(rng.choice, rng.sample(sizes, 2)))
        for _ in range(rng.randint(1, 8))
    ]


assert check([(10, 10, 0.375, 0.375), (10, 10.625, 0.375, 0.375)], yards=2, size=4) == 2
assert check([(20.25, 2.1, 0.0313, 0.0313)], yards=2, size=4) == 1

# Wherever the scores put a sampled run's cuts, this pinhole is just above a stack's dot.
assert check([(5.2, 11.7, 0.0313, 0.0313)], yards=2, height=3, stack=True) == 1

# A stain's word makes way for a pinhole in its middle, and the pinhole's has no room.
assert check([(10, 10, 6, 6), (13, 13, 0.03, 0.03)], yards=2, size=4) == 1

check_word_makes_way_for_a_number()

for seed in range(60):
    for kind in dict(size=2, samples=50), dict(height=1.5, stack=True):
        check(draw_flaws(random.Random(seed)), yards=8, width=20, **kind)
