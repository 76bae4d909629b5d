"""Checks the flaws on a cutting map, and the word "Flaw" that labels them.

Points are complex numbers. A box is its top left and bottom right corners, in the page's pixels.
"""
import functools
import itertools
import re

from outlines import edges, trim
from reading import read_rulers

# Half the size of the word with its white edge, in a wide font such as DejaVu Sans Bold.
WORD = 18.5 + 7.5j

# The widest gap between a flaw and a word that's beside it, which leaves room for a ring.
GAP = 11 + 11j


def box_around(middle, reach):
    return middle - reach, middle + reach


def overlap(a, b):
    return all(gap.real > 0 and gap.imag > 0 for gap in (a[1] - b[0], b[1] - a[0]))


def holds(outer, inner):
    return all(gap.real > 0 and gap.imag > 0 for gap in (inner[0] - outer[0], outer[1] - inner[1]))


def box_of(disk):
    return box_around(disk.place(), disk.number("r") * abs(disk.transform.across) * (1 + 1j))


def check_words(cutting_map):
    """No word hides anything. Returns each one's box, with the top left corner of its flaw."""
    [cloth] = cutting_map.of_class("cloth")
    hatched = [mark.corners()[::2] for mark in cutting_map.of_class("flaw")]
    rings = [mark.corners()[::2] for mark in cutting_map.of_class("ring")]
    dots_and_numbers = [box_of(mark) for mark in cutting_map.of_tag("circle")]

    # Each word is drawn twice, and has a tooltip that says whose it is.
    drawn = [box_around(mark.place(), WORD) for mark in cutting_map.marks if mark.text == "Flaw"]
    words = drawn[::2]
    assert words == drawn[1::2]
    owners = [re.match(r"Flaw ([\d.]+),([\d.]+),", title) for title in cutting_map.titles]
    corners = [cloth.transform.apply(complex(*map(float, at.groups()))) for at in owners if at]

    for word, corner in zip(words, corners, strict=True):
        assert all(map(cutting_map.shows, word)), word
        assert not any(overlap(word, mark) for mark in rings + dots_and_numbers), word

        # It may be written on its own flaw, if that shows all around it.
        under = [area for area in hatched if overlap(word, area)]
        assert len(under) <= 1, word
        assert all(abs(area[0] - corner) < 1e-6 and holds(area, word) for area in under), word

    assert not any(overlap(a, b) for a, b in itertools.combinations(words, 2)), words
    return list(zip(words, corners))


def check_flaws(quilt):
    """No cut has any of a flaw in it, and the map marks the part of each that's on the cloth."""
    cutting_map, cloth = quilt.cutting_map, quilt.cloth
    on_cloth = []
    for across, down, width, length in quilt.flaws:
        right, bottom = min(across + width, cloth.real), min(down + length, cloth.imag)
        if across < right and down < bottom:
            corners = (across, down), (right, down), (right, bottom), (across, bottom)
            on_cloth.append([complex(round(x, 4), round(y, 4)) for x, y in corners])

    for flaw, cut in itertools.product(on_cloth, quilt.cuts):
        assert not functools.reduce(trim, edges(cut), flaw), (flaw, cut)

    measure = read_rulers(cutting_map, cloth)
    words = check_words(cutting_map)
    rings = [mark.corners() for mark in cutting_map.of_class("ring")]
    for mark in cutting_map.of_class("flaw"):
        on_cloth.remove([measure(corner) for corner in mark.corners()])
        first, _, last, _ = mark.corners()
        middle = (first + last) / 2
        assert cutting_map.top_mark(middle).attributes["fill"] == "url(#flaw)"

        # There's no room to label a flaw that's inside another.
        is_inside = sum(bool(other.paint_at(middle)) for other in cutting_map.of_class("flaw")) > 1
        assert is_inside or any(
            abs(corner - first) < 1e-6 and overlap(word, (first - GAP, last + GAP))
            for word, corner in words
        ), middle

        # The flaw, or else a ring around it, is at least 7 pixels each way.
        around = [end - start for start, _, end, _ in rings if abs(start + end - 2 * middle) < 1e-6]
        assert any(min(size.real, size.imag) >= 7 for size in [last - first, *around]), middle
    assert not on_cloth, on_cloth
