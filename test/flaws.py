"""Checks the flaws on a cutting map."""
import functools
import itertools

from outlines import edges, trim
from reading import badges, read_rulers


def check_flaws(quilt):
    """No cut has any of a flaw in it, and the map marks the part of each that's on the cloth."""
    cutting_map, cloth = quilt.cutting_map, quilt.cloth
    on_cloth = []
    for across, down, width, length in quilt.flaws:
        right, bottom = min(across + width, cloth.real), min(down + length, cloth.imag)
        if across < right and down < bottom:
            corners = (across, down), (right, down), (right, bottom), (across, bottom)
            on_cloth.append([complex(round(x, 4), round(y, 4)) for x, y in corners])

    for flaw, cut in itertools.product(on_cloth, quilt.cuts):
        assert not functools.reduce(trim, edges(cut), flaw), (flaw, cut)

    measure = read_rulers(cutting_map, cloth)
    labels = [mark.place() for mark in cutting_map.marks if mark.text == "Flaw"]
    rings = [mark.corners() for mark in cutting_map.of_class("ring")]
    for mark in cutting_map.of_class("flaw"):
        on_cloth.remove([measure(corner) for corner in mark.corners()])
        first, _, last, _ = mark.corners()
        middle = (first + last) / 2
        assert cutting_map.top_mark(middle).attributes["fill"] == "url(#flaw)"

        # There's no room to label a flaw that's inside another.
        is_inside = sum(bool(other.paint_at(middle)) for other in cutting_map.of_class("flaw")) > 1
        assert is_inside or any(
            first.real - 30 < label.real < last.real + 30
            and first.imag - 20 < label.imag < last.imag + 20
            and cutting_map.shows(label) for label in labels
        ), middle

        # The flaw, or else a ring around it, is at least 7 pixels each way.
        around = [end - start for start, _, end, _ in rings if abs(start + end - 2 * middle) < 1e-6]
        assert any(min(size.real, size.imag) >= 7 for size in [last - first, *around]), middle
    assert not on_cloth, on_cloth

    for label, (_, number) in itertools.product(labels, badges(cutting_map)):
        offset = label - number.place()
        assert abs(offset.real) > 20 or abs(offset.imag) > 12, number.text
