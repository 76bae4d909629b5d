#!/usr/bin/env python3
"""Runs the built program with --stack, and measures the rules in its pictures and its list."""
import itertools
import re

from colors import check_rosettes, check_scores
from program import FLAWS, GARDEN, LOPSIDED, STRIPE
from reading import Quilt, badges, read_rulers, sixes
from rules import check_any_plan, check_hexagon, drawn_side


def ends(listing, what):
    return [float(end) for end in re.search(f"{what} end at (.*?) in", listing)[1].split(",")]


def tip_corner(triangle):
    offset = triangle[0] - sum(triangle) / 3
    if abs(offset.real) < 1e-6:
        return "top" if offset.imag < 0 else "bottom"
    return "left" if offset.real < 0 else "right"


def check_piles(listing, blocks, cuts, height):
    """A quilter who follows the list with a 60° ruler makes the cuts that are on the map."""
    layers, strips = [0] + ends(listing, "Layers"), [0] + ends(listing, "Strips")
    half_side = height / 3 ** 0.5
    for (_, strip, triangle, corner, _), pile in zip(blocks, sixes(cuts), strict=True):
        strip, triangle = int(strip), int(triangle)
        top, bottom = strips[strip - 1:strip + 1]
        point, base = (top, bottom) if triangle % 2 else (bottom, top)
        for (start, end), cut in zip(itertools.pairwise(layers), pile, strict=True):
            assert tip_corner(cut) == corner and start + bottom <= end, cut
            from_left = sorted(cut, key=lambda place: place.real)
            for step, y, place in zip((-1, 0, 1), (base, point, base), from_left):
                assert abs(complex((triangle + step) * half_side, start + y) - place) < 0.0002, cut


def check_bands(listing, cutting_map, cloth):
    """The map outlines and numbers every layer and strip, where the list says that they are."""
    layers = list(itertools.pairwise([0] + ends(listing, "Layers")))
    strips = list(itertools.pairwise([0] + ends(listing, "Strips")))
    measure = read_rulers(cutting_map, cloth)
    layer_tops = [top for top, _ in layers]
    for kind, starts, bands in ("Layer", [0], layers), ("Strip", layer_tops, strips):
        listed = itertools.product(starts, enumerate(bands, 1))
        labels = [mark for mark in cutting_map.marks if mark.text.startswith(kind)]
        drawn = zip(cutting_map.of_class(kind.lower()), labels, listed, strict=True)
        for outline, label, (start, (number, (top, end))) in drawn:
            assert all(cutting_map.shows(corner) for corner in outline.corners())
            first, _, last, _ = map(measure, outline.corners())
            assert (first, last.imag) == (1j * (start + top), start + end), (kind, number)
            place = measure(label.place())
            assert label.text == f"{kind} {number}"
            assert cloth.real < place.real < last.real and first.imag < place.imag < last.imag


def check_gallery(gallery, blocks, pieces, size):
    """Each block is beside two smaller ones made of the same pieces, and all are labeled."""
    drawn = sixes(gallery.of_class("piece"))
    middles = [rosette[0].corners()[0] for rosette in drawn]
    radii = [abs(rosette[0].corners()[1] - rosette[0].corners()[0]) for rosette in drawn]
    assert len(drawn) == 3 * len(blocks)
    for a, b in itertools.combinations(range(len(drawn)), 2):
        assert abs(middles[a] - middles[b]) > radii[a] + radii[b], (a, b)

    def nearest(place):
        assert gallery.shows(place)
        return min(range(len(drawn)), key=lambda at: abs(middles[at] - place) - radii[at])

    labels = [set() for _ in drawn]
    for mark in gallery.of_tag("text")[3:]:  # The first three are the page's heading.
        labels[nearest(mark.place())].add(mark.text)

    for index, (number, strip, triangle, _, scores) in enumerate(blocks):
        chosen, pile = 3 * index, sixes(pieces)[index]
        place = f"strip {strip}, triangle {triangle}"
        choices = [[piece[turn:] + piece[:turn] for piece in pile] for turn in range(3)]
        for at in range(chosen, chosen + 3):
            outlines = [piece.outline() for piece in drawn[at]]
            choices.remove(outlines)
            check_hexagon(drawn[at], size)
            assert all(gallery.shows(corner) for piece in drawn[at] for corner in piece.corners())
            corner = f"{tip_corner(outlines[0])} corner"
            if at == chosen:
                assert outlines == pile
                assert labels[at] == {number, scores, f"{place}, {corner}"}
            else:
                assert labels[at] == {corner} and radii[at] < radii[chosen] / 2
                assert middles[chosen] == min(middles[::3], key=lambda to: abs(to - middles[at]))


def check(path, flaws=(), **options):
    """Returns how many blocks there are."""
    quilt = Quilt(path, flaws, stack=True, **options)
    check_any_plan(quilt)

    listing, gallery, cutting_map = quilt.listing, quilt.gallery, quilt.cutting_map
    blocks = re.findall(r"Block (\d+), strip (\d+), triangle (\d+), (\w+) corner: (.*)", listing)
    check_piles(listing, blocks, quilt.cuts, options["height"])
    check_bands(listing, cutting_map, quilt.cloth)
    check_gallery(gallery, blocks, quilt.pieces, drawn_side(options))
    numbers = [label.text for _, label in badges(cutting_map)]
    assert sixes(numbers) == [[number] * 6 for number, *_ in blocks]

    check_rosettes(gallery, [mark.outline() for mark in gallery.of_class("piece")], quilt.fabric)
    check_scores(quilt, cutting_map)
    return len(blocks)


assert check(LOPSIDED, yards=2, width=20, height=3.75, seam=0.25, blocks=11) == 11

assert check(STRIPE, FLAWS, yards=2, width=42, height=3, seam=0.25, blocks=40) == 40

# A whole bolt, cut until it runs out.
assert check(GARDEN, yards=15, width=42, height=6, seam=0.375, blocks=3000) == 154

# The largest cloth, with the smallest triangles and with huge ones.
assert check(STRIPE, yards=250, width=9000, height=0.25, seam=0, blocks=3) == 3
assert check(STRIPE, yards=250, width=9000, height=1400, seam=100, blocks=12) == 10
