#!/usr/bin/env python3
"""Runs the built program without --stack, and measures the rules in its pictures and its list."""
import itertools
import re

from colors import check_colors, check_rosettes, check_scores
from outlines import depth, edges
from program import FLAWS, GARDEN, LOPSIDED, STRIPE
from reading import Quilt, badges, sixes
from rules import check_any_plan, check_hexagon, drawn_side
from viewer import points, rotation


def check_corners(listing, cuts, pieces):
    """The list gives the corners of the cuts that are on the map."""
    listed = [points(line) for line in listing.splitlines() if line.startswith(" ")]
    assert len(cuts) == len(pieces) == len(listed) == 6 * listing.count("\nBlock ")
    for cut, line in zip(cuts, listed):
        assert all(abs(a - b) < 0.001 for a, b in zip(cut, line)), line


def check_gallery(gallery, pieces, size):
    """The gallery is made of the map's pieces, and no block is off the page or under another."""
    drawn = gallery.of_class("piece")
    assert [piece.outline() for piece in drawn] == pieces
    assert all(gallery.shows(corner) for piece in drawn for corner in piece.corners())
    for block in sixes(drawn):
        check_hexagon(block, size)
    for a, b in itertools.combinations([piece.corners() for piece in drawn[::6]], 2):
        assert abs(a[0] - b[0]) > abs(a[1] - a[0]) + abs(b[1] - b[0]), (a, b)


def check_labels(listing, gallery, cutting_map):
    """A block has the same number, color and scores wherever they're shown."""
    headings = re.findall(r"^Block (\d+), turned (\d+)°: (.*)\n(?: .*\n){6}", listing, re.M)
    middles = [piece.corners()[0] for piece in gallery.of_class("piece")[::6]]
    captions = [mark for mark in gallery.marks if mark.text.startswith("contrast")]
    drawn = cutting_map.of_class("cut"), cutting_map.of_class("piece"), badges(cutting_map)
    on_map = sixes(list(zip(*drawn, strict=True)))

    blocks = zip(headings, badges(gallery), captions, on_map, strict=True)
    for index, ((number, angle, scores), (disk, label), caption, cuts) in enumerate(blocks):
        assert label.text == number == str(index + 1) and caption.text == scores, number
        for place in label.place(), caption.place():
            assert gallery.shows(place), number
            assert min(middles, key=lambda middle: abs(middle - place)) == middles[index], number

        for cut, piece, (cut_disk, cut_label) in cuts:
            assert cut_label.text == number, (cut_label.text, number)
            assert all(depth(cut_label.place(), edge) > 0 for edge in edges(piece.corners()))
            assert cut.attributes["fill"] == cut_disk.attributes["fill"] == disk.attributes["fill"]
            _, second, third = cut.corners()
            assert abs((second - third) / abs(second - third) - rotation(int(angle))) < 0.001, angle


def check(path, flaws=(), **options):
    """Returns how many blocks there are."""
    quilt = Quilt(path, flaws, **options)
    check_any_plan(quilt)
    check_corners(quilt.listing, quilt.cuts, quilt.pieces)
    check_gallery(quilt.gallery, quilt.pieces, drawn_side(options))
    check_labels(quilt.listing, quilt.gallery, quilt.cutting_map)

    cutting_map, cloth = quilt.cutting_map, quilt.cloth
    [faded] = cutting_map.of_class("cloth")
    check_colors(cutting_map, faded, [0, cloth.real, cloth], quilt.fabric, slice(None))
    check_rosettes(cutting_map, quilt.pieces, quilt.fabric)
    check_scores(quilt, quilt.gallery)
    return len(quilt.cuts) // 6


assert check(GARDEN, yards=2, width=42, size=4, seam=0.25, blocks=12) == 12
assert check(LOPSIDED, yards=2.5, width=40.5, size=3.5, seam=0.5, blocks=12) == 12
assert check(STRIPE, yards=1, width=42, height=3.75, seam=0.25, blocks=3) == 3

# Flawed cloth, cut until it runs out.
assert 12 < check(GARDEN, FLAWS, yards=2, width=42, size=3, seam=0.25, blocks=100) < 100

# A lone pinhole, on a small piece of cloth.
pinhole = [(20, 5, 0.0001, 0.0001)]
assert check(STRIPE, pinhole, yards=0.5, width=24, size=2, seam=0.25, blocks=4) == 4

# Cuts that are larger than the repeat, until the cloth runs out.
assert 1 < check(STRIPE, yards=3, width=44, size=7.5, seam=0.375, blocks=100) < 100

# A whole bolt, cut until it runs out.
assert 300 < check(GARDEN, yards=15, width=42, size=2, seam=0.25, blocks=3000) < 3000

# The largest cloth, with the smallest triangles and with huge ones.
assert check(STRIPE, yards=250, width=9000, size=0.25, seam=0, blocks=50) == 50
assert check(GARDEN, yards=250, width=9000, size=1000, seam=300, blocks=1) == 1
