"""Measures the rules that sampled runs and stacks share. Points are complex numbers, in inches."""
import itertools

from colors import check_allowances
from flaws import check_flaws
from outlines import depth, edges
from reading import sixes
from viewer import rotation


def check_any_plan(quilt):
    check_cuts(quilt)
    check_flaws(quilt)
    check_summary(quilt)
    check_allowances(quilt)


def check_cuts(quilt):
    """The cuts lie on the cloth, have their allowances, don't overlap, and match in sixes."""
    cuts, options = quilt.cuts, quilt.options
    for cut, piece in zip(cuts, quilt.pieces, strict=True):
        assert all(0 <= corner.real <= options["width"] for corner in cut), cut
        assert all(0 <= corner.imag <= options["yards"] * 36 for corner in cut), cut
        for edge in edges(cut):
            assert 0 <= min(depth(corner, edge) for corner in piece) - options["seam"] < 0.001, cut

    check_no_overlap(cuts)
    for block in sixes(cuts):
        check_same_position(block, quilt.fabric.repeat)


def check_no_overlap(cuts):
    cuts = sorted(cuts, key=lambda cut: cut[0].imag)
    reach = 2.1 * abs(cuts[0][1] - cuts[0][0])
    for index, a in enumerate(cuts):
        for b in itertools.takewhile(lambda b: b[0].imag < a[0].imag + reach, cuts[index + 1:]):
            assert abs(a[0] - b[0]) > reach or any(
                all(depth(corner, edge) < 1e-9 for corner in other)
                for one, other in ((a, b), (b, a))
                for edge in edges(one)
            ), (a, b)


def check_same_position(block, repeat):
    width, height, drop = repeat
    for cut in block:
        slide = cut[0] - block[0][0]
        assert all(abs(a - b - slide) < 1e-7 for a, b in zip(cut, block[0])), block
        columns = slide.real / width
        assert is_whole(columns) and is_whole((slide.imag - columns * drop) / height), block


def is_whole(number):
    return abs(number - round(number)) < 1e-7


def check_summary(quilt):
    """The list and both pictures begin with the measurements that she makes her template from."""
    cuts, options = quilt.cuts, quilt.options
    totals, measurements = quilt.listing.splitlines()[:2]
    for picture in quilt.gallery, quilt.cutting_map:
        assert {totals, measurements} <= {mark.text for mark in picture.marks}

    def numbers(line):
        return [float(word) for word in line.replace(",", "").replace("(", "").split()
                if word[0].isdigit()]

    assert numbers(totals) == [len(cuts) / 6, len(cuts), options["width"], options["yards"] * 36]
    height, seam, size = numbers(measurements)
    assert seam == options["seam"]
    assert size == (options.get("size") or round(side_inside(options["height"], seam), 2))
    assert all(abs(depth(cut[0], cut[1:]) - height) < 0.001 for cut in cuts), height


def side_inside(height, seam):
    return (height - 3 * seam) / 0.75 ** 0.5


def drawn_side(options):
    """With --height, the 0.0002 inch of extra allowance comes out of the finished triangle."""
    return options.get("size") or side_inside(options["height"], options["seam"] + 0.0002)


def check_hexagon(block, size):
    """On the page, a block's pieces meet around a point. A mirrored one would run backward."""
    middle, inch = block[0].corners()[0], abs(block[0].transform.across)
    for index, piece in enumerate(block):
        sewn = [(corner - middle) / inch for corner in piece.corners()]
        wanted = [0] + [size * rotation(60 * (index + step)) for step in (1, 2)]
        assert all(abs(a - b) < 0.0002 for a, b in zip(sewn, wanted, strict=True)), sewn
