#!/usr/bin/env python3
"""Runs the built program, and measures the rules in the pictures and the list that it makes.

Points are complex numbers, in inches.
"""
import cmath
import itertools
import math
import os
import pathlib
import re
import subprocess

from viewer import Picture, points

PRINTS = pathlib.Path(__file__).resolve().parent.parent / "prints"


def edges(triangle):
    return zip(triangle, triangle[1:] + triangle[:1])


def depth(point, edge):
    """Returns how far a point is inside an edge of a clockwise triangle."""
    start, end = edge
    return ((point - start) / (end - start)).imag * abs(end - start)


def is_whole(number):
    return abs(number - round(number)) < 1e-7


def sixes(items):
    assert len(items) % 6 == 0
    return [items[start:start + 6] for start in range(0, len(items), 6)]


def check_same_position(block, repeat):
    width, height, drop = repeat
    for cut in block:
        slide = cut[0] - block[0][0]
        assert all(abs(a - b - slide) < 1e-7 for a, b in zip(cut, block[0])), block
        columns = slide.real / width
        assert is_whole(columns) and is_whole((slide.imag - columns * drop) / height), block


def check_no_overlap(cuts):
    cuts = sorted(cuts, key=lambda cut: cut[0].imag)
    reach = 2.1 * abs(cuts[0][1] - cuts[0][0])
    for index, a in enumerate(cuts):
        for b in itertools.takewhile(lambda b: b[0].imag < a[0].imag + reach, cuts[index + 1:]):
            assert abs(a[0] - b[0]) > reach or any(
                all(depth(corner, edge) < 1e-9 for corner in other)
                for one, other in ((a, b), (b, a))
                for edge in edges(one)
            ), (a, b)


def check_hexagon(block, size):
    """The gallery may only slide and turn its pieces, and they have to meet around a point."""
    for index, polygon in enumerate(block):
        transform = polygon.attributes["transform"]
        moves = re.fullmatch(r"rotate\((\S+)\) translate\((\S+) (\S+)\)", transform)
        angle, x, y = map(float, moves.groups())
        turn = cmath.rect(1, math.radians(angle))
        sewn = [(corner + complex(x, y)) * turn for corner in polygon.outline()]
        wanted = [0] + [cmath.rect(size, math.radians(60 * (index + step))) for step in (1, 2)]
        assert all(abs(a - b) < 0.0002 for a, b in zip(sewn, wanted)), sewn


def badges(picture):
    """Returns each disk that has a number on it, with that number."""
    return [
        (disk, label) for disk, label in itertools.pairwise(picture.marks)
        if disk.tag == "circle" and label.tag == "text" and disk.place() == label.place()
    ]


def read_ruler(ticks, labels, inches):
    """Returns a function that reads a place on one ruler, to the program's 0.0001 inch."""
    start, inch = ticks[0], ticks[1] - ticks[0]
    assert inch > 0 and ticks == [start + inch * count for count in range(int(inches) + 1)]
    assert labels == [(str(count), ticks[count]) for count in range(0, len(ticks), 3)], labels
    return lambda place: round((place - start) / inch, 4)


def read_rulers(cutting_map, cloth):
    """Returns a function that finds a point of the page on the cloth, by the rulers alone."""
    [path] = cutting_map.of_tag("path")
    ticks = {"v": [], "h": []}
    for x, y, direction in re.findall(r"M(\S+) ([^vh]+)([vh])", path.attributes["d"]):
        ticks[direction].append(path.transform.apply(complex(float(x), float(y))))

    block_numbers = {label for _, label in badges(cutting_map)}
    labels = [
        (mark.text, mark.place()) for mark in cutting_map.marks
        if mark.text.isdigit() and mark not in block_numbers
    ]
    corner = ticks["v"][0]
    above = [(text, place.real) for text, place in labels if place.imag < corner.imag]
    beside = [(text, place.imag) for text, place in labels if place.real < corner.real]
    across = read_ruler([tick.real for tick in ticks["v"]], above, cloth.real)
    down = read_ruler([tick.imag for tick in ticks["h"]], beside, cloth.imag)
    return lambda point: complex(across(point.real), down(point.imag))


def measure_map(cutting_map, cloth):
    """Returns the cuts and their sewing lines, as a quilter would read them off the rulers."""
    measure = read_rulers(cutting_map, cloth)

    def outlines(kind):
        drawn = [mark.corners() for mark in cutting_map.of_class(kind)]
        assert all(cutting_map.shows(corner) for corners in drawn for corner in corners), kind
        return [[measure(corner) for corner in corners] for corners in drawn]

    assert outlines("cloth") == [[0, cloth.real, cloth, cloth.imag * 1j]], outlines("cloth")
    cuts, pieces = outlines("cut"), outlines("piece")

    # The key says to cut on the solid lines, sew on the dashed ones and put each dot in the middle.
    dashed = [mark for mark in cutting_map.marks if "stroke-dasharray" in mark.attributes]
    assert dashed == cutting_map.of_class("piece")
    disks = {disk for disk, _ in badges(cutting_map)}
    dots = [measure(mark.place()) for mark in cutting_map.of_tag("circle") if mark not in disks]
    assert dots == [piece[0] for piece in pieces]
    return cuts, pieces


def check(name, repeat, **options):
    arguments = [f"--{option}={value}" for option, value in options.items()]
    command = [os.environ["PROGRAM"], PRINTS / name, "quilt", *arguments]
    listing = subprocess.run(command, check=True, stdout=subprocess.PIPE, encoding="utf-8").stdout
    cutting_map, gallery = Picture("quilt/cutting-map.svg"), Picture("quilt/gallery.svg")
    cuts, pieces = measure_map(cutting_map, complex(options["width"], options["yards"] * 36))
    listed = [points(line) for line in listing.splitlines() if line.startswith(" ")]

    assert len(cuts) == len(pieces) == len(listed) == 6 * listing.count("\nBlock ")
    assert [mark.outline() for mark in gallery.of_class("piece")] == pieces
    for cut, piece, line in zip(cuts, pieces, listed):
        assert all(abs(a - b) < 0.001 for a, b in zip(cut, line)), line
        assert all(0 <= corner.real <= options["width"] for corner in cut), cut
        assert all(0 <= corner.imag <= options["yards"] * 36 for corner in cut), cut
        for edge in edges(cut):
            assert 0 <= min(depth(corner, edge) for corner in piece) - options["seam"] < 0.001, cut

    check_no_overlap(cuts)
    for block in sixes(cuts):
        check_same_position(block, repeat)
    for block in sixes(gallery.of_class("piece")):
        check_hexagon(block, options["size"])
    return len(cuts) // 6


GARDEN = "night-garden.print", (12, 12, 6)
STRIPE = "folk-stripe.print", (8, 6, 0)

assert check(*GARDEN, yards=2, width=42, size=4, seam=0.25, blocks=12) == 12

# Cuts that are larger than the repeat, until the cloth runs out.
assert 1 < check(*STRIPE, yards=3, width=44, size=7.5, seam=0.375, blocks=100) < 100

# A whole bolt, cut until it runs out.
assert 300 < check(*GARDEN, yards=15, width=42, size=2, seam=0.25, blocks=3000) < 3000

# The largest cloth, with the smallest triangles and with huge ones.
assert check(*STRIPE, yards=250, width=9000, size=0.25, seam=0, blocks=50) == 50
assert check(*GARDEN, yards=250, width=9000, size=1000, seam=300, blocks=1) == 1
