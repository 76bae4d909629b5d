"""Runs the built program, and reads its list and pictures as a quilter would.

Points are complex numbers, in inches on the cloth or in pixels on a page.
"""
import itertools
import re

import program
from fabric import Fabric
from viewer import Picture


def sixes(items):
    assert len(items) % 6 == 0
    return [items[start:start + 6] for start in range(0, len(items), 6)]


def badges(picture):
    """Returns each disk that has a number on it, with that number."""
    return [
        (disk, label) for disk, label in itertools.pairwise(picture.marks)
        if disk.tag == "circle" and label.tag == "text" and disk.place() == label.place()
    ]


def read_ruler(ticks, labels, inches):
    """Returns a function that reads a place on one ruler, to the program's 0.0001 inch."""
    start, inch = ticks[0], ticks[1] - ticks[0]
    assert inch > 0 and ticks == [start + inch * count for count in range(int(inches) + 1)]
    assert labels == [(str(count), ticks[count]) for count in range(0, len(ticks), 3)], labels
    return lambda place: round((place - start) / inch, 4)


def read_rulers(cutting_map, cloth):
    """Returns a function that finds a point of the page on the cloth, by the rulers alone."""
    [path] = cutting_map.of_tag("path")
    ticks = {"v": [], "h": []}
    for x, y, direction in re.findall(r"M(\S+) ([^vh]+)([vh])", path.attributes["d"]):
        ticks[direction].append(path.transform.apply(complex(float(x), float(y))))

    block_numbers = {label for _, label in badges(cutting_map)}
    labels = [
        (mark.text, mark.place()) for mark in cutting_map.marks
        if mark.text.isdigit() and mark not in block_numbers
    ]
    corner = ticks["v"][0]
    above = [(text, place.real) for text, place in labels if place.imag < corner.imag]
    beside = [(text, place.imag) for text, place in labels if place.real < corner.real]
    across = read_ruler([tick.real for tick in ticks["v"]], above, cloth.real)
    down = read_ruler([tick.imag for tick in ticks["h"]], beside, cloth.imag)
    return lambda point: complex(across(point.real), down(point.imag))


def measure_map(cutting_map, cloth):
    """Returns the cuts and their sewing lines, as a quilter would read them off the rulers."""
    measure = read_rulers(cutting_map, cloth)

    def outlines(kind):
        drawn = [mark.corners() for mark in cutting_map.of_class(kind)]
        assert all(cutting_map.shows(corner) for corners in drawn for corner in corners), kind
        return [[measure(corner) for corner in corners] for corners in drawn]

    assert outlines("cloth") == [[0, cloth.real, cloth, cloth.imag * 1j]], outlines("cloth")
    cuts, pieces = outlines("cut"), outlines("piece")

    # The key says to cut on the solid lines, sew on the dashed ones and put each dot in the middle.
    dashed = [mark for mark in cutting_map.marks if "stroke-dasharray" in mark.attributes]
    assert dashed == cutting_map.of_class("piece")
    for line in cutting_map.of_class("cut") + dashed:
        assert line.attributes["stroke"].startswith("#") and line.number("stroke-width") > 0
    disks = {disk for disk, _ in badges(cutting_map)}
    dots = [measure(mark.place()) for mark in cutting_map.of_tag("circle") if mark not in disks]
    assert dots == [piece[0] for piece in pieces]
    return cuts, pieces


class Quilt:
    """What one run was asked for, and what it made."""

    def __init__(self, path, flaws=(), **options):
        self.flaws, self.options = flaws, options
        self.fabric = Fabric(path.read_text(encoding="utf-8"))
        self.cloth = complex(options["width"], options["yards"] * 36)
        self.listing = program.run(path, flaws, **options).stdout
        self.cutting_map, self.gallery = Picture(program.CUTTING_MAP), Picture(program.GALLERY)
        self.cuts, self.pieces = measure_map(self.cutting_map, self.cloth)
