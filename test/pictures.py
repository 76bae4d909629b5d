#!/usr/bin/env python3
"""Runs the built program, and measures the rules in the pictures and the list that it makes.

Points are complex numbers, in inches.
"""
import functools
import itertools
import re
from collections import Counter

import program
from fabric import Fabric
from program import CUTTING_MAP, GALLERY, GARDEN, LOPSIDED, STRIPE
from viewer import Picture, points, rotation

SCATTERED = 1440


def edges(triangle):
    return zip(triangle, triangle[1:] + triangle[:1])


def depth(point, edge):
    """Returns how far a point is inside an edge of a clockwise triangle."""
    start, end = edge
    return ((point - start) / (end - start)).imag * abs(end - start)


def is_whole(number):
    return abs(number - round(number)) < 1e-7


def sixes(items):
    assert len(items) % 6 == 0
    return [items[start:start + 6] for start in range(0, len(items), 6)]


def side_inside(height, seam):
    return (height - 3 * seam) / 0.75 ** 0.5


def drawn_side(options):
    """With --height, the 0.0002 inch of extra allowance comes out of the finished triangle."""
    return options.get("size") or side_inside(options["height"], options["seam"] + 0.0002)


def check_same_position(block, repeat):
    width, height, drop = repeat
    for cut in block:
        slide = cut[0] - block[0][0]
        assert all(abs(a - b - slide) < 1e-7 for a, b in zip(cut, block[0])), block
        columns = slide.real / width
        assert is_whole(columns) and is_whole((slide.imag - columns * drop) / height), block


def check_no_overlap(cuts):
    cuts = sorted(cuts, key=lambda cut: cut[0].imag)
    reach = 2.1 * abs(cuts[0][1] - cuts[0][0])
    for index, a in enumerate(cuts):
        for b in itertools.takewhile(lambda b: b[0].imag < a[0].imag + reach, cuts[index + 1:]):
            assert abs(a[0] - b[0]) > reach or any(
                all(depth(corner, edge) < 1e-9 for corner in other)
                for one, other in ((a, b), (b, a))
                for edge in edges(one)
            ), (a, b)


def check_hexagon(block, size):
    """On the page, a block's pieces meet around a point. A mirrored one would run backward."""
    middle, inch = block[0].corners()[0], abs(block[0].transform.across)
    for index, piece in enumerate(block):
        sewn = [(corner - middle) / inch for corner in piece.corners()]
        wanted = [0] + [size * rotation(60 * (index + step)) for step in (1, 2)]
        assert all(abs(a - b) < 0.0002 for a, b in zip(sewn, wanted, strict=True)), sewn


def check_gallery(gallery, pieces, size):
    """The gallery is made of the map's pieces, and no block is off the page or under another."""
    drawn = gallery.of_class("piece")
    assert [piece.outline() for piece in drawn] == pieces
    assert all(gallery.shows(corner) for piece in drawn for corner in piece.corners())
    for block in sixes(drawn):
        check_hexagon(block, size)
    for a, b in itertools.combinations([piece.corners() for piece in drawn[::6]], 2):
        assert abs(a[0] - b[0]) > abs(a[1] - a[0]) + abs(b[1] - b[0]), (a, b)


def badges(picture):
    """Returns each disk that has a number on it, with that number."""
    return [
        (disk, label) for disk, label in itertools.pairwise(picture.marks)
        if disk.tag == "circle" and label.tag == "text" and disk.place() == label.place()
    ]


def read_ruler(ticks, labels, inches):
    """Returns a function that reads a place on one ruler, to the program's 0.0001 inch."""
    start, inch = ticks[0], ticks[1] - ticks[0]
    assert inch > 0 and ticks == [start + inch * count for count in range(int(inches) + 1)]
    assert labels == [(str(count), ticks[count]) for count in range(0, len(ticks), 3)], labels
    return lambda place: round((place - start) / inch, 4)


def read_rulers(cutting_map, cloth):
    """Returns a function that finds a point of the page on the cloth, by the rulers alone."""
    [path] = cutting_map.of_tag("path")
    ticks = {"v": [], "h": []}
    for x, y, direction in re.findall(r"M(\S+) ([^vh]+)([vh])", path.attributes["d"]):
        ticks[direction].append(path.transform.apply(complex(float(x), float(y))))

    block_numbers = {label for _, label in badges(cutting_map)}
    labels = [
        (mark.text, mark.place()) for mark in cutting_map.marks
        if mark.text.isdigit() and mark not in block_numbers
    ]
    corner = ticks["v"][0]
    above = [(text, place.real) for text, place in labels if place.imag < corner.imag]
    beside = [(text, place.imag) for text, place in labels if place.real < corner.real]
    across = read_ruler([tick.real for tick in ticks["v"]], above, cloth.real)
    down = read_ruler([tick.imag for tick in ticks["h"]], beside, cloth.imag)
    return lambda point: complex(across(point.real), down(point.imag))


def measure_map(cutting_map, cloth):
    """Returns the cuts and their sewing lines, as a quilter would read them off the rulers."""
    measure = read_rulers(cutting_map, cloth)

    def outlines(kind):
        drawn = [mark.corners() for mark in cutting_map.of_class(kind)]
        assert all(cutting_map.shows(corner) for corners in drawn for corner in corners), kind
        return [[measure(corner) for corner in corners] for corners in drawn]

    assert outlines("cloth") == [[0, cloth.real, cloth, cloth.imag * 1j]], outlines("cloth")
    cuts, pieces = outlines("cut"), outlines("piece")

    # The key says to cut on the solid lines, sew on the dashed ones and put each dot in the middle.
    dashed = [mark for mark in cutting_map.marks if "stroke-dasharray" in mark.attributes]
    assert dashed == cutting_map.of_class("piece")
    for line in cutting_map.of_class("cut") + dashed:
        assert line.attributes["stroke"].startswith("#") and line.number("stroke-width") > 0
    disks = {disk for disk, _ in badges(cutting_map)}
    dots = [measure(mark.place()) for mark in cutting_map.of_tag("circle") if mark not in disks]
    assert dots == [piece[0] for piece in pieces]
    return cuts, pieces


def check_labels(listing, gallery, cutting_map):
    """A block has the same number, color and scores wherever they're shown."""
    headings = re.findall(r"^Block (\d+), turned (\d+)°: (.*)\n(?: .*\n){6}", listing, re.M)
    middles = [piece.corners()[0] for piece in gallery.of_class("piece")[::6]]
    captions = [mark for mark in gallery.marks if mark.text.startswith("contrast")]
    drawn = cutting_map.of_class("cut"), cutting_map.of_class("piece"), badges(cutting_map)
    on_map = sixes(list(zip(*drawn, strict=True)))

    blocks = zip(headings, badges(gallery), captions, on_map, strict=True)
    for index, ((number, angle, scores), (disk, label), caption, cuts) in enumerate(blocks):
        assert label.text == number == str(index + 1) and caption.text == scores, number
        for place in label.place(), caption.place():
            assert gallery.shows(place), number
            assert min(middles, key=lambda middle: abs(middle - place)) == middles[index], number

        for cut, piece, (cut_disk, cut_label) in cuts:
            assert cut_label.text == number, (cut_label.text, number)
            assert all(depth(cut_label.place(), edge) > 0 for edge in edges(piece.corners()))
            assert cut.attributes["fill"] == cut_disk.attributes["fill"] == disk.attributes["fill"]
            _, second, third = cut.corners()
            assert abs((second - third) / abs(second - third) - rotation(int(angle))) < 0.001, angle


def check_summary(listing, pictures, cuts, options):
    """The list and both pictures begin with the measurements that she makes her template from."""
    totals, measurements = listing.splitlines()[:2]
    for picture in pictures:
        assert {totals, measurements} <= {mark.text for mark in picture.marks}

    def numbers(line):
        return [float(word) for word in line.replace(",", "").replace("(", "").split()
                if word[0].isdigit()]

    assert numbers(totals) == [len(cuts) / 6, len(cuts), options["width"], options["yards"] * 36]
    height, seam, size = numbers(measurements)
    assert seam == options["seam"]
    assert size == (options.get("size") or round(side_inside(options["height"], seam), 2))
    assert all(abs(depth(cut[0], cut[1:]) - height) < 0.001 for cut in cuts), height


def spots(triangle):
    """Returns 24 rows of 16 spots, from the tip to the base."""
    tip, second, third = triangle
    base = [third + (second - third) * (place + 0.5) / 16 for place in range(16)]
    return [tip + (end - tip) * (row + 0.5) / 24 for row in range(24) for end in base]


def scattered(triangle):
    """Returns spots that stand for the whole triangle, ring by ring. They aren't the program's."""
    tip, second, third = triangle
    ends = (third + (second - third) * (row * 2 ** 0.5 % 1) for row in range(SCATTERED))
    return [tip + (end - tip) * (row + 0.5) / SCATTERED for row, end in enumerate(ends)]


def check_colors(picture, mark, outline, fabric, chosen, among=spots):
    """A mark shows the cloth that's inside its outline. Returns its colors at the chosen spots."""
    colors = []
    for on_page, on_cloth in zip(among(mark.corners()[:3])[chosen], among(outline)[chosen]):
        colors.append(picture.color_of(mark, on_page))

        # A picture's numbers have four places, so a shape's edge may have moved that much.
        nearby = (fabric.color_at(on_cloth + 0.0002 * step) for step in (0, 1, -1, 1j, -1j))
        assert colors[-1] in nearby, (on_cloth, colors[-1], fabric.color_at(on_cloth))
    return colors


def check_rosettes(picture, pieces, fabric, among=spots):
    """Checks every sixth spot of each piece in the first 12 blocks. Returns their rings' colors."""
    rosettes = []
    for block in sixes(list(zip(picture.of_class("piece"), pieces)))[:12]:
        colors = [None] * len(among(pieces[0]))
        for index, (mark, piece) in enumerate(block):
            assert picture.top_mark(spots(mark.corners())[-1]) is mark, piece
            chosen = slice(index, None, 6)
            colors[chosen] = check_colors(picture, mark, piece, fabric, chosen, among)
        rosettes.append(Counter((6 * at // len(colors), color) for at, color in enumerate(colors)))
    return rosettes


def check_allowances(cutting_map, cuts, fabric):
    """In the first 12 blocks, the print shows right up to the knife lines."""
    for mark, cut in list(zip(cutting_map.of_class("allowance"), cuts, strict=True))[:72]:
        assert mark.outline() == cut
        check_colors(cutting_map, mark, cut, fabric, slice(-16, None))
        middle = sum(mark.corners()) / 3
        for start, end in edges(mark.corners()):
            on_top = cutting_map.top_mark(middle + 0.99 * ((3 * start + end) / 4 - middle))
            assert on_top.attributes["class"] in ("allowance", "piece"), cut


def check_scores(listing, picture, pieces, fabric):
    """The rosettes that are shown are the ones that were scored. An estimate may be off by 3."""
    scores = re.findall(r"variety (\d+), novelty (\d+)", listing)
    rosettes = check_rosettes(picture, pieces, fabric, scattered)
    for index, rings in enumerate(rosettes):
        whole = Counter(color for _, color in rings.elements())
        variety = 1 - sum((count / SCATTERED) ** 2 for count in whole.values())
        likeness = max(((rings & other).total() for other in rosettes[:index]), default=0)
        novelty = 1 - likeness / SCATTERED
        for listed, shown in zip(scores[index], (variety, novelty)):
            assert abs(int(listed) - 100 * shown) <= 3, (index, scores[index], variety, novelty)


def check_cuts(cuts, pieces, fabric, options):
    """The cuts lie on the cloth, have their allowances, don't overlap, and match in sixes."""
    for cut, piece in zip(cuts, pieces, strict=True):
        assert all(0 <= corner.real <= options["width"] for corner in cut), cut
        assert all(0 <= corner.imag <= options["yards"] * 36 for corner in cut), cut
        for edge in edges(cut):
            assert 0 <= min(depth(corner, edge) for corner in piece) - options["seam"] < 0.001, cut

    check_no_overlap(cuts)
    for block in sixes(cuts):
        check_same_position(block, fabric.repeat)


def trim(outline, edge):
    """Returns the part of a convex outline that's inside an edge."""
    kept = []
    for start, end in edges(outline):
        before, after = depth(start, edge), depth(end, edge)
        if before > 1e-9:
            kept.append(start)
        if (before > 1e-9) != (after > 1e-9):
            kept.append(start + (end - start) * (before - 1e-9) / (before - after))
    return kept


def check_flaws(cutting_map, cuts, cloth, flaws):
    """No cut has any of a flaw in it, and the map marks the part of each that's on the cloth."""
    on_cloth = []
    for across, down, width, length in flaws:
        right, bottom = min(across + width, cloth.real), min(down + length, cloth.imag)
        if across < right and down < bottom:
            corners = (across, down), (right, down), (right, bottom), (across, bottom)
            on_cloth.append([complex(round(x, 4), round(y, 4)) for x, y in corners])

    for flaw, cut in itertools.product(on_cloth, cuts):
        assert not functools.reduce(trim, edges(cut), flaw), (flaw, cut)

    measure = read_rulers(cutting_map, cloth)
    labels = [mark.place() for mark in cutting_map.marks if mark.text == "Flaw"]
    rings = [mark.corners() for mark in cutting_map.of_class("ring")]
    for mark in cutting_map.of_class("flaw"):
        on_cloth.remove([measure(corner) for corner in mark.corners()])
        first, _, last, _ = mark.corners()
        middle = (first + last) / 2
        assert cutting_map.top_mark(middle).attributes["fill"] == "url(#flaw)"

        # There's no room to label a flaw that's inside another.
        is_inside = sum(bool(other.paint_at(middle)) for other in cutting_map.of_class("flaw")) > 1
        assert is_inside or any(
            first.real - 30 < label.real < last.real + 30
            and first.imag - 20 < label.imag < last.imag + 20
            and cutting_map.shows(label) for label in labels
        ), middle

        # The flaw, or else a ring around it, is at least 7 pixels each way.
        around = [end - start for start, _, end, _ in rings if abs(start + end - 2 * middle) < 1e-6]
        assert any(min(size.real, size.imag) >= 7 for size in [last - first, *around]), middle
    assert not on_cloth, on_cloth

    for label, (_, number) in itertools.product(labels, badges(cutting_map)):
        offset = label - number.place()
        assert abs(offset.real) > 20 or abs(offset.imag) > 12, number.text


def check(path, flaws=(), **options):
    fabric = Fabric(path.read_text(encoding="utf-8"))
    cloth = complex(options["width"], options["yards"] * 36)
    listing = program.run(path, flaws, **options).stdout
    cutting_map, gallery = Picture(CUTTING_MAP), Picture(GALLERY)
    cuts, pieces = measure_map(cutting_map, cloth)
    listed = [points(line) for line in listing.splitlines() if line.startswith(" ")]

    assert len(cuts) == len(pieces) == len(listed) == 6 * listing.count("\nBlock ")
    for cut, line in zip(cuts, listed):
        assert all(abs(a - b) < 0.001 for a, b in zip(cut, line)), line

    check_cuts(cuts, pieces, fabric, options)
    check_flaws(cutting_map, cuts, cloth, flaws)
    check_gallery(gallery, pieces, drawn_side(options))
    check_labels(listing, gallery, cutting_map)
    check_summary(listing, (gallery, cutting_map), cuts, options)

    [faded] = cutting_map.of_class("cloth")
    check_colors(cutting_map, faded, [0, cloth.real, cloth], fabric, slice(None))
    check_rosettes(cutting_map, pieces, fabric)
    check_allowances(cutting_map, cuts, fabric)
    check_scores(listing, gallery, pieces, fabric)
    return len(cuts) // 6


# A stain, a pinhole, two creases, a lost corner with a snag in it, and two that are off the cloth.
FLAWS = [
    (3, 10, 2, 1.5), (20, 5, 0.0001, 0.0001), (0, 17, 50, 0.03), (8, 0, 0.03, 9000),
    (38, 30, 0.0625, 0.0625), (36, 28, 20, 9000), (42, 1, 1, 1), (9000, 9000, 9000, 9000),
]

if __name__ == "__main__":
    assert check(GARDEN, yards=2, width=42, size=4, seam=0.25, blocks=12) == 12
    assert check(LOPSIDED, yards=2.5, width=40.5, size=3.5, seam=0.5, blocks=12) == 12
    assert check(STRIPE, yards=1, width=42, height=3.75, seam=0.25, blocks=3) == 3

    # Flawed cloth, cut until it runs out.
    assert 12 < check(GARDEN, FLAWS, yards=2, width=42, size=3, seam=0.25, blocks=100) < 100

    # A block's number is just below this pinhole, where its label would otherwise go.
    pinhole = [(20, 5, 0.0001, 0.0001)]
    assert check(STRIPE, pinhole, yards=0.5, width=24, size=2, seam=0.25, blocks=4) == 4

    # Cuts that are larger than the repeat, until the cloth runs out.
    assert 1 < check(STRIPE, yards=3, width=44, size=7.5, seam=0.375, blocks=100) < 100

    # A whole bolt, cut until it runs out.
    assert 300 < check(GARDEN, yards=15, width=42, size=2, seam=0.25, blocks=3000) < 3000

    # The largest cloth, with the smallest triangles and with huge ones.
    assert check(STRIPE, yards=250, width=9000, size=0.25, seam=0, blocks=50) == 50
    assert check(GARDEN, yards=250, width=9000, size=1000, seam=300, blocks=1) == 1
