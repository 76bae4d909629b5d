"""Compares the cloth that a picture shows with a separate model of the print."""
import re
from collections import Counter

from outlines import edges
from reading import sixes

SCATTERED = 1440


def grid(triangle):
    """Returns 24 rows of 16 spots, from the tip to the base, for comparing colors spot by spot.

    It's quicker than `scattered`, and its last row lies along the base, in a cut's seam allowance.
    It can't check a score, since stripes may keep step with its rows.
    """
    tip, second, third = triangle
    base = [third + (second - third) * (place + 0.5) / 16 for place in range(16)]
    return [tip + (end - tip) * (row + 0.5) / 24 for row in range(24) for end in base]


def scattered(triangle):
    """Returns spots that stand for the whole triangle, ring by ring. They aren't the program's."""
    tip, second, third = triangle
    ends = (third + (second - third) * (row * 2 ** 0.5 % 1) for row in range(SCATTERED))
    return [tip + (end - tip) * (row + 0.5) / SCATTERED for row, end in enumerate(ends)]


def check_colors(picture, mark, outline, fabric, chosen, among=grid):
    """A mark shows the cloth that's inside its outline. Returns its colors at the chosen spots."""
    colors = []
    for on_page, on_cloth in zip(among(mark.corners()[:3])[chosen], among(outline)[chosen]):
        colors.append(picture.color_of(mark, on_page))

        # A picture's numbers have four places, so a shape's edge may have moved that much.
        nearby = (fabric.color_at(on_cloth + 0.0002 * step) for step in (0, 1, -1, 1j, -1j))
        assert colors[-1] in nearby, (on_cloth, colors[-1], fabric.color_at(on_cloth))
    return colors


def check_rosettes(picture, pieces, fabric, among=grid):
    """Checks every sixth spot of each piece in the first 12 blocks. Returns their rings' colors."""
    rosettes = []
    for block in sixes(list(zip(picture.of_class("piece"), pieces)))[:12]:
        colors = [None] * len(among(pieces[0]))
        for index, (mark, piece) in enumerate(block):
            assert picture.top_mark(grid(mark.corners())[-1]) is mark, piece
            chosen = slice(index, None, 6)
            colors[chosen] = check_colors(picture, mark, piece, fabric, chosen, among)
        rosettes.append(Counter((6 * at // len(colors), color) for at, color in enumerate(colors)))
    return rosettes


def check_allowances(quilt):
    """In the first 12 blocks, the print shows right up to the knife lines."""
    cutting_map = quilt.cutting_map
    for mark, cut in list(zip(cutting_map.of_class("allowance"), quilt.cuts, strict=True))[:72]:
        assert mark.outline() == cut
        check_colors(cutting_map, mark, cut, quilt.fabric, slice(-16, None))
        middle = sum(mark.corners()) / 3
        for start, end in edges(mark.corners()):
            on_top = cutting_map.top_mark(middle + 0.99 * ((3 * start + end) / 4 - middle))
            assert on_top.attributes["class"] in ("allowance", "piece"), cut


def check_scores(quilt, picture):
    """The rosettes that are shown are the ones that were scored. An estimate may be off by 3."""
    scores = re.findall(r"variety (\d+), novelty (\d+)", quilt.listing)
    rosettes = check_rosettes(picture, quilt.pieces, quilt.fabric, scattered)
    for index, rings in enumerate(rosettes):
        whole = Counter(color for _, color in rings.elements())
        variety = 1 - sum((count / SCATTERED) ** 2 for count in whole.values())
        likeness = max(((rings & other).total() for other in rosettes[:index]), default=0)
        novelty = 1 - likeness / SCATTERED
        for listed, shown in zip(scores[index], (variety, novelty)):
            assert abs(int(listed) - 100 * shown) <= 3, (index, scores[index], variety, novelty)
