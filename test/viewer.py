"""Reads an SVG file as a browser would, to find where each mark ends up and what color it paints.

It knows only the part of SVG that the program uses, and refuses the rest, so nothing that it would
overlook can move or hide a mark. Points are complex numbers, and y runs down.
"""
import cmath
import dataclasses
import functools
import math
import re
from xml.etree import ElementTree

SHAPES = {"rect", "circle", "ellipse", "polygon", "path", "text"}
ATTRIBUTES = set("""
    class transform x y dy width height cx cy r rx ry points d fill opacity stroke stroke-width
    stroke-opacity stroke-dasharray stroke-linecap stroke-linejoin font-family font-size font-weight
    text-anchor fill-opacity
""".split())


@functools.cache
def points(text):
    return [complex(*map(float, pair.split(","))) for pair in text.split()]


def rotation(degrees):
    return cmath.rect(1, math.radians(degrees))


def cross(a, b):
    return a.real * b.imag - a.imag * b.real


def winding_number(corners, point):
    count = 0
    for a, b in zip(corners, corners[1:] + corners[:1]):
        side = cross(b - a, point - a)
        count += a.imag <= point.imag < b.imag and side > 0
        count -= b.imag <= point.imag < a.imag and side < 0
    return count


def distance_to_segment(a, b, point):
    along = min(max(((point - a) / (b - a)).real, 0), 1)
    return abs(a + (b - a) * along - point)


@dataclasses.dataclass(frozen=True)
class Transform:
    """Where a step across, a step down and the origin end up."""
    across: complex = 1
    down: complex = 1j
    origin: complex = 0

    def apply(self, point):
        return self.origin + self.across * point.real + self.down * point.imag

    def undo(self, point):
        offset = point - self.origin
        steps = complex(cross(offset, self.down), cross(self.across, offset))
        return steps / cross(self.across, self.down)

    def then(self, outer):
        step = Transform(outer.across, outer.down).apply
        return Transform(step(self.across), step(self.down), outer.apply(self.origin))


def parse_move(name, numbers):
    match name, *map(float, numbers.split()):
        case "translate", x, y:
            return Transform(origin=complex(x, y))
        case "scale", factor:
            return Transform(factor, factor * 1j)
        case "scale", x, y:
            return Transform(x, y * 1j)
        case "rotate", degrees:
            return Transform(rotation(degrees), rotation(degrees) * 1j)
        case "matrix", a, b, c, d, x, y:
            return Transform(complex(a, b), complex(c, d), complex(x, y))
    raise ValueError(f"{name}({numbers})")


def parse_transform(text, transform=Transform()):
    assert re.fullmatch(r"(\w+\([^)]*\) ?)*", text), text
    for name, numbers in re.findall(r"(\w+)\(([^)]*)\)", text):
        transform = parse_move(name, numbers).then(transform)
    return transform


@dataclasses.dataclass(eq=False)
class Mark:
    """A shape or a text, with the attributes and transforms of the groups around it."""
    tag: str
    attributes: dict
    transform: Transform
    text: str

    def number(self, name):
        return float(self.attributes.get(name, 0))

    def pair(self, x, y):
        return complex(self.number(x), self.number(y))

    def place(self):
        """Returns where a text's anchor or a circle's center is on the page."""
        names = ("x", "y") if self.tag == "text" else ("cx", "cy")
        return self.transform.apply(self.pair(*names))

    def outline(self):
        """Returns the corners as they're written, before any transform."""
        if self.tag != "rect":
            return points(self.attributes["points"])
        corner, size = self.pair("x", "y"), self.pair("width", "height")
        return [corner, corner + size.real, corner + size, corner + size.imag * 1j]

    def subpaths(self):
        return [points(path) for path in self.attributes["d"].split("M")[1:]]

    def corners(self):
        return [self.transform.apply(corner) for corner in self.outline()]

    def paint_at(self, point):
        """Returns the paint at a point of the page, or None. It skips outlines, text and tints."""
        point, style = self.transform.undo(point), self.attributes
        if float(style.get("fill-opacity", 1)) < 0.5:
            return None
        match self.tag:
            case "path" if style["fill"] == "none":
                assert style["stroke-linecap"] == style["stroke-linejoin"] == "round"
                segments = (ends for path in self.subpaths() for ends in zip(path, path[1:]))
                distance = min(distance_to_segment(a, b, point) for a, b in segments)
                return style["stroke"] if distance <= self.number("stroke-width") / 2 else None
            case "path" if "stroke" not in style:  # The rulers' ticks have one.
                covers = sum(winding_number(path, point) for path in self.subpaths()) != 0
            case "circle":
                covers = abs(point - self.pair("cx", "cy")) <= self.number("r")
            case "ellipse":
                offset, radii = point - self.pair("cx", "cy"), self.pair("rx", "ry")
                covers = math.hypot(offset.real / radii.real, offset.imag / radii.imag) <= 1
            case "rect" | "polygon":
                covers = winding_number(self.outline(), point) != 0
            case _:
                covers = False
        return style["fill"] if covers and style["fill"] != "none" else None


def marks_in(group, inherited, outer=Transform()):
    """Yields marks in the order that they're painted."""
    for element in group:
        tag = element.tag.removeprefix("{http://www.w3.org/2000/svg}")
        assert ATTRIBUTES.issuperset(element.attrib), element.attrib
        assert "opacity" not in element.attrib or element.get("class") == "cloth", element.attrib
        assert "fill-opacity" not in element.attrib or element.get("class") in ("allowance", "cut")
        attributes = inherited | element.attrib
        transform = parse_transform(element.get("transform", ""), outer)
        if tag == "g":
            yield from marks_in(element, attributes, transform)
        elif tag in SHAPES:
            yield Mark(tag, attributes, transform, element.text or "")
        else:
            assert tag in ("title", "defs"), tag


def top_paint(marks, point):
    """Returns the last of the marks that paints a point, and its paint."""
    return next((mark, paint) for mark in reversed(marks) if (paint := mark.paint_at(point)))


class Pattern:
    def __init__(self, element):
        attributes = dict(element.attrib)
        self.width, self.height = float(attributes.pop("width")), float(attributes.pop("height"))
        self.transform = parse_transform(attributes.pop("patternTransform"))
        assert attributes == {"id": "print", "patternUnits": "userSpaceOnUse"}, attributes
        self.marks = list(marks_in(element, {}))

    def color_at(self, point):
        point = self.transform.undo(point)
        return top_paint(self.marks, complex(point.real % self.width, point.imag % self.height))[1]


class Picture:
    def __init__(self, path):
        root = ElementTree.parse(path).getroot()
        width, height = root.attrib.pop("width"), root.attrib.pop("height")
        assert root.attrib.pop("viewBox") == f"0 0 {width} {height}"
        assert set(root.attrib) <= {"font-family", "font-size", "fill"}, root.attrib
        for background in root.findall("{*}rect[@width='100%'][@height='100%']"):
            background.attrib.update(width=width, height=height)

        self.size = complex(float(width), float(height))
        self.marks = list(marks_in(root, root.attrib))
        self.titles = [title.text for title in root.iterfind(".//{*}title")]
        self.pattern = Pattern(root.find("{*}defs/{*}pattern"))

    def of_class(self, name):
        return [mark for mark in self.marks if mark.attributes.get("class") == name]

    def of_tag(self, tag):
        return [mark for mark in self.marks if mark.tag == tag]

    def shows(self, point):
        return 0 <= point.real <= self.size.real and 0 <= point.imag <= self.size.imag

    def color_of(self, mark, point):
        """Returns the color of a mark's fill at a point of the page."""
        fill = mark.attributes["fill"]
        return self.pattern.color_at(mark.transform.undo(point)) if fill == "url(#print)" else fill

    def top_mark(self, point):
        return top_paint(self.marks, point)[0]
