"""A slow, plain model of a print, which shares no code with the program or the viewer.

Points are complex numbers, in inches. A figure is a point that it's near, how far it reaches from
there, and a function that says whether it covers a point.
"""
import cmath
import math
from fractions import Fraction

COLOR_NAMES = {"ivory": "#fffff0", "navy": "#000080"}


def number(word):
    if word.startswith("-"):
        return -number(word[1:])
    return float(sum(map(Fraction, word.split("-"))))


def pair(word):
    return complex(*map(number, word.replace("x", ",").split(",")))


def turned(point, degrees):
    return point * cmath.exp(1j * math.radians(degrees))


def in_ellipse(point, size):
    return math.hypot(point.real / size.real, point.imag / size.imag) <= 0.5


def in_leaf(point, size):
    """Each edge of a leaf follows a parabola, in 16 straight pieces."""
    across = [math.cos(math.pi * n / 16) for n in range(16)]
    edge = [complex(x * size.real, (1 - x * x) * size.imag) / 2 for x in across]
    return in_polygon(point, edge + [-corner for corner in edge])


def in_polygon(point, corners):
    """Someone who stands inside turns all the way around as she follows the outline."""
    sights = [corner - point for corner in corners]
    swept = sum(cmath.phase(b * a.conjugate()) for a, b in zip(sights, sights[1:] + sights[:1]))
    return abs(swept) > math.pi


def in_line(point, path, width):
    beside = [((point - a) / (b - a), abs(b - a)) for a, b in zip(path, path[1:])]
    return any(abs(point - bend) <= width / 2 for bend in path) or any(
        0 <= share.real <= 1 and abs(share.imag) * length <= width / 2 for share, length in beside
    )


def upright(kind, values):
    """Returns a figure's reach and its function, before it's turned and moved from the origin."""
    if "size" in values:
        size = pair(values["size"])
        return abs(size) / 2, {
            "ellipse": lambda p: in_ellipse(p, size),
            "leaf": lambda p: in_leaf(p, size),
            "rectangle": lambda p: abs(p.real) <= size.real / 2 and abs(p.imag) <= size.imag / 2,
        }[kind]

    radius = number(values["radius"])
    top = -1j * radius
    if kind == "star":
        count = int(values["points"])
        corners = [turned(top, 180 * n / count) * (1, 0.45)[n % 2] for n in range(2 * count)]
        return radius, lambda p: in_polygon(p, corners)
    if kind == "flower":
        count = int(values["petals"])
        petal = complex(min(0.6, 3 / count), 1) * radius
        return radius, lambda p: any(
            in_ellipse(turned(p, 360 * n / count) - top / 2, petal) for n in range(count)
        )
    return radius, lambda p: abs(p) <= radius


def figure(kind, words):
    values = dict(zip(words[::2], words[1::2]))
    if "through" in values:
        path = [pair(word) for word in words if "," in word]
        width = number(values.get("width", "0"))
        reach = max(abs(point - path[0]) for point in path) + width
        if kind == "line":
            return path[0], reach, lambda p: in_line(p, path, width)
        return path[0], reach, lambda p: in_polygon(p, path)

    center, turn = pair(values["at"]), number(values.get("turn", "0"))
    reach, covers = upright(kind, values)
    return center, reach, lambda p: covers(turned(p - center, -turn))


class Fabric:
    def __init__(self, text):
        self.ground, self.shapes = "#ffffff", []
        for line in text.splitlines():
            match line.split("//")[0].split():
                case "repeat", size, *drop:
                    self.repeat = pair(size).real, pair(size).imag, number(drop[1]) if drop else 0
                case "ground", color:
                    self.ground = COLOR_NAMES.get(color, color)
                case kind, color, *words:
                    self.shapes.append((COLOR_NAMES.get(color, color), *figure(kind, words)))

    def twins(self, point, center, reach):
        """Yields the points around `center` that are a whole number of repeats from `point`."""
        def steps(distance, step):
            return range(math.ceil((distance - reach) / step), int((distance + reach) // step) + 1)

        width, height, drop = self.repeat
        for column in steps(center.real - point.real, width):
            beside = point + column * complex(width, drop)
            for row in steps(center.imag - beside.imag, height):
                yield beside + row * height * 1j

    def color_at(self, point):
        for color, center, reach, covers in reversed(self.shapes):
            if any(covers(twin) for twin in self.twins(point, center, reach)):
                return color
        return self.ground
