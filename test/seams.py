#!/usr/bin/env python3
"""Runs the built program, and checks in Chromium that no line shows where two repeats meet.

Each print has white shapes on navy. A picture is painted as it is, and then with a white ground, so
the pixels that change are those where the ground shows. Points are complex numbers.
"""
import base64
import json
import os
import pathlib
import random
import re
import shutil
import subprocess
import sys

import program
from fabric import Fabric
from outlines import depth, edges
from program import CUTTING_MAP, GALLERY
from viewer import Picture, rotation

NAVY = "#000080"
BROWSER = shutil.which("chromium") or shutil.which("chromium-browser")

# Lists the pixels that show more of the ground than the one above or to the left.
FIND_LINES = """
onload = () => {
  const images = [...document.images];
  const [width, height] = [images[0].width * zoom | 0, images[0].height * zoom | 0];
  const [navy, white] = images.map(image => {
    const canvas = new OffscreenCanvas(width, height).getContext("2d");
    canvas.scale(zoom, zoom);
    canvas.drawImage(image, 0, 0);
    return canvas.getImageData(0, 0, width, height).data;
  });
  const ground = at => white[4 * at] - navy[4 * at], found = [];
  for (let at = width; at < width * height; at++) {
    if (ground(at) - Math.min(ground(at - 1), ground(at - width)) > 6) {
      found.push([at % width, at / width | 0]);
    }
  }
  document.body.textContent = JSON.stringify(found);
};
"""


def lines_in(path, zoom):
    """Returns the points of the page where Chromium shows an edge of the ground."""
    svg = path.read_bytes()
    images = "".join(
        f"<img src='data:image/svg+xml;base64,{base64.b64encode(picture).decode()}'>"
        for picture in (svg, svg.replace(NAVY.encode(), b"#ffffff"))
    )
    page = pathlib.Path("page.html").resolve()
    page.write_text(f"<script>const zoom = {zoom};{FIND_LINES}</script><body>{images}</body>")
    command = [BROWSER, "--headless", "--no-sandbox", "--user-data-dir=browser", "--dump-dom"]
    shown = subprocess.run([*command, page.as_uri()], check=True, capture_output=True, timeout=120)
    pixels = json.loads(re.search(rb"<body>(.*)</body>", shown.stdout)[1])
    return [complex(x + 0.5, y + 0.5) / zoom for x, y in pixels]


def check(repeat, shape, zoom=1, **options):
    """Wherever either picture shows the ground, the cloth has some within three pixels."""
    text = f"repeat {repeat}\nground navy\n{shape}\n"
    program.run(program.write_print(text), **options)
    fabric = Fabric(text)
    for path, kind in (GALLERY, "piece"), (CUTTING_MAP, "cloth"):
        points = lines_in(path, zoom)
        for mark in Picture(path).of_class(kind):
            sides = list(edges(mark.corners()))
            for point in points[::len(points) // 2000 + 1]:
                if all(depth(point, side) > 1 / zoom for side in sides):
                    nearby = (point + 3 / zoom * rotation(angle) for angle in range(0, 360, 30))
                    colors = (fabric.color_at(mark.transform.undo(spot)) for spot in nearby)
                    assert NAVY in colors, (text, options, zoom, path, point)


def draw_prints(rng):
    """Yields a repeat, and a shape that meets its own copy there, for each way of meeting."""
    for kind in range(7):
        width, height = (rng.randrange(100, 600) / 100 for _ in "xy")
        drop = round(height * rng.choice([0, 0.25, 0.5]), 4)
        x, y = (rng.choice([0, rng.randrange(300) / 100]) for _ in "xy")
        across, down = complex(width, drop), height * 1j

        def through(*corners):
            return "through " + " ".join(f"{x + at.real:.5f},{y + at.imag:.5f}" for at in corners)

        middle = f"at {x + width / 2:.4f},{y + height / 2:.4f}"
        yield f"{width}x{height} drop {drop}", [
            f"rectangle #ffffff {middle} size {width}x{height}",
            f"rectangle #ffffff {middle} size {width}x{0.8 * height:.4f}",
            f"rectangle #ffffff {middle} size {height}x{0.8 * width:.4f} turn 90",
            f"polygon #ffffff {through(0, across, across + 0.8 * down, 0.8 * down)}",
            f"polygon #ffffff {through(0, 0.4 + 0.3j, 0.9, 0.9 + down, 0.4 + 0.3j + down, down)}",
            f"line #ffffff width {width} {through(0, down)}",

            # It crosses itself, and its halves, which run opposite ways, overlap the next copy's.
            f"polygon #ffffff {through(0, width, 1.5 * down, width + 1.5 * down)}",
        ][kind]


if not BROWSER:
    pathlib.Path(os.environ["SKIP_FILE"]).write_text("Chromium isn't installed")
    sys.exit()

check("6x6 drop 3", "rectangle white at 3,3 size 3x6", yards=1, size=5)

# Rounding leaves these copies 0.0001 inch apart.
check("2x2/3 drop 1/3", "polygon white through 0,2/3 1,2/3 1,4/3 0,4/3", yards=1, size=5)

for seed, zoom in enumerate([1, 1.5, 2]):
    for repeat, shape in draw_prints(random.Random(seed)):
        cuts = dict(height=4, stack=True) if seed % 2 else dict(size=5, samples=20)
        check(repeat, shape, zoom, yards=1.5, width=16, blocks=2, **cuts)
