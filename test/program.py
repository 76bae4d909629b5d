"""Starts the built program, which saves its pictures in the script's working folder."""
import os
import pathlib
import subprocess

PROJECT = pathlib.Path(__file__).resolve().parent.parent
GARDEN = PROJECT / "prints/night-garden.print"
STRIPE = PROJECT / "prints/folk-stripe.print"
LOPSIDED = PROJECT / "test/lopsided.print"

# A stain, a pinhole, two creases, a lost corner with a snag in it, and two that are off the cloth.
FLAWS = [
    (3, 10, 2, 1.5), (20, 5, 0.0001, 0.0001), (0, 17, 50, 0.03), (8, 0, 0.03, 9000),
    (38, 30, 0.0625, 0.0625), (36, 28, 20, 9000), (42, 1, 1, 1), (9000, 9000, 9000, 9000),
]

FOLDER = pathlib.Path("quilt")
GALLERY = FOLDER / "gallery.svg"
CUTTING_MAP = FOLDER / "cutting-map.svg"


def write_print(text):
    path = pathlib.Path("cloth.print")
    path.write_text(text, encoding="utf-8")
    return path


def run(path, flaws=(), *, must_succeed=True, timeout=None, **options):
    """Plans cuts from a print. `yards=2` is --yards=2, and `stack=True` is --stack.

    A flaw is its distances across and down, its width and its length.
    """
    command = [os.environ["PROGRAM"], path, FOLDER]
    command += [f"--{name}" if value is True else f"--{name}={value}"
                for name, value in options.items()]
    command += ["--flaw={},{},{}x{}".format(*flaw) for flaw in flaws]
    result = subprocess.run(command, capture_output=True, encoding="utf-8", timeout=timeout)
    assert result.returncode == 0 or not must_succeed, result
    return result
