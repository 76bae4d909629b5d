#!/usr/bin/env python3
"""Runs the built program where the search is hardest: on cloth that can nearly supply six cuts."""
import os
import pathlib
import subprocess

SECONDS_PER_RUN = 20


def fits(repeat, width, yards, size):
    pathlib.Path("dots").write_text(f"repeat {repeat}\ncircle red at 0,0 radius 1/16\n")
    options = [f"--width={width}", f"--yards={yards}", f"--size={size}"]
    command = [os.environ["PROGRAM"], "dots", "quilt", *options]
    result = subprocess.run(command, capture_output=True, timeout=SECONDS_PER_RUN)
    assert result.returncode == 0 or b"no rosette fits" in result.stderr, result
    return result.returncode == 0


assert not fits("3/4x3/4", width=42, yards=0.5, size=10.25)
