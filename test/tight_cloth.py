#!/usr/bin/env python3
"""Runs the built program where the search is hardest: on cloth that can nearly supply six cuts."""
import program

SECONDS_PER_RUN = 20


def fits(repeat, width, yards, size):
    dots = program.write_print(f"repeat {repeat}\ncircle red at 0,0 radius 1/16\n")
    options = dict(width=width, yards=yards, size=size)
    result = program.run(dots, must_succeed=False, timeout=SECONDS_PER_RUN, **options)
    assert result.returncode == 0 or "no sampled rosette fits" in result.stderr, result
    return result.returncode == 0


def close_in_on_largest_size(repeat, width, yards):
    """Each size that's tried is nearer to the one at which the cloth runs out."""
    small, large = 4, 12
    while large - small > 1 / 8:
        size = (small + large) / 2
        small, large = (size, large) if fits(repeat, width, yards, size) else (small, size)
    assert 4 < small and large < 12, (repeat, width, yards)


assert not fits("3/4x3/4", width=42, yards=0.5, size=10.25)
assert fits("1/2x1/2", width=42, yards=0.5, size=10)

close_in_on_largest_size("1x1 drop 1/3", width=42, yards=0.5)
close_in_on_largest_size("1/2x1/2", width=21, yards=0.5)
close_in_on_largest_size("1/8x1/8", width=18, yards=1)
close_in_on_largest_size("2x1/8", width=42, yards=0.25)
