"""Geometry for convex outlines whose corners run clockwise. Points are complex numbers."""


def edges(outline):
    return zip(outline, outline[1:] + outline[:1])


def depth(point, edge):
    """Returns how far a point is inside an edge of an outline."""
    start, end = edge
    return ((point - start) / (end - start)).imag * abs(end - start)


def trim(outline, edge):
    """Returns the part of a convex outline that's inside an edge."""
    kept = []
    for start, end in edges(outline):
        before, after = depth(start, edge), depth(end, edge)
        if before > 1e-9:
            kept.append(start)
        if (before > 1e-9) != (after > 1e-9):
            kept.append(start + (end - start) * (before - 1e-9) / (before - after))
    return kept
