"""The old sleeve calculator.

A sleeve is knitted flat, from the cuff up. Odd rows are right-side rows, and an increase row adds
one stitch at each end. Numbers may be ints, Decimals or Fractions, and lengths all have one unit.
"""

from collections import namedtuple
from fractions import Fraction
from math import floor

Sizing = namedtuple("Sizing", "cast_on top rows")


def _nearest(amount, step):
    """Rounds to a multiple of step. A tie goes up, since a loose sleeve beats a tight one."""
    return step * floor(amount / step + Fraction(1, 2))


def size_sleeve(gauge_stitches, gauge_rows, gauge_over, cuff, upper_arm, length):
    """Turns measurements into the stitches at the cuff and at the top, and the rows between."""
    stitches_per_unit = Fraction(gauge_stitches) / Fraction(gauge_over)
    rows_per_unit = Fraction(gauge_rows) / Fraction(gauge_over)

    cast_on = _nearest(Fraction(cuff) * stitches_per_unit, 1)
    # Stitches are added in pairs, and the sleeve ends after a wrong-side row.
    top = cast_on + _nearest(Fraction(upper_arm) * stitches_per_unit - cast_on, 2)
    rows = _nearest(Fraction(length) * rows_per_unit, 2)
    return Sizing(cast_on, top, rows)


def increase_rows(cast_on, top, rows):
    """Returns the set of rows to increase on.

    The interval is rounded up, and the increases that then don't fit are bunched at the cuff.
    """
    pairs = (top - cast_on) // 2
    right_side_rows = range(1, rows + 1, 2)
    if pairs < 0:
        raise ValueError("the sleeve narrows")
    if pairs > len(right_side_rows):
        raise ValueError("too few rows for the increases")
    if pairs == 0:
        return set()

    interval = -(-len(right_side_rows) // pairs)
    chosen = set(right_side_rows[::interval])
    for row in right_side_rows:
        if len(chosen) == pairs:
            break
        chosen.add(row)
    return chosen


def stitch_counts(cast_on, top, rows):
    """Returns the stitches on the needle after each row. Item 0 is the cast-on."""
    increases = increase_rows(cast_on, top, rows)
    counts = [cast_on]
    for row in range(1, rows + 1):
        counts.append(counts[-1] + (2 if row in increases else 0))
    return counts
