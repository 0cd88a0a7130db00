"""The Python side of calculator.stet. All of the arithmetic is in legacy/sleeve_calculator.py."""

import sleeve_calculator
from stet import Counts, Gauge, Measurements


def size_sleeve(gauge: Gauge, measurements: Measurements) -> Counts:
    sizing = sleeve_calculator.size_sleeve(
        gauge.stitches, gauge.rows, gauge.over,
        measurements.cuff, measurements.upper_arm, measurements.length,
    )
    return Counts(cast_on=sizing.cast_on, top=sizing.top, rows=sizing.rows)


def stitch_counts(counts: Counts) -> list[int]:
    return sleeve_calculator.stitch_counts(counts.cast_on, counts.top, counts.rows)
