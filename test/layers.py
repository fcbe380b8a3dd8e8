#!/usr/bin/env python3
"""Paints layered tanks at full size with the built program, $PROGRAM."""
import random

from measuring import measured_render, output_of

# No coat here takes over 2 seconds on four cores. This leaves room for a slow, busy machine.
MAX_SECONDS_PER_COAT = 20


def licks(rng, count):
    """Soft and hard shapes that fade, and cross each other."""
    lines = []
    for i in range(count):
        x, y = rng.uniform(0, 1200), rng.uniform(0, 600)
        p = [f"{x + rng.uniform(-150, 150):.2f},{y + rng.uniform(-90, 90):.2f}" for _ in range(4)]
        inside = f"#{rng.getrandbits(24):06x} #{rng.getrandbits(32):08x} clear"
        lines.append(f"curve M {p[0]} C {p[1]} {p[2]} {p[3]} Z inside {inside} outside clear soft {i % 3}")
    return "\n".join(lines)


def layered(layers, curves_each):
    rng = random.Random(1)
    base = output_of("sample")
    headings = [f"layer coat-{i} opacity 80 {'candy' if i % 3 == 1 else ''}" for i in range(layers)]
    return base + "".join(f"\n{heading}\n{licks(rng, curves_each)}" for heading in headings)


def render(drawing, width, *options, cores=4):
    """Returns the PNG and the peak memory."""
    layers = drawing.count("layer ")
    label = f"{layers} layers, {width} wide"
    png, seconds, peak = measured_render(label, drawing, "--width", str(width), *options, cores=cores)
    assert seconds < MAX_SECONDS_PER_COAT * (layers + 1)
    return png, peak


# Memory doesn't grow with the layers. If the 20 extra ones were kept, they'd take 4 bytes a pixel
# each. This allows them 2, for what the allocator holds on to.
_, with_few = render(layered(4, 10), 1500)
_, with_many = render(layered(24, 10), 1500)
assert with_many - with_few < 20 * 2 * 1500 * 750

# Nor does it grow with tapes, even if they're all still to be used. They'd take a byte a pixel each,
# and this allows them a half. Most are empty, which is quick to paint.
tapes = "".join(f"\nlayer tape-{i}" for i in range(100))
sprays = "".join(f"\nlayer spray-{i} within tape-{i}" for i in range(100))
_, with_tapes = render(layered(4, 10) + tapes + sprays, 1500)
assert with_tapes - with_few < 100 * 1500 * 750 / 2

# The same pixels on any number of threads, on either flank, and for one coat alone.
near = layered(2, 50)
far = output_of("mirror", "-", piped=near)
for drawing, options in ((near, []), (far, []), (near, ["--only", "coat-1"])):
    pictures = {render(drawing, 701, *options, cores=cores)[0] for cores in (1, 2, 3, 8)}
    assert len(pictures) == 1

taped = near.replace("layer coat-1", "layer coat-1 within coat-0")
assert len({render(taped, 701, cores=cores)[0] for cores in (1, 2, 3, 8)}) == 1

# A whole tank of 600 curves.
_, peak = render(layered(3, 200), 3000)
assert peak < 80 * 3000 * 1500

# A layer that's clear, or trimmed away, changes none of eight million pixels.
speck = "layer speck curve M 1075,461 L 1076,461 left clear right clear"
corner = "layer corner curve M 0,0 L 9,0 L 0,9 Z inside #fff outside clear soft 1"
assert render(f"{layered(0, 0)} {speck} {corner}", 4000)[0] == render(layered(0, 0), 4000)[0]

# Nor does one that's sprayed over a tank, if its tape is off the tank.
spray = f"layer spray within corner {licks(random.Random(2), 200)}"
sprayed, peak = render(f"{layered(0, 0)} {corner} {spray}", 2000)
assert sprayed == render(layered(0, 0), 2000)[0] and peak < 80 * 2000 * 1000 + (50 << 20)
