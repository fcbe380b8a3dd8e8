#!/usr/bin/env python3
"""Renders hundreds of curves at full size with the built program, $PROGRAM."""
import hashlib
import math
import random
import struct
import zlib

from measuring import measured_render, output_of

# A large render takes about 2 seconds on four cores. This leaves room for a slow, busy machine.
# It needs the optimized build that `stet test --thorough --scripts` makes.
MAX_SECONDS = 40
MAX_BYTES_PER_PIXEL = 80
SPARE_BYTES = 50 << 20


def tangle(count):
    """Curves that cross each other everywhere, some of them closed and some soft."""
    rng = random.Random(1)
    lines = ["canvas 2000 1000", "tank M 0 500 C 0 -300 1500 100 2000 700 C 1500 1100 0 1100 0 500 Z"]
    for i in range(count):
        x, y = rng.uniform(0, 2000), rng.uniform(0, 1000)
        p = [f"{x + rng.uniform(-300, 300):.2f},{y + rng.uniform(-200, 200):.2f}" for _ in range(4)]
        a, b = (" ".join(f"#{rng.getrandbits(24):06x}" for _ in range(3)) for _ in range(2))
        sides = f"Z inside {a} outside {b}" if i % 3 == 0 else f"left {a} right {b}"
        lines.append(f"curve M {p[0]} C {p[1]} {p[2]} {p[3]} {sides} soft {i % 4} {i % 7}")
    return "\n".join(lines)


def sample(style):
    return output_of("sample", "--style", style, "--seed", "2")


def whole_tank():
    """A sample's flames, with closed licks and open strokes scattered over them."""
    rng = random.Random(1)
    lines = [sample("flames")]
    for i in range(592):
        x, y, heading = rng.uniform(60, 1140), rng.uniform(60, 540), rng.uniform(0, math.tau)
        length, count = 1200 * rng.uniform(1 / 40, 1 / 4), 3 * rng.randint(2, 3)
        a, b = (
            " ".join(f"#{rng.getrandbits(24):06x}" for _ in range(rng.randint(2, 5))) for _ in range(2)
        )
        if i % 2 == 0:
            turns = [2 * k / count - 1 for k in range(1, count)]
            steps = [(1 - abs(t), math.copysign(rng.uniform(0.02, 0.15), t)) for t in turns] + [(0, 0)]
            sides = f"Z inside {a} outside {b}"
        else:
            steps = [(k / count, rng.uniform(-0.15, 0.15)) for k in range(1, count + 1)]
            sides = f"left {a} right {b}"
        dx, dy = length * math.cos(heading), length * math.sin(heading)
        p = [f"{x + on * dx - off * dy:.2f},{y + on * dy + off * dx:.2f}" for on, off in steps]
        pieces = " ".join(f"C {p[k]} {p[k + 1]} {p[k + 2]}" for k in range(0, count, 3))
        soft = f"soft {rng.uniform(0, 8):.2f}" if i % 4 < 2 else ""
        lines.append(f"curve M {x:.2f},{y:.2f} {pieces} {sides} {soft}")
    return "\n".join(lines)


def render(drawing, width, height, *options, cores=None):
    """Checks the time, the memory and the PNG's structure. Returns its filtered rows."""
    size = ["--width", str(width), "--height", str(height)]
    png, seconds, peak = measured_render(f"{width} x {height}", drawing, *size, *options, cores=cores)
    assert seconds < MAX_SECONDS
    assert peak < MAX_BYTES_PER_PIXEL * width * height + SPARE_BYTES

    assert struct.unpack(">II", png[16:24]) == (width, height)
    at, stream = 8, b""
    while at < len(png):
        end = at + 8 + int.from_bytes(png[at : at + 4], "big")
        assert zlib.crc32(png[at + 4 : end]) == int.from_bytes(png[end : end + 4], "big")
        if png[at + 4 : at + 8] == b"IDAT":
            stream += png[at + 8 : end]
        at = end + 4
    rows = zlib.decompress(stream)
    assert len(rows) == (4 * width + 1) * height
    return rows


def is_all(rows, width, pixel):
    """Whether every pixel is this one. The filter then leaves only the first."""
    line = b"\4" + bytes(4 * width)
    return rows == b"\4" + bytes(pixel) + line[5:] + line * (len(rows) // len(line) - 1)


def check_digest(rows, expected):
    found = hashlib.sha256(rows).hexdigest()[:16]
    assert found == expected, f"the pixels have changed: {found}"


# The longest sides, with colour that has to travel their whole length.
red_end = "canvas 1 1 curve M 0 {} L {} 0 left #f00 right #f00"
assert is_all(render(red_end.format(1, 0), 65536, 1), 65536, [255, 0, 0, 255])
assert is_all(render(red_end.format(0, 1), 3, 65536), 3, [255, 0, 0, 255])

# Crowded, tall pictures, where each row's overhead counts the most. The first two are the tallest of
# their widths that the wide solver takes. These come before the large renders, since a child's peak
# memory starts from this script's.
for width, height in ((129, 5882), (257, 11811), (40, 30000), (130, 30000), (30000, 130)):
    render(tangle(600), width, height, cores=4)

# The same pixels on any number of threads.
on_one = render(tangle(600), 1501, 777, cores=1)
for cores in (2, 3, 8):
    assert render(tangle(600), 1501, 777, cores=cores) == on_one

# The other flank, which is flipped on all cores.
far = output_of("mirror", "-", piped=tangle(600))
assert render(far, 1501, 777, cores=1) == render(far, 1501, 777, cores=3) != on_one

# One speck colours eight megapixels.
speck = "canvas 4000 2000 curve M 3584 1536 L 3585 1536 left #f00 right #f00"
assert is_all(render(speck, 4000, 2000), 4000, [255, 0, 0, 255])

# Nothing that's fitted against a cubic shows through it, on the canvas or beyond it.
arch = "curve M 40,180 C 40,-20 360,-20 360,180 Z inside #00f outside #00f"
half = "curve M 40,180 C 40,80 120,30 200,30 left #f00 right #f00"
assert is_all(render(f"canvas 400 200 {arch} {half}", 4000, 2000), 4000, [0, 0, 255, 255])
outer = "curve M -140,90 C -140,-110 180,-110 180,90 Z inside #f00 outside #f00"
inner = "curve M 130,-22.5 C 70,-72.5 -30,-72.5 -90,-22.5 L 20,80 Z inside #00f outside #f00"
assert is_all(render(f"canvas 40 20 {outer} {inner}", 4000, 2000), 4000, [0, 0, 255, 255])

# A drawing keeps its pixels from one version to the next, unless they were wrong.
check_digest(on_one, "86107f8f0092006c")
check_digest(render(tangle(600), 4000, 2000), "c7e04ade832941e7")
check_digest(render(tangle(40), 333, 4001, "--no-blur"), "533e7e62c1a743a3")
check_digest(render(whole_tank(), 7200, 3600), "35c5072c8c028b0e")
check_digest(render(sample("chrome"), 7200, 3600), "bd30ee12b4bca7b1")
