#!/usr/bin/env python3
"""Has the built program, $PROGRAM, order for the widest plot at the closest spacing.

The plot is a cogwheel of 200 corners, 10 km across, at the edge of the coordinates' range. The
written order is then checked against itself and against the plot's area.
"""
import fcntl
import json
import math
import os
import pty
import select
import struct
import termios

CORNERS = 200
SPACING = 0.1

points = []
for at in range(CORNERS):
    radius = 4999.99 if at % 2 == 0 else 4500
    angle = math.tau * at / CORNERS
    points.append((round(radius * math.cos(angle), 2), round(radius * math.sin(angle), 2)))

plot = {
    "name": "Le Grand Clos",
    "corners": [
        {"east": round(x - 9_995_000, 2), "north": round(y + 9_995_000, 2)} for x, y in points
    ],
    "planting": {
        "direction": {"bearing": 33.33},
        "row_spacing": SPACING,
        "vine_spacing": SPACING,
        "turning_room": 0,
        "side_margin": 0.01,
    },
    "grape": "Merlot",
    "active_lime": 10,
    "drought": "low",
}
os.mkdir("large")
with open("large/form.json", "w") as file:
    json.dump({"spare_rate": 100, "bundle_size": 1_000_000, "plots": [plot]}, file)

pid, terminal = pty.fork()
if pid == 0:
    fcntl.ioctl(0, termios.TIOCSWINSZ, struct.pack("4H", 24, 80, 0, 0))
    os.execv(os.environ["PROGRAM"], ["vine-order", "large"])


def press(keys, expected):
    os.write(terminal, keys)
    drawn = b""
    while expected not in drawn:
        assert select.select([terminal], [], [], 60)[0], f"it didn't show {expected}"
        drawn += os.read(terminal, 65536)


LEAVE_FULL_SCREEN = b"\x1b[?1049l"

press(b"", b"Merlot")
press(b"3", b"drawn")
press(b"5", b"recommended")
press(b"6", b"Bundles")
press(b"wq", LEAVE_FULL_SCREEN)
assert os.waitpid(pid, 0)[1] == 0

with open("large/order.txt", encoding="utf-8") as file:
    lines = [line.split() for line in file]
ordered = next(line for line in lines if line[:1] == ["Merlot"])
vines, spares, bundles, plants, left_over = map(int, ordered[-5:])
assert spares == vines and plants == bundles * 1_000_000 == vines + spares + left_over
assert 0 <= left_over < 1_000_000

header = next(at for at, line in enumerate(lines) if line[:2] == ["Row", "Vines"])
assert sum(int(row[1]) for row in lines[header + 1 :]) == vines

area = sum(a[0] * b[1] - b[0] * a[1] for a, b in zip(points, points[1:] + points[:1])) / 2
assert abs(vines * SPACING**2 / area - 1) < 1e-4, (vines, area)
