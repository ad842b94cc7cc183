#!/usr/bin/env python3
"""Has the built program, $PROGRAM, order for the widest plot at the closest spacing.

The plot is a cogwheel of 200 corners, 10 km across, at the edge of the coordinates' range. The
written order is then checked against itself and against the plot's area. That's done again with
a pond of as many corners, and a hundred trees in and around it, and then with the vines centred.
"""
import fcntl
import json
import math
import os
import pty
import select
import struct
import termios

CORNERS = 200
SPACING = 0.1

points = []
for at in range(CORNERS):
    radius = 4999.99 if at % 2 == 0 else 4500
    angle = math.tau * at / CORNERS
    points.append((round(radius * math.cos(angle), 2), round(radius * math.sin(angle), 2)))
area = sum(a[0] * b[1] - b[0] * a[1] for a, b in zip(points, points[1:] + points[:1])) / 2


def corners(spots):
    return [{"east": round(x - 9_995_000, 2), "north": round(y + 9_995_000, 2)} for x, y in spots]


plot = {
    "name": "Le Grand Clos",
    "corners": corners(points),
    "planting": {
        "direction": {"bearing": 33.33},
        "row_spacing": SPACING,
        "vine_spacing": SPACING,
        "turning_room": 0,
        "side_margin": 0.01,
    },
    "grape": "Merlot",
    "active_lime": 10,
    "drought": "low",
}


def press(terminal, keys, expected):
    os.write(terminal, keys)
    drawn = b""
    while expected not in drawn:
        assert select.select([terminal], [], [], 60)[0], f"it didn't show {expected}"
        drawn += os.read(terminal, 65536)


LEAVE_FULL_SCREEN = b"\x1b[?1049l"


def check(folder, plot, bare_area):
    os.mkdir(folder)
    with open(f"{folder}/form.json", "w") as file:
        json.dump({"spare_rate": 100, "bundle_size": 1_000_000, "plots": [plot]}, file)

    pid, terminal = pty.fork()
    if pid == 0:
        fcntl.ioctl(0, termios.TIOCSWINSZ, struct.pack("4H", 24, 80, 0, 0))
        os.execv(os.environ["PROGRAM"], ["vine-order", folder])

    press(terminal, b"", b"Merlot")
    press(terminal, b"3", b"drawn")
    press(terminal, b"o", b"Obstacles")
    press(terminal, b"5", b"recommended")
    press(terminal, b"6", b"Bundles")
    press(terminal, b"wq", LEAVE_FULL_SCREEN)
    assert os.waitpid(pid, 0)[1] == 0

    with open(f"{folder}/order.txt", encoding="utf-8") as file:
        lines = [line.split() for line in file]
    ordered = next(line for line in lines if line[:1] == ["Merlot"])
    vines, spares, bundles, plants, left_over = map(int, ordered[-5:])
    assert spares == vines and plants == bundles * 1_000_000 == vines + spares + left_over
    assert 0 <= left_over < 1_000_000

    header = next(at for at, line in enumerate(lines) if line[:2] == ["Row", "Vines"])
    assert sum(int(row[1]) for row in lines[header + 1 :]) == vines

    assert abs(vines * SPACING**2 / (area - bare_area) - 1) < 1e-4, (vines, area)
    return [row[:3] for row in lines[header + 1 :]]


def obstacle(name, spots, clearance):
    return {"name": name, "corners": corners(spots), "clearance": clearance}


check("large", plot, 0)

# The pond is the plot at half its size. Half of the trees are in it, and so take nothing more.
obstacles = [obstacle("Pond", [(x / 2, y / 2) for x, y in points], 0.01)]
for at, (x, y) in enumerate(points[::2]):
    share = 0.3 if at % 2 == 0 else 0.7
    obstacles.append(obstacle(f"Tree {at}", [(x * share, y * share)], 100))
wooded = {**plot, "obstacles": obstacles}
bare_area = area / 4 + 50 * math.pi * 100**2
rows = check("wooded", wooded, bare_area)

# Each stretch keeps its number, its vines and its length.
centred = {**wooded, "planting": {**plot["planting"], "placement": "centred"}}
assert check("centred", centred, bare_area) == rows
