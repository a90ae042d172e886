#!/usr/bin/env python3
"""Checks that what's drawn over the threads can be seen, on both boards and with awkward shades.

The page tests can't read the colors that the styles give, so this asks Chromium for them.
"""
import json
import os
import re
import signal
import sys

sys.dont_write_bytecode = True
from support import chromium

# Black, white, the gray that's farthest from both, and each board's felt and rim.
SHADES = ["#000000", "#ffffff", "#757575", "#10121c", "#5d3e26", "#f1dfbb", "#dcbf8e"]

# Each mark is given with what lies right beside it, which is never the threads.
ON_BOTH_SCREENS = [
    ((".nails circle:not(.labeled)", "fill"), (".nails circle:not(.labeled)", "stroke")),
    ((".nails .labeled", "fill"), (".nails .labeled", "stroke")),
    ((".nails text", "fill"), (".rim", "stroke")),
]
WHILE_DRAWING = [
    ((".guide", "stroke"), (".edging:has(+ .guide)", "stroke")),
    ((".selected-curve", "stroke"), (".edging:has(+ .selected-curve)", "stroke")),
    ((".handle", "stroke"), (".handle", "fill")),
]
WHILE_WINDING = [
    ((".next-step text", "fill"), (".next-step circle:has(+ text)", "fill")),
    ((".next-step polyline", "stroke"), (".next-step path", "stroke")),
    ((".tip", "fill"), (".tip", "stroke")),
]


def style(tab, selector, name):
    return tab.wait_for(f"getComputedStyle(document.querySelector('.board {selector}'))['{name}']")


def luminance(color):
    channels = [int(part) / 255 for part in re.fullmatch(r"rgb\((\d+), (\d+), (\d+)\)", color).groups()]
    light = [c / 12.92 if c <= 0.04045 else ((c + 0.055) / 1.055) ** 2.4 for c in channels]
    return 0.2126 * light[0] + 0.7152 * light[1] + 0.0722 * light[2]


def check(tab, pairs, case):
    for pair in pairs:
        darker, lighter = sorted(luminance(style(tab, *part)) for part in pair)
        assert (lighter + 0.05) / (darker + 0.05) >= 4.5, (case, pair)


def width(tab, selector):
    return float(style(tab, selector, "stroke-width").removesuffix("px"))


signal.signal(signal.SIGALRM, lambda *_: sys.exit("Chromium stopped answering"))
signal.alarm(600)
with open("site/src/golden/heart.json") as example, chromium.Tab(os.environ["SITE"]) as tab:
    heart = json.load(example)
    for board in ["dark", "pale"]:
        for shade in SHADES:
            tab.open({**heart, "materials": {"board": board, "shades": [["rose", shade]]}})
            tab.click("Curve 1")
            check(tab, ON_BOTH_SCREENS + WHILE_DRAWING, (board, shade))
            assert (luminance(style(tab, ".felt", "fill")) > 0.5) == (board == "pale")
            for line in [".guide", ".selected-curve"]:
                assert width(tab, ".edging") >= width(tab, line) + 3

            tab.click("Get the steps")
            check(tab, WHILE_WINDING + ON_BOTH_SCREENS, (board, shade))
        print(f"the {board} board: {len(SHADES)} shades")
