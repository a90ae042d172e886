#!/usr/bin/env python3
"""Prints the template from the built site, and joins the PDF's pages by their crosses.

The page tests can't split a page into sheets of paper, so only this sees what a printer is sent.
"""
import json
import math
import os
import re
import signal
import sys

sys.dont_write_bytecode = True
from support import chromium, pdf

PAPERS = {"A4": (210, 297), "Letter": (215.9, 279.4)}

# Each frame has the most pages that it may take after the guide, if there's a limit.
FRAMES = [
    ({"shape": "circle", "size": 60, "nail_count": 240}, 10),
    ({"shape": "circle", "size": 20, "nail_count": 360}, 2),
    ({"shape": "rectangle", "size": 120, "sides": {"width": 20, "height": 120}, "nail_count": 48}, None),
    ({"shape": "square", "size": 120, "nail_count": 360}, None),
    ({"shape": "hexagon", "size": 97, "nail_count": 251}, None),
    ({"shape": "oval", "size": 120, "nail_count": 49}, None),
]


def design_on(frame):
    with open("site/src/golden/whirl.json") as example:
        return {**json.load(example), "frame": frame, "tolerance": 50}


def circles(page, diameter, is_filled):
    return [shape.middle for shape in page.shapes
            if shape.is_filled == is_filled and math.dist(shape.size, (diameter, diameter)) < 0.05]


def words_on(page):
    return " ".join(words for words, _ in page.texts)


def check_page(page, paper):
    assert math.dist(page.size, PAPERS[paper]) < 0.3, page.size
    corners = [corner for shape in page.shapes for corner in (shape.box[:2], shape.box[2:])]
    for x, y in corners + [place for _, place in page.texts]:
        assert 10 <= x <= page.size[0] - 10 and 10 <= y <= page.size[1] - 10, ("near the edge", x, y)
    assert any(math.dist(shape.size, (100, 0)) < 0.1 for shape in page.shapes), "no line is 10 cm long"
    assert "Up" in words_on(page)


def join(pages):
    """Returns each page's offset from the first, going only by the crosses that neighbors share."""
    first = min(pages)
    offsets, waiting = {first: (0, 0)}, [first]
    for here in waiting:
        for down, right in [(0, 1), (1, 0), (0, -1), (-1, 0)]:
            there = (here[0] + down, here[1] + right)
            if there not in pages:
                continue

            toward = lambda cross: cross[0] * right + cross[1] * down
            along = lambda cross: cross[0] * abs(down) + cross[1] * abs(right)
            ours = sorted(sorted(circles(pages[here], 4.8, False), key=toward)[-2:], key=along)
            theirs = sorted(sorted(circles(pages[there], 4.8, False), key=toward)[:2], key=along)
            assert math.dist(*ours) >= 70
            for a, b in zip(ours, theirs, strict=True):
                offset = (offsets[here][0] + a[0] - b[0], offsets[here][1] + a[1] - b[1])
                if there not in offsets:
                    offsets[there] = offset
                    waiting.append(there)
                assert math.dist(offsets[there], offset) < 0.05, ("the crosses don't meet", here, there)

            shift = toward(offsets[there]) - toward(offsets[here])
            assert pages[here].size[abs(down)] - 20 - shift >= 15, ("too little overlap", here, there)

    assert offsets.keys() == pages.keys(), "the pages aren't one piece"
    return offsets


def check_joined(pages, drawing):
    """Every dot is one of the single drawing's nails, and every nail has its dot and its number."""
    pattern = r'<circle cx="(\S+)" cy="(\S+)".*translate\((\S+) (\S+)\).*>(\d+)</text>'
    marks = {int(row[4]): [float(length) for length in row[:4]] for row in re.findall(pattern, drawing)}
    dots, numbers = [], []
    for name, (dx, dy) in join(pages).items():
        dots += [(x + dx, y + dy) for x, y in circles(pages[name], 1.2, True)]
        numbers += [(int(words), (x + dx, y + dy)) for words, (x, y) in pages[name].texts if words.isdigit()]

    # The two are laid on each other by their topmost and leftmost nails.
    dx, dy = (min(dot[axis] for dot in dots) - min(mark[axis] for mark in marks.values()) for axis in (0, 1))
    nails = {number: (mark[0] + dx, mark[1] + dy) for number, mark in marks.items()}
    assert all(any(math.dist(dot, nail) < 0.1 for nail in nails.values()) for dot in dots), "a stray dot"
    assert all(any(math.dist(dot, nail) < 0.1 for dot in dots) for nail in nails.values()), "a lost nail"
    assert {number for number, _ in numbers} == nails.keys(), "a lost number"
    for number, start in numbers:
        assert math.dist(start, (marks[number][2] + dx, marks[number][3] + dy)) < 4.2, number
    return nails


def check_template(tab, frame, most_pages):
    tab.open(design_on(frame))
    tab.send("Emulation.setEmulatedMedia", features=[{"name": "prefers-color-scheme", "value": "dark"}])
    for button in ["Pattern sheet", "Nail template", "Template on pages"]:
        tab.click(button)
    drawing = tab.downloaded("nail-template.svg")

    for paper in PAPERS:
        tab.click(paper)
        tab.wait_for(f"document.querySelector('.guide-page').textContent.includes('on {paper} paper')")
        promised = tab.wait_for("parseInt(document.querySelector('.page-count').textContent)")
        guide, *rest = printed = pdf.read(tab.print())
        assert len(printed) == promised and len(rest) <= (most_pages or len(rest)), len(printed)
        for page in printed:
            check_page(page, paper)

        pages = {tuple(map(int, re.search(r"Row (\d+), column (\d+)", words_on(page)).groups())): page
                 for page in rest}
        nails = check_joined(pages, drawing)
        assert len(pages) == len(rest) and len(nails) == frame["nail_count"]

        checks = re.findall(r"Nail (\d+) to nail (\d+): (\S+) mm", words_on(guide))
        assert len(checks) == 2
        for start, end, length in checks:
            assert abs(math.dist(nails[int(start)], nails[int(end)]) - float(length)) < 0.1
        print(f"{frame['shape']} of {frame['size']} cm on {paper}: {promised} pages")


def check_pattern_sheet(tab):
    """Once the template is closed, the sheet prints as it did before that was opened."""
    tab.open(design_on(FRAMES[0][0]))
    tab.click("Pattern sheet")
    tab.wait_for("document.querySelector('.pattern-sheet').getAnimations().length == 0")
    before = pdf.read(tab.print(is_plain=True))
    assert "Tie off gold" in words_on(before[-1])
    for button in ["Template on pages", "A4", "Back to the pattern sheet"]:
        tab.click(button)
    tab.wait_for("!document.querySelector('.paged-template')")
    after = pdf.read(tab.print(is_plain=True))
    assert [(page.size, page.texts) for page in after] == [(page.size, page.texts) for page in before]


signal.signal(signal.SIGALRM, lambda *_: sys.exit("Chromium stopped answering"))
signal.alarm(600)
with chromium.Tab(os.environ["SITE"]) as tab:
    for frame, most_pages in FRAMES:
        check_template(tab, frame, most_pages)
    check_pattern_sheet(tab)
