#!/usr/bin/env -S python3 -B
"""The chosen moons' names, "behind" and "ahead" can be read on the sky.

Give it a number to try more pairs, of which there are 132.
"""
import itertools
import math
import random
import sys

from chromium import new_tab

PHONE, DESKTOP = (390, 844), (1280, 840)
MOONS = "Jig Reel Polka Bolero Galop Conga Hora Samba Tango Minuet Waltz Pavane".split()
PAIRS = list(itertools.permutations(MOONS, 2))
PAIRS_TO_TRY = int(sys.argv[1]) if sys.argv[1:] else 12

# Notes where the latest frame put each word's ink, and each disc of a plain color.
WATCH_THE_PEN = """
    const pen = CanvasRenderingContext2D.prototype;
    const watch = (name, note) => {
        const draw = pen[name];
        pen[name] = function (...given) { note(this, ...given); return draw.apply(this, given); };
    };
    let circle;
    watch("setTransform", ({canvas}) => window.drawn = {size: [canvas.width, canvas.height], words: {}, discs: {}});
    watch("arc", (_, x, y) => circle = [x, y]);
    watch("fill", ({fillStyle}) => { if (typeof fillStyle == "string") drawn.discs[fillStyle] = circle; });
    watch("fillText", (pen, text, x, y) => {
        const ink = pen.measureText(text);
        drawn.words[text] = {color: pen.fillStyle, box: [
            x - ink.actualBoundingBoxLeft, y - ink.actualBoundingBoxAscent,
            x + ink.actualBoundingBoxRight, y + ink.actualBoundingBoxDescent,
        ]};
    });
"""


def gap(a, b):
    """Between two boxes, each of which is its left, top, right and bottom."""
    return math.hypot(max(a[0] - b[2], b[0] - a[2], 0), max(a[1] - b[3], b[1] - a[3], 0))


def faults_on_sky(tab, home, partner, mode):
    drawn = tab.run("drawn")
    words, (width, height) = drawn["words"], drawn["size"]
    for text in [home, partner] + (["behind", "ahead →"] if mode == "Turning" else []):
        if text not in words:
            yield f"{text} is missing"
            continue
        left, top, right, bottom = box = words[text]["box"]
        if left < 0 or top < 0 or right > width or bottom > height:
            yield f"{text} is cut off"
        for other in words:
            if other != text and gap(box, words[other]["box"]) < 3:
                yield f"{text} touches {other}"
        if text in (home, partner) and gap(box, drawn["discs"][words[text]["color"]] * 2) > 36:
            yield f"{text} is far from its moon"


def check(tab, size, home, partner, mode):
    time = tab.run("document.querySelector('.day').textContent")
    return [
        f"{size}, {mode}, from {home} watching {partner}, {time}: {fault}"
        for fault in faults_on_sky(tab, home, partner, mode)
    ]


faults = []
with new_tab() as tab:
    tab.send("Page.addScriptToEvaluateOnNewDocument", source=WATCH_THE_PEN)
    for size in [PHONE, DESKTOP]:
        for home, partner, jumps, time in [
            ("Polka", "Conga", 1, "Day 149, 00:00"),
            ("Galop", "Tango", 1, "Day 146, 13:30"),
            ("Samba", "Tango", 2, "Day 151, 00:00"),
            ("Pavane", "Samba", 0, "Day 144, 00:00"),
        ]:
            tab.open(*size)
            tab.click(f"Stand on {home}", f"Watch {partner}", *["Next close pass"] * jumps)
            tab.wait_until(f"document.querySelector('.day').textContent == '{time}'")
            faults += check(tab, size, home, partner, "Turning")

        for home, partner in random.Random(size[0]).sample(PAIRS, PAIRS_TO_TRY):
            tab.click(f"Stand on {home}")
            if not tab.run(f"""document.querySelector("[aria-label='Watch {partner}'][aria-pressed=true]") != null"""):
                tab.click(f"Watch {partner}")

            # The first look is at whatever time the last pair's pass was.
            for steps in [["Turning"], ["Next close pass", "Turning"], ["Pinned"], ["Above"]]:
                tab.click(*steps)
                faults += check(tab, size, home, partner, steps[-1])

sys.exit("\n".join(faults) or None)
