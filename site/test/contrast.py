#!/usr/bin/env -S python3 -B
"""In a high-contrast theme, every button that's chosen can be read, and looks chosen."""
import re
import sys

from chromium import new_tab


def luminance(color):
    linear = [c / 12.92 if c <= 0.04045 else ((c + 0.055) / 1.055) ** 2.4 for c in (c / 255 for c in color)]
    return 0.2126 * linear[0] + 0.7152 * linear[1] + 0.0722 * linear[2]


def contrast(a, b):
    darker, lighter = sorted([luminance(a), luminance(b)])
    return (lighter + 0.05) / (darker + 0.05)


def colors(tab, button):
    """The color of a button's words, and what's painted just inside its top edge."""
    ink, x, y = tab.run(f"""(button => {{
        button.scrollIntoView({{block: "nearest"}});
        const box = button.getBoundingClientRect();
        return [getComputedStyle(button).color, box.left + box.width / 2, box.top + 4];
    }})({button})""")
    return tuple(map(float, re.findall(r"[\d.]+", ink)[:3])), tab.color_at(x, y)


CHOSEN = """document.querySelectorAll("[aria-pressed=true], [aria-selected=true]")"""
UNCHOSEN = """document.querySelector(".moons [aria-pressed=false]")"""


def faults_of_chosen_buttons(tab):
    _, unchosen = colors(tab, UNCHOSEN)
    labels = tab.run(f"[...{CHOSEN}].map(button => button.ariaLabel ?? button.textContent)")
    assert {"Stand on Pavane", "Watch Minuet", "Rhythm", "Run backward"} <= set(labels), labels
    for at, label in enumerate(labels):
        ink, ground = colors(tab, f"{CHOSEN}[{at}]")
        if contrast(ink, ground) < 4.5:
            yield f"{label} has a contrast of {contrast(ink, ground):.1f}"
        if contrast(ground, unchosen) < 3:
            yield f"{label} doesn't look chosen"


faults = []
with new_tab() as tab:
    for theme in ["light", "dark"]:
        tab.open(1280, 840, {"forced-colors": "active", "prefers-color-scheme": theme})
        tab.click("Stand on Pavane", "Watch Minuet", "Rhythm", "Run backward", "Hear each lap")
        faults += [f"{theme}: {fault}" for fault in faults_of_chosen_buttons(tab)]

sys.exit("\n".join(faults) or None)
