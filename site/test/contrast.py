#!/usr/bin/env -S python3 -B
"""In a high-contrast theme, a chosen button can be read, and looks chosen."""
import re
import sys

from chromium import new_tab


def luminance(color):
    linear = [c / 12.92 if c <= 0.04045 else ((c + 0.055) / 1.055) ** 2.4 for c in (c / 255 for c in color)]
    return 0.2126 * linear[0] + 0.7152 * linear[1] + 0.0722 * linear[2]


def contrast(a, b):
    darker, lighter = sorted([luminance(a), luminance(b)])
    return (lighter + 0.05) / (darker + 0.05)


def colors(tab, button):
    """The color of a button's words, and what's painted just inside its top edge."""
    ink, x, y = tab.run(f"""(button => {{
        button.scrollIntoView({{block: "nearest"}});
        const box = button.getBoundingClientRect();
        return [getComputedStyle(button).color, box.left + box.width / 2, box.top + 4];
    }})({button})""")
    return tuple(map(float, re.findall(r"[\d.]+", ink)[:3])), tab.color_at(x, y)


def moon(label):
    return f"""document.querySelector("[aria-label='{label}']")"""


faults = []
with new_tab() as tab:
    for theme in ["light", "dark"]:
        tab.open(1280, 840, {"forced-colors": "active", "prefers-color-scheme": theme})
        tab.click("Stand on Pavane", "Watch Minuet")
        _, unchosen = colors(tab, moon("Stand on Jig"))
        for label in ["Stand on Pavane", "Watch Minuet"]:
            ink, ground = colors(tab, moon(label))
            if contrast(ink, ground) < 4.5:
                faults.append(f"{theme}: {label} has a contrast of {contrast(ink, ground):.1f}")
            if contrast(ground, unchosen) < 3:
                faults.append(f"{theme}: {label} doesn't look chosen")

sys.exit("\n".join(faults) or None)
