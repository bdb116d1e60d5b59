#!/usr/bin/env -S python3 -B
"""Looks at the page's own pixels in a high-contrast theme, and at its layout in other fonts."""
import itertools, signal
from support.chromium import open_tab

SECRETS = [
    "blue goes far left", "white goes left", "red goes right", "yellow goes far right",
    "green goes on the heap", "small goes in row 1", "medium goes in row 2", "medium goes in row 3",
    "large goes in row 4", "he treasures feathers",
]


def first_morning(wishes):
    """The bird has the sample taste, and a small blue shell in far left row 1, spot 1."""
    shell = {"id": 0, "look": {"kind": "shell", "color": "blue", "bulk": "small"}, "nights_out": 0}
    return {"season": {
        "seed": 1,
        "taste": {"colors": ["blue", "white", "red", "yellow"], "slope": "even", "treasure": "feather"},
        "ground": {"places": [shell] + [None] * 39},
        "nights": [],
        "heap": [],
        "apprentices": [{"who": who, "visits": [], "practice": [None] * 32} for who in ["pip", "tuck", "wisp"]],
        "next_id": 1,
        "wishes": [{"spot": spot, "color": "blue"} for spot in wishes],
    }}


def play_to_the_end(tab, save):
    tab.open_save(save)
    tab.click("white goes left")
    tab.click("blue goes right")
    for day in range(2, 11):
        tab.click("Let night fall")
        tab.click("Skip to dawn")
        tab.wait_until("text => document.querySelector('.day').innerText == text", f"Day {day} of 10")


def luminance(color):
    linear = [c / 12.92 if c <= 0.04045 else ((c + 0.055) / 1.055) ** 2.4 for c in (n / 255 for n in color)]
    return 0.2126 * linear[0] + 0.7152 * linear[1] + 0.0722 * linear[2]


def stands_out(one, other):
    """WCAG asks for a contrast of 3 to 1 in a picture."""
    dark, light = sorted([luminance(one), luminance(other)])
    return (light + 0.05) / (dark + 0.05) >= 3


def inside(box):
    return {"x": box["x"] + 3, "y": box["y"] + 3, "width": box["width"] - 6, "height": box["height"] - 6}


def check_the_ending(tab):
    play_to_the_end(tab, first_morning(wishes=[27, 28, 29, 30, 31]))
    boxes = dict(zip(tab.attributes(".box", "title"), map(inside, tab.boxes(".box"))))
    colors = {title: tab.colors(box) for title, box in boxes.items()}
    paper = colors["red goes left"][0]
    marked = [title for title in boxes if stands_out(colors[title][0], paper)]
    assert sorted(marked) == sorted(SECRETS), f"the marked boxes are {marked}"
    assert tab.texts(".notebook header") == ["Field notes\n\nThe filled boxes show what he really wanted."]

    # He never moved, so there's no tally, and only a tick or a cross can be in a box.
    ticked = ["white goes left", "blue goes right"]
    for title in ticked + ["red goes right", "red goes left"]:
        has_sign = any(stands_out(color, colors[title][0]) for color in colors[title])
        assert has_sign == (title in ticked), title

    assert tab.attributes(".bar", "title") == ["10 s"] * 9
    assert all(stands_out(tab.colors(bar)[0], paper) for bar in tab.boxes(".bar")), "a bar can't be seen"


# Forced colors wipe out backgrounds, so this finds whatever is nothing but a patch of color.
MARK_PATCHES = """() => document.querySelectorAll('main *').forEach(it => {
  const is_painted = !getComputedStyle(it).backgroundColor.startsWith('rgba')
  if (is_painted && !it.innerText && !it.matches('button')) it.dataset.patch = it.className
})"""

HIDE_PATCH = "(i, is_hidden) => document.querySelectorAll('[data-patch]')[i].style.opacity = is_hidden ? 0 : ''"


def check_every_patch(tab, theme):
    tab.set_media({})
    play_to_the_end(tab, first_morning(wishes=[0, 28, 29, 30, 31]))
    tab.call(MARK_PATCHES)
    names = tab.attributes("[data-patch]", "data-patch")
    assert {"bar", "wished"} <= set(names), names

    tab.set_media(theme)
    lost = set()
    for i, box in enumerate(tab.boxes("[data-patch]")):
        shown = tab.colors(box)[0]
        tab.call(HIDE_PATCH, i, True)
        if tab.colors(box)[0] == shown:
            lost.add(names[i])
        tab.call(HIDE_PATCH, i, False)
    assert not lost, f"these can't be seen: {sorted(lost)}"


def check_the_caption(tab):
    tab.set_media({})
    tab.open_save(first_morning(wishes=[27, 28, 29, 30, 31]))
    tab.click("Her view")
    tab.wait_until("() => !!document.querySelector('.caption')")
    for width, font in itertools.product([390, 900, 1280], ["9px serif", "24px monospace", "36px sans-serif"]):
        tab.resize(width, 700)
        tab.call("font => document.querySelector('.caption').style.font = font", font)
        picture, caption = tab.boxes(".scene, .caption")
        assert picture["height"] > 150 and caption["top"] >= picture["bottom"], (width, font)


signal.alarm(300)
with open_tab() as tab:
    for scheme in ["light", "dark"]:
        theme = {"forced-colors": "active", "prefers-color-scheme": scheme}
        check_every_patch(tab, theme)
        tab.set_media(theme)
        check_the_ending(tab)
    check_the_caption(tab)
