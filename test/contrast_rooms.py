#!/usr/bin/env -S python3 -B
"""In a contrast theme, every room and dialog tells all that it does in ordinary colors.

Whatever is on the page is compared with itself in ordinary colors, so a new mark is covered too.
"""
import sys

from support.chromium import open_tab
from support.studio import click, contrast_themes, here, look, open_game, request_7, screenshot

# These classes only set a mood, an emphasis or a layout. Words or shapes say all that they do.
ornaments = ["danger", "ghost", "light", "muted", "plain", "primary", "upright", "wanted-emblems", "warning"]

faults = set()
tried = set()


def shows(tab, state):
    """Whether taking a state away from its element changes a pixel."""
    clip = tab.run(f"clipOf({state})")
    before = screenshot(tab, clip=clip)
    tab.run(f"states[{state}].flip()")
    after = screenshot(tab, clip=clip)
    tab.run(f"states[{state}].flip()")
    return before != after


def compare(tab):
    look(tab, "ordinary")
    marks, colors = tab.run("findMarks()"), tab.run("readColors()")
    contrasts = tab.run("readMarks()")
    names = tab.run(f"findStates({ornaments})")
    states = [i for i, name in enumerate(names) if name not in tried and shows(tab, i)]
    tried.update(names)
    assert marks

    for theme in contrast_themes:
        look(tab, theme)
        for name, ordinary, forced in zip(marks, contrasts, tab.run("readMarks()"), strict=True):
            if forced < min(ordinary, 4.5):
                faults.add(f"{theme}: {name} is harder to see")
        for (name, ordinary, _), (_, _, forced) in zip(colors, tab.run("readColors()"), strict=True):
            if forced != ordinary:
                faults.add(f"{theme}: {name} has lost its color: {forced}, not {ordinary}")
        faults.update(f"{theme}: {names[i]} doesn't show" for i in states if not shows(tab, i))


def visit(tab, *controls):
    click(tab, *controls)
    compare(tab)


def reload(tab, save=None):
    open_game(tab, save)
    tab.run((here / "meanings.js").read_text())

    # A damselfly folds its wings a moment after it arrives.
    tab.wait_for("all('[aria-label$=\"with wings folded\"]').length")


with open_tab() as tab:
    reload(tab)
    compare(tab)
    visit(tab, "Pond")

    reload(tab, request_7)
    compare(tab)
    visit(tab, "Show Umbra")
    visit(tab, "Keep breeding", "Pond", "Nymph 2")
    click(tab, "Light table", "Sketch this: Umbra")
    tab.run("all('form input')[0].focus()")
    tab.call("Input.insertText", text="Umbra's own")
    click(tab, "Keep as a design", "Aim at")

    # This clears the toast, which could go at any moment.
    reload(tab)
    visit(tab, "Drawing board")
    visit(tab, "Pond", "Nymph 2")
    visit(tab, "Light table", "Hold up to your design: Umbra")
    visit(tab, "Carry on", "Drawing board")
    visit(tab, "Gallery")
    visit(tab, "Start over")
    visit(tab, "Cancel", "Field guide")

sys.exit("\n".join(sorted(faults)) or 0)
