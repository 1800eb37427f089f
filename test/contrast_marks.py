#!/usr/bin/env -S python3 -B
"""In a contrast theme, the gene marks, leans, names, choices and swatches can all be read."""
from support.chromium import open_tab
from support.studio import click, contrast_themes, look, open_game, request_7


def expect_legible(tab, selector, count):
    contrasts = tab.run(f"all('{selector}').map(contrastOf)")
    assert len(contrasts) == count and min(contrasts) >= 4.5, (selector, contrasts)


def check_light_table(tab, theme):
    click(tab, "Light table")
    look(tab, theme)
    umbra = tab.run("all('[aria-label=Umbra] .gene').map(borderOf)")
    zephyr = tab.run("all('[aria-label=Zephyr] .gene').map(borderOf)")
    wanted, useful = tab.run("all('.legend span').map(borderOf)")
    back_lean, back_pattern, sail = umbra[5], umbra[3], zephyr[0]
    assert (back_lean, back_pattern) == (wanted, useful), (back_lean, back_pattern)
    assert len({wanted, useful, sail}) == 3, f"Zephyr's sail is marked {sail}, as in the key"
    expect_legible(tab, ".label .arrow, .recipe .arrow", 12)
    expect_legible(tab, ".tile[aria-pressed=true] b", 2)


def check_board(tab, theme):
    click(tab, "Drawing board")
    look(tab, theme)
    chosen = tab.run("all('.tile:has(:checked)').map(borderOf)")
    others = tab.run("all('.tile:not(:has(:checked))').map(borderOf)")
    assert len(chosen) == 8 and others and set(chosen).isdisjoint(others), chosen


def check_pond(tab, theme):
    click(tab, "Pond", "Nymph 2")
    look(tab, "ordinary")
    swatches = tab.run("all('.chip').map(colorOf)")
    look(tab, theme)
    assert len(swatches) == 3 and tab.run("all('.chip').map(colorOf)") == swatches
    expect_legible(tab, ".tile[aria-pressed=true] :is(b, .wing, .drop, .arrow)", 13)


with open_tab() as tab:
    open_game(tab, request_7)
    for theme in contrast_themes:
        for check in [check_light_table, check_board, check_pond]:
            check(tab, theme)
