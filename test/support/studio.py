"""Steps in the game that the contrast scripts share."""
import json
import pathlib

here = pathlib.Path(__file__).parent
contrast_themes = ["dark", "light"]

# The recipe is open, Umbra and Zephyr are on the light table, and a nymph is in the pond.
request_7 = (here / "request_7.json").read_text()


def open_game(tab, save=None):
    """With no save, this goes on with the game that the browser has."""
    tab.call("Emulation.setDeviceMetricsOverride", width=1280, height=1300, deviceScaleFactor=1, mobile=False)
    set_theme(tab, "ordinary")
    if save:
        tab.visit("/icon.svg")
        tab.run(f"localStorage.setItem('game', {json.dumps(save)})")
    tab.visit("/")
    tab.run((here / "pixels.js").read_text())
    tab.wait_for("document.querySelector('.room')")


def set_theme(tab, theme):
    media = {"prefers-reduced-motion": "reduce"}
    if theme != "ordinary":
        media |= {"forced-colors": "active", "prefers-color-scheme": theme}
    tab.call("Emulation.setEmulatedMedia", features=[{"name": name, "value": value} for name, value in media.items()])


def click(tab, *labels):
    for label in labels:
        control = f"all('button').find(it => (it.ariaLabel ?? it.innerText).trim().startsWith({json.dumps(label)}))"
        tab.wait_for(control)
        tab.run(f"{control}.click()")


def screenshot(tab, **options):
    return tab.call("Page.captureScreenshot", optimizeForSpeed=True, **options)["data"]


def look(tab, theme):
    """Hands the page a picture of itself in this theme, once it has stopped changing."""
    set_theme(tab, theme)
    last, picture = None, screenshot(tab)
    while picture != last:
        last, picture = picture, screenshot(tab)
    tab.run(f"load('{picture}')")
