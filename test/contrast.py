#!/usr/bin/env python3
"""Pictures of the page with forced colors, which are also saved in tmp/screenshots."""
import base64
import json
import pathlib

from support.chromium import Tab, expect, run
from support.playing import go_on, letters, open_game, reach_an_attempt

STILL = """addEventListener('load', () => document.head.append(Object.assign(document.createElement('style'),
  {textContent: '* { animation: none !important; transition: none !important }'})))"""

# How many pixels differ between two pictures by a contrast of 3 to 1 or more.
DIFFERENCE = """async pictures => {
  const [first, second] = await Promise.all(pictures.map(async text => {
    const image = await createImageBitmap(new Blob([Uint8Array.from(atob(text), it => it.charCodeAt(0))]));
    const pen = new OffscreenCanvas(image.width, image.height).getContext('2d');
    pen.drawImage(image, 0, 0);
    return pen.getImageData(0, 0, image.width, image.height).data;
  }));
  const light = (data, at) => [.2126, .7152, .0722].reduce((sum, part, i) => sum + part * (data[at + i] / 255) ** 2.2, .05);
  let count = 0;
  for (let at = 0; at < first.length; at += 4) {
    const ratio = light(first, at) / light(second, at);
    count += Math.max(ratio, 1 / ratio) >= 3;
  }
  return count;
}"""

HIDE = "it.style.visibility = it.style.visibility ? '' : 'hidden'"
TAKE = "it.classList.toggle('taken')"
TURN = "it.ariaCurrent = it.ariaCurrent != 'true'"
PRESS = "it.ariaPressed = it.ariaPressed != 'true'"


def set_theme(tab, theme):
    """None is the ordinary look."""
    features = {"forced-colors": "active", "prefers-color-scheme": theme} if theme else {}
    tab.send("Emulation.setEmulatedMedia", features=[{"name": name, "value": value} for name, value in features.items()])


def save_picture(tab, name):
    path = pathlib.Path(f"tmp/screenshots/{name}.png")
    path.parent.mkdir(parents=True, exist_ok=True)
    path.write_bytes(base64.b64decode(tab.send("Page.captureScreenshot")["data"]))


def pixels_changed(tab, selector, toggle):
    """How much plain difference it makes to toggle the first element that matches."""
    def with_it(script):
        return tab.ask(f"(it => {script})(chosen)")

    tab.ask(f"void (chosen = document.querySelector({selector!r}))")
    box = with_it("it.getBoundingClientRect().toJSON()")
    clip = {"x": box["x"] - 4, "y": box["y"] - 4, "width": box["width"] + 8, "height": box["height"] + 8, "scale": 1}
    pictures = []
    for _ in range(2):
        pictures.append(tab.send("Page.captureScreenshot", clip=clip, optimizeForSpeed=True)["data"])
        with_it(toggle)
    return tab.ask(f"({DIFFERENCE})({json.dumps(pictures)})")


def carry_on_with(tab, taken):
    tab.ask(f"""{{
      const kept = JSON.parse(localStorage.contest);
      kept.scorecard.entrants.forEach((entrant, i) => entrant.letters = {taken}[i]);
      localStorage.contest = JSON.stringify(kept);
      document.body.replaceChildren();
    }}""")
    open_game(tab).click("Carry on the contest")


def in_the_air(browser, width):
    """The player is on an attempt. They and Bramble each have a T."""
    tab = Tab(browser, width, 640, is_phone=width < 1000)
    tab.add_to_each_page(STILL)
    open_game(tab).click("Start the contest")
    reach_an_attempt(tab)
    carry_on_with(tab, [1, 0, 1])
    tab.click("Leap")
    tab.play(2)
    expect(letters(tab), ["T", "", "T"])
    return tab


def to_the_standings(tab):
    carry_on_with(tab, [3, 0, 1])
    tab.play(1)
    go_on(tab)


def expect_plain(tab, name, marks):
    for theme in ["dark", "light"]:
        set_theme(tab, theme)
        save_picture(tab, f"{name}-{theme}")
        faint = [selector for selector, toggle, least in marks if pixels_changed(tab, selector, toggle) < least]
        expect((name, theme, faint), (name, theme, []))


def the_letters_the_turn_and_the_dial_are_plain(browser):
    for width in [320, 1280]:
        tab = in_the_air(browser, width)
        expect_plain(tab, f"contrast-air-{width}", [
            (".scores .taken", TAKE, 60),
            (".scores [aria-current=true]", TURN, 200),
            (".dial .fill", HIDE, 200),
            (".dial .limit", HIDE, 16),
        ])
        to_the_standings(tab)
        expect_plain(tab, f"contrast-standings-{width}", [(".standings .taken", TAKE, 60)])
        tab.close()


def marks_in(tab, part):
    """One of each kind of thing that's drawn in this part of the page, and each state that it shows."""
    kinds = tab.ask(f"""[...document.querySelectorAll(':is({part}) *')]
        .filter(it => !it.firstElementChild && !it.closest('.portrait, .glyph') && it.checkVisibility())
        .map(it => [it.localName, ...it.classList].join('.'))""")
    marks = [(f":is({part}) {kind}", HIDE) for kind in dict.fromkeys(kinds)]
    states = [(".taken", TAKE), ("[aria-current=true]", TURN), (".wood", PRESS), (".flare", PRESS), (".star", PRESS)]
    return marks + [(f":is({part}) {it}", toggle) for it, toggle in states if tab.texts(f":is({part}) {it}")]


def faded(tab, part):
    """What's plain in the ordinary look, and all but gone in a contrast theme."""
    marks = marks_in(tab, part)
    counts = {}
    for theme in ["dark", "light", None]:
        set_theme(tab, theme)
        save_picture(tab, f"contrast-{part.strip('.')}-{theme or 'ordinary'}")
        counts[theme] = [pixels_changed(tab, *mark) for mark in marks]
    assert max(counts[None]) > 100, "nothing was measured"
    return [(theme, mark[0]) for theme in ["dark", "light"]
            for mark, forced, usual in zip(marks, counts[theme], counts[None]) if usual >= 12 and forced < 6]


def nothing_that_is_plain_fades_in_a_contrast_theme(browser):
    tab = in_the_air(browser, 800)
    found = faded(tab, ".overlay")
    tab.click("Pause")
    tab.click("Give up the contest")
    found += faded(tab, ".menu")
    tab.click("Line book")
    tab.wait_until("document.querySelector('.entry')")
    expect(found + faded(tab, ".book"), [])
    tab.close()


run(the_letters_the_turn_and_the_dial_are_plain, nothing_that_is_plain_fades_in_a_contrast_theme)
