#!/usr/bin/env python3
"""Pinching on a phone."""
from support.chromium import Tab, expect, run
from support.playing import open_game


def touch(tab, change, fingers):
    points = [{"id": finger, "x": x, "y": y} for finger, (x, y) in fingers.items()]
    tab.send("Input.dispatchTouchEvent", type=f"touch{change}", touchPoints=points)


def slide(tab, *strokes):
    """Puts a finger on the start of each stroke in turn, and slides them all to their ends."""
    def at(share):
        return {finger: [a + (b - a) * share for a, b in zip(*stroke)] for finger, stroke in enumerate(strokes)}

    for count in range(len(strokes)):
        touch(tab, "Start", dict(list(at(0).items())[:count + 1]))
    for step in range(1, 11):
        touch(tab, "Move", at(step / 10))


def settle(tab):
    """A zoom only reaches the page with the browser's next frames."""
    for _ in range(3):
        tab.ask("new Promise(real_frame)")


def lift(tab):
    touch(tab, "End", {})
    settle(tab)


def view(tab):
    """The zoom, and how far the page has been scrolled."""
    return tab.ask("[visualViewport.scale, visualViewport.pageLeft, visualViewport.pageTop]")


def middle(tab, selector):
    return tab.ask(f"""(box => [box.x + box.width / 2, box.y + box.height / 2])(
        document.querySelector({selector!r}).getBoundingClientRect())""")


def zoom(tab, scale):
    tab.send("Emulation.setPageScaleFactor", pageScaleFactor=scale)
    settle(tab)


def pinch(tab):
    slide(tab, [(20, 330), (180, 330)], [(370, 330), (210, 330)])
    lift(tab)


def open_phone(browser):
    return open_game(Tab(browser, 390, 664, is_phone=True))


def a_pinch_on_the_wood_undoes_a_zoom_from_the_menu(browser):
    tab = open_phone(browser)
    zoom(tab, 1.8)
    tab.click("Start the contest")
    pinch(tab)
    expect(view(tab), [1, 0, 0])

    tab.click("Leap")
    assert tab.ask("""['.flare', '[aria-label=Pause]', '.scores', '.map'].every(selector => {
        const box = document.querySelector(selector).getBoundingClientRect();
        return box.width > 0 && box.x >= 0 && box.y >= 0
            && box.right <= visualViewport.width && box.bottom <= visualViewport.height;
    })""")

    flare = middle(tab, ".flare")
    slide(tab, [flare, flare], [(200, 400), (100, 400)])
    tab.play(1)
    expect(tab.texts(".flare[aria-pressed=true]"), ["Flare"])
    assert tab.ask("document.querySelector('.flyer').getAttribute('transform')").startswith("translate(-")
    lift(tab)
    expect(view(tab), [1, 0, 0])
    tab.close()


run(a_pinch_on_the_wood_undoes_a_zoom_from_the_menu)
