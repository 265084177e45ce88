#!/usr/bin/env python3
"""Pinching on a phone."""
import random

from support.chromium import Tab, expect, run
from support.playing import crash, open_game


def touch(tab, change, fingers):
    """The fingers are in the screen's pixels, and Chromium wants the page's."""
    scale = view(tab)[0]
    points = [{"id": finger, "x": x / scale, "y": y / scale} for finger, (x, y) in fingers.items()]
    tab.send("Input.dispatchTouchEvent", type=f"touch{change}", touchPoints=points)
    settle(tab)


def slide(tab, *strokes):
    """Puts a finger on the start of each stroke in turn, and slides them all to their ends."""
    def at(share):
        return {finger: [a + (b - a) * share for a, b in zip(*stroke)] for finger, stroke in enumerate(strokes)}

    for count in range(len(strokes)):
        touch(tab, "Start", dict(list(at(0).items())[:count + 1]))
    for step in range(1, 6):
        touch(tab, "Move", at(step / 5))


def settle(tab):
    """A zoom only reaches the page with the browser's next frames."""
    tab.ask("new Promise(done => real_frame(() => real_frame(done)))")


def lift(tab):
    touch(tab, "End", {})


def view(tab):
    """The zoom, and how far the page has been scrolled."""
    return tab.ask("[visualViewport.scale, visualViewport.pageLeft, visualViewport.pageTop]")


def middle(tab, selector, place=0):
    return tab.ask(f"""(box => [box.x + box.width / 2, box.y + box.height / 2])(
        document.querySelectorAll({selector!r})[{place}].getBoundingClientRect())""")


def zoom(tab, scale):
    tab.send("Emulation.setPageScaleFactor", pageScaleFactor=scale)
    settle(tab)


def pinch(tab):
    slide(tab, [(20, 330), (180, 330)], [(370, 330), (210, 330)])
    lift(tab)


def open_phone(browser):
    return open_game(Tab(browser, 390, 664, is_phone=True))


def a_pinch_on_the_wood_undoes_a_zoom_from_the_menu(browser):
    tab = open_phone(browser)
    zoom(tab, 1.8)
    tab.click("Start the contest")

    # One finger still steers.
    slide(tab, [(200, 300), (100, 300)])
    expect(len(tab.texts(".stick")), 1)
    lift(tab)
    pinch(tab)
    expect(view(tab), [1, 0, 0])

    tab.click("Leap")
    assert tab.ask("""['.flare', '[aria-label=Pause]', '.scores', '.map'].every(selector => {
        const box = document.querySelector(selector).getBoundingClientRect();
        return box.width > 0 && box.x >= 0 && box.y >= 0
            && box.right <= visualViewport.width && box.bottom <= visualViewport.height;
    })""")

    flare = middle(tab, ".flare")
    slide(tab, [flare, flare], [(200, 400), (100, 400)])
    tab.play(1)
    expect(tab.texts(".flare[aria-pressed=true]"), ["Flare"])
    assert tab.ask("document.querySelector('.flyer').getAttribute('transform')").startswith("translate(-")
    lift(tab)
    expect(view(tab), [1, 0, 0])
    tab.close()


def scenes_of_play(tab):
    """Goes through a try at setting, and stops at each of its scenes."""
    tab.click("Start the contest")
    yield "the perch"
    crash(tab)
    yield "a result"
    tab.click("Back to the perch")
    tab.click("Leap")
    yield "the air"


def any_zoom_can_be_pinched_away_in_any_scene(browser):
    dice = random.Random(0)
    tab = open_phone(browser)

    # A browser keeps the zoom across a reload, so the page can start out with one.
    zoom(tab, 1.8)
    tab.ask("document.body.replaceChildren()")
    tab.send("Page.reload")
    tab.wait_until("document.querySelector('.menu')")
    tab.play(0.1)
    settle(tab)
    assert view(tab)[0] > 1, "the zoom didn't outlast the reload"
    for scene in scenes_of_play(tab):
        for scale in [None, 1.05, dice.uniform(1.1, 2), dice.uniform(2, 5)]:
            if scale:
                zoom(tab, scale)
            # The screen is only wide enough for one pinch to undo about 2.5 times.
            for _ in range(2 if view(tab)[0] > 2 else 1):
                pinch(tab)
            expect((scene, scale, view(tab)), (scene, scale, [1, 0, 0]))
    tab.close()


def no_two_thumbs_zoom_or_scroll_play(browser):
    dice = random.Random(0)
    tab = open_phone(browser)

    def anywhere():
        return dice.uniform(10, 380), dice.uniform(10, 650)

    for scene in scenes_of_play(tab):
        count = len(tab.texts(".overlay button"))
        starts = [(195, 330)] + [middle(tab, ".overlay button", place) for place in range(count)]
        for start in starts:
            # The first thumb is already sliding when the second comes down and pulls away from it.
            first = (start[0] - 40, start[1] + (40 if start[1] < 330 else -40))
            second = ((first[0] + 195) / 2 - 30, (first[1] + 330) / 2)
            slide(tab, [start, first])
            slide(tab, [first, first], [second, (10, 330)])
            lift(tab)
            slide(tab, [(195, 280), anywhere()], [start, anywhere()])
            lift(tab)
            expect((scene, start, view(tab)), (scene, start, [1, 0, 0]))
    tab.close()


def the_menu_and_the_book_zoom_and_the_fingers_press_nothing(browser):
    tab = open_phone(browser)
    for screen, button in [(".menu", ".start button"), (".book", ".book button")]:
        if screen == ".book":
            tab.click("Line book")
            tab.wait_until("document.querySelector('.book')")
        x, y = middle(tab, button)
        slide(tab, [(x, y), (x, y)], [(x - 30, y), (x - 30, y + (200 if y < 330 else -200))])
        lift(tab)
        assert view(tab)[0] > 1.2 and tab.texts(screen), (screen, view(tab))
        zoom(tab, 1)
    tab.close()


run(
    a_pinch_on_the_wood_undoes_a_zoom_from_the_menu,
    any_zoom_can_be_pinched_away_in_any_scene,
    no_two_thumbs_zoom_or_scroll_play,
    the_menu_and_the_book_zoom_and_the_fingers_press_nothing,
)
