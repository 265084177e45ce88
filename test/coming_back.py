#!/usr/bin/env python3
"""Leaving the game, and coming back by Back or Forward to a page that the browser had cached."""
import random

from support.chromium import Tab, expect, run
from support.playing import (
    crash, go_on, headline, letters, open_game, reach_an_attempt, wait_for_result,
)

# This counts the times that the tab has shown a page, and how many of those came from the cache.
COUNTS = """addEventListener('pageshow', event => {
  sessionStorage.shown = Number(sessionStorage.shown ?? 0) + 1;
  sessionStorage.cached = Number(sessionStorage.cached ?? 0) + event.persisted;
})"""


def new_tab(browser):
    tab = Tab(browser)
    tab.add_to_each_page(COUNTS)
    return open_game(tab)


# The browser asks before leaving a page that's writing to a book. A read waits for those writes.
WAIT_FOR_WRITES = """(async () => {
  for (const {name} of await indexedDB.databases()) {
    const database = await new Promise(done => indexedDB.open(name).onsuccess = event => done(event.target.result));
    await new Promise(done => database.transaction(database.objectStoreNames).oncomplete = done);
    database.close();
  }
})()"""


def move(tab, method, **params):
    tab.ask(WAIT_FOR_WRITES)
    shown = tab.ask("sessionStorage.shown")
    tab.send(method, **params)
    tab.wait_until(f"sessionStorage.shown > {shown} && document.querySelector('h1, h2')")


def leave(tab):
    move(tab, "Page.navigate", url=f"{tab.browser.address}/elsewhere")


def travel(tab, steps):
    """Goes Back, or Forward if the steps are above 0."""
    history = tab.send("Page.getNavigationHistory")
    entry = history["entries"][history["currentIndex"] + steps]
    move(tab, "Page.navigateToHistoryEntry", entryId=entry["id"])


def offer(tab):
    """What the menu offers to carry on."""
    assert tab.texts(".menu"), "this isn't the menu"
    return tab.texts(".carry-on small")


def carry_on(tab):
    expect(len(offer(tab)), 1)
    tab.click("Carry on the contest")


def finish(tab):
    assert tab.ask("sessionStorage.cached > 0"), "no page came from the cache, so this showed nothing"
    tab.close()


def back_offers_the_newer_contest(browser):
    tab = new_tab(browser)
    tab.click("Start the contest")
    leave(tab)
    open_game(tab)
    tab.click("Moth Wood")
    tab.click("Start the contest")
    tab.click("Start a new one")
    crash(tab)
    travel(tab, -1)
    travel(tab, -1)
    expect(offer(tab), ["in Moth Wood"])
    carry_on(tab)
    expect(headline(tab), "One more try to set a line")
    move(tab, "Page.reload")
    expect(offer(tab), ["in Moth Wood"])
    finish(tab)


def facing_a_line(browser):
    tab = new_tab(browser)
    tab.click("Start the contest")
    reach_an_attempt(tab)
    expect(letters(tab)[0], "")
    return tab


def back_takes_back_no_letter(browser):
    tab = facing_a_line(browser)
    leave(tab)
    carry_on(open_game(tab))
    crash(tab)
    travel(tab, -1)
    travel(tab, -1)
    carry_on(tab)
    expect((letters(tab)[0], headline(tab).startswith("Match")), ("T", False))
    finish(tab)


def leaving_is_free_on_the_perch_and_a_miss_in_midair(browser):
    tab = facing_a_line(browser)
    attempt = tab.texts(".prompt h2, .words")
    leave(tab)
    travel(tab, -1)
    carry_on(tab)
    expect((letters(tab)[0], tab.texts(".prompt h2, .words")), ("", attempt))

    tab.click("Leap")
    tab.play(1)
    leave(tab)
    travel(tab, -1)
    carry_on(tab)
    wait_for_result(tab)
    expect((letters(tab)[0], headline(tab)), ("T", "You missed, and took the T"))
    finish(tab)


# On a slow network, a cached page could be on the screen for a long time before anything else is.
HASTE = """addEventListener('pageshow', async event => {
  if (!event.persisted) return;
  await play(20);
  document.activeElement.dispatchEvent(new KeyboardEvent('keydown', {code: 'Space', key: ' ', bubbles: true}));
  document.querySelector('.primary')?.click();
  await play(2);
})"""


def play_at_random(tab, dice):
    """This starts at the menu, and may stop at any point of a contest."""
    if offer(tab) and dice.random() < 0.6:
        carry_on(tab)
    else:
        tab.click(dice.choice(["Bluebell Ride", "Amber Hollow"]))
        tab.click("Start the contest")
        if tab.texts("dialog"):
            tab.click("Start a new one")

    for _ in range(dice.randrange(14)):
        if tab.texts(".prompt .primary") == ["Leap"] and dice.random() < 0.7:
            crash(tab)
        elif tab.texts(".prompt, .watching") and tab.texts(".prompt .primary") != ["See the standings"]:
            go_on(tab)
            tab.play(1)

    for label in dice.choice([[], [], ["Pause"], ["Pause", "Give up the contest"]]):
        tab.click(label)

    # This stands in for a win.
    trophies = dice.choice(['{"woods":[]}', '{"woods":["moth_wood"]}'])
    tab.ask(f"localStorage.trophies = {trophies!r}")


def menu_and_book(tab):
    offer(tab)
    menu = tab.texts(".menu")
    tab.click("Line book")
    tab.wait_until("document.querySelector('.book')")
    book = tab.texts(".book")
    tab.click("Close the book")
    return menu, book


def any_way_back_saves_nothing_and_shows_what_a_reload_does(browser):
    for seed in range(3):
        dice = random.Random(seed)
        tab = new_tab(browser)
        tab.add_to_each_page(HASTE)
        move(tab, "Page.reload")

        # The game is then at every other place in the tab's history.
        for _ in range(2):
            play_at_random(tab, dice)
            leave(tab)
            open_game(tab)

        place = 2
        for _ in range(4):
            play_at_random(tab, dice)
            saved = tab.ask("({...localStorage})")
            steps = dice.choice([other - place for other in range(3) if other != place])
            place += steps
            travel(tab, 2 * steps)
            assert tab.ask("({...localStorage})") == saved, f"coming back saved something, with seed {seed}"
            shown = menu_and_book(tab)
            move(tab, "Page.reload")
            expect(shown, menu_and_book(tab))
        finish(tab)


run(
    back_offers_the_newer_contest,
    back_takes_back_no_letter,
    leaving_is_free_on_the_perch_and_a_miss_in_midair,
    any_way_back_saves_nothing_and_shows_what_a_reload_does,
)
