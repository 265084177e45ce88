"""Steps for the scripts that play the game."""


def open_game(tab):
    tab.send("Page.navigate", url=tab.browser.address)
    tab.wait_until("document.querySelector('.menu')")
    tab.play(0.1)
    return tab


def headline(tab):
    return "".join(tab.texts(".prompt h2"))


def letters(tab):
    return tab.ask("""[...document.querySelectorAll('.scores li')]
        .map(score => [...score.querySelectorAll('.taken')].map(it => it.textContent).join(''))""")


def go_on(tab):
    tab.ask("document.querySelector('.prompt .primary, .watching button').click()")


def wait_for_result(tab):
    for _ in range(40):
        if headline(tab):
            return
        tab.play(0.5)
    raise AssertionError("the flight never ended")


def crash(tab):
    """Leaps, and dives into the ground."""
    tab.click("Leap")
    tab.key_down("ArrowDown", "ArrowDown")
    wait_for_result(tab)
    tab.key_up("ArrowDown", "ArrowDown")


def reach_an_attempt(tab):
    """Crashes each try at setting and skips the rivals, until the player has a line to match."""
    while not headline(tab).startswith("Match"):
        if tab.texts(".prompt .primary") == ["Leap"]:
            crash(tab)
        elif headline(tab):
            go_on(tab)
        else:
            tab.click("Skip")
            wait_for_result(tab)
