#!/usr/bin/env python3
"""The keys, on layouts other than QWERTY."""
from support.chromium import Tab, expect, run
from support.playing import headline, open_game


def outcome(tab, code, key):
    """What becomes of a practice flight when this key is held. It starts and ends on the perch."""
    tab.click("Leap")
    tab.key_down(code, key)
    tab.play(0.3)
    tab.key_up(code, key)
    if headline(tab):
        return "goes back"

    if tab.texts("dialog"):
        result = "pauses"
        tab.click("Carry on")
    else:
        result = tab.ask("document.querySelector('.flyer').outerHTML + document.querySelector('.gauges').innerHTML")
    tab.click("Back to the perch")
    return result


def open_practice(browser):
    """Gives a function that says in words what a key does."""
    tab = open_game(Tab(browser))
    tab.click("Practice")
    known = {"F8": "nothing", "ArrowUp": "flares", "ArrowLeft": "left", "ArrowDown": "dives", "ArrowRight": "right"}
    names = {outcome(tab, key, key): name for key, name in known.items()}
    expect(len(names), len(known))

    def effect(code, key):
        result = outcome(tab, code, key)
        return names.get(result, result)

    return effect


def r_and_p_go_by_their_letters(browser):
    effect = open_practice(browser)
    for layout, code, key, wanted in [
        ("Dvorak", "KeyR", "p", "pauses"),
        ("Dvorak", "KeyO", "r", "goes back"),
        ("Dvorak", "KeyP", "l", "nothing"),
        ("Colemak", "KeyR", "p", "pauses"),
        ("Colemak", "KeyS", "r", "dives"),
        ("AZERTY", "KeyW", "z", "flares"),
        ("AZERTY", "KeyA", "q", "left"),
        ("Russian", "KeyR", "к", "goes back"),
    ]:
        for typed in [key, key.upper()]:
            expect((layout, typed, effect(code, typed)), (layout, typed, wanted))


QWERTY = "QWERTYUIOPASDFGHJKLZXCVBNM"

# What each layout types at those places, and which of its keys go back and pause.
LAYOUTS = [
    ("QWERTY", "qwertyuiopasdfghjklzxcvbnm", "r", "p"),
    ("Dvorak", "',.pyfgcrlaoeuidhtn;qjkxbm", "r", "p"),
    ("Colemak", "qwfpgjluy;arstdhneizxcvbkm", None, "p"),
    ("AZERTY", "azertyuiopqsdfghjklwxcvbn,", "r", "p"),
    ("Turkish F", "fgğıodrnhpuieaütkmljövcçzs", "r", "p"),
    ("Latvian", "ūgjrmvnzēčšusildateņbīkpoā", "r", "p"),
    ("Russian", "йцукенгшщзфывапролдячсмить", "к", "з"),
    ("Greek", ";ςερτυθιοπασδφγηξκλζχψωβνμ", "ρ", "π"),
    ("Thai", "ๆไำพะัีรนยฟหกดเ้่าสผปแอิืท", "พ", "ย"),
]


def each_key_of_each_layout_does_just_its_own_thing(browser):
    effect = open_practice(browser)
    steering = {"W": "flares", "A": "left", "S": "dives", "D": "right"}
    for layout, keys, back, pause in LAYOUTS:
        for place, key in zip(QWERTY, keys, strict=True):
            wanted = steering.get(place) or {back: "goes back", pause: "pauses"}.get(key, "nothing")
            for typed in {key, key.upper()}:
                expect((layout, typed, effect(f"Key{place}", typed)), (layout, typed, wanted))

    # A key that only starts an accent is no letter of any alphabet.
    expect([effect(code, "Dead") for code in ["KeyR", "KeyP"]], ["nothing", "nothing"])


run(r_and_p_go_by_their_letters, each_key_of_each_layout_does_just_its_own_thing)
