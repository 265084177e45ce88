#!/usr/bin/env python3
"""The notes that each kind of flight plays, and the wind."""
from support.chromium import Tab, expect, run
from support.playing import go_on, headline, open_game, wait_for_result

# This lists the pitch that each note starts at, and counts the changes to the wind.
EARS = """{
  window.notes = [];
  window.gusts = 0;
  const {setValueAtTime, setTargetAtTime} = AudioParam.prototype, {start} = OscillatorNode.prototype;
  Object.assign(AudioParam.prototype, {
    setValueAtTime(value, time) { this.first = value; return setValueAtTime.call(this, value, time) },
    setTargetAtTime(...given) { gusts++; return setTargetAtTime.apply(this, given) },
  });
  OscillatorNode.prototype.start = function (time) {
    notes.push(Math.round(this.frequency.first));
    return start.call(this, time);
  };
}"""

CHIMES, FANFARE, GROAN, THUD = [523, 587], [523, 659, 784, 1047], [330], [150]

# Left of the birch, right of the aspen and onto the maple, as "Copy link" wrote it.
PIPS_LINE = (
    "bluebell_ride.left-birch-right-aspen-maple.pip.P5ZB4pgp7PJkZGRkZGRkZGRkZGRkZGRkZGRkZGRkZGRkZ"
    "GRkZGRkZGRkZGRkZGRkZGRkZGRkZGRkZGRkZGRkZGRkZGRkZGRkZGRkZGRkZGRkZGRkZGRkZGRkZGRkZGRkZGRkZGRkZ"
    "GRkZGRkZGRkZGRkZGRkZGRkZGRkZGRkZGRkZGRkZGRkZGRkZGRkZGRkZGRkZGRkZGRkZGRkZGRkZGRkZGRkZGRkZGRkZ"
    "GRkZGRkZGRkZGRkZGRkZGRkZGRkZGRkZGRkZGRkZGRkZGRkZGRkZGRkZGRkZGRkZGRkZGRkZGRkZGRkZGRkZGRkZGRkZ"
    "GRkZGRkZGRkZGRkZGRkZGRkZGRkZGRkZGRkZGRkZGRkZGRkZGRkZGRkZGRkZGRkZGRkZGRkZGRkZGRkZGRkZGRkZGRkZ"
    "GRkZGRnZGpkbmRxZHRkdmR5ZHxkfmSAZIJkhGSFZIdkiGSJZIpki2SMZI1kjWSOZI5kj2SPZI9kj2SPZI9kjmSOZI5kj"
    "WSNZI1kjGSLZItkimSKZIlkiGSHZIdkhmSFZIRkg2SCZIJkgWSAZH9kfmR9ZHxkfGR7ZHpkeWR4ZHdkd2R2ZHVkdGR0Z"
    "HNkcmRxZHFkcGRvZG9kbmRtZG1kbGRsZGtkamRqZGlkaWRoZGhkaGRnZGdkZmRmZGZkZmRnZGhkaGRpZGlkamRqZGpka"
    "2RrZGxkbGRsZGxkbGRtZG1kbWRtZG1kbWRtZG1kbWRtZG1kbWRtZG1kbWRtZG1kbWRtZG1kbGRsZGxkbGRsZGxkbGRrZ"
    "Gtka2RrZGtka2RqZGpkamRqZGpkaWRpZGlkaWRpZGlkaGRoZGhkaGRoZGhkZ2RnZGdkZ2RnZGdkZmRmZGZkZmRmZGZkZ"
    "mRlZGVkZWRlZGVkZWRlZGVkZWRlZGVkZGRkZGRkZGRkZGRkZGRkZGRkZGRkZGRkZGRkZGRkZGRjZGNkY2RjZGNkY2RjZ"
    "GNkY2RjZGNkY2RkZGNkY2RjZGNkZGRjZGNkZGRjZGNkZGRjZGRkY2RkZGNkZGRjZGRkZGRkZGRkZGRkZGRkZGRlZGVkZ"
    "WRlZGVkZWRlZGVkZWRlZGVkZWRlZGZkZmRmZGZkZmRmZGZkZWRmZGZkZmRlZGZkZWRmZGVkZWRmZGVkZWRmZGVkZWRlZ"
    "GVkZWRlZGVkZWRlZGVkZWRlZGVkZWRlZGVkZWRlZGVkZWRlZGVkZWRlZGVkZWRlZGVkZWRlZGVkZWRlZGVkZWRlZGVkZ"
    "WRlZGVkZGRkZGRkZGRkZGRkZGRkZGRkZGRkZGRkZGRkZGRkZGRkZGRkZMhkyGTIZMhkyGTIZMhlyGTIZMhkyGTIZMhky"
    "GTIZchkyGTIZMhkyGTIZchkyGTIZMhkyGXIZMg.8cd6b170"
)


def listening(browser):
    tab = Tab(browser)
    tab.add_to_each_page(EARS)
    return open_game(tab)


def heard(tab):
    """The notes since this was last asked."""
    return tab.ask("notes.splice(0)")


def leap_straight(tab, flares):
    tab.click("Leap")
    if flares:
        tab.play(6)
        while not tab.texts(".cue.welcome"):
            assert not headline(tab), "there was no cue to flare"
            tab.play(0.1)
        tab.key_down("ArrowUp", "ArrowUp")
    wait_for_result(tab)
    tab.key_up("ArrowUp", "ArrowUp")


def each_pass_chimes_higher_and_then_the_ending_sounds(browser):
    tab = listening(browser)
    tab.click("Practice")
    for flares, card, ending in [(True, "Landed!", FANFARE), (False, "Thud!", THUD)]:
        leap_straight(tab, flares)
        expect((headline(tab), heard(tab)), (card, CHIMES + ending))
        go_on(tab)
    tab.close()


def a_missed_pass_groans_and_a_replay_sounds_like_a_flight(browser):
    tab = listening(browser)
    tab.ask(f"location.hash = {PIPS_LINE!r}")
    tab.wait_until("document.querySelector('.sent')")
    tab.click("Fly")
    leap_straight(tab, flares=False)
    expect(heard(tab), CHIMES[:1] + GROAN + THUD)
    tab.click("Back to the link")
    tab.click("Watch")
    wait_for_result(tab)
    expect(heard(tab), CHIMES + FANFARE)
    tab.close()


def with_sound_off_nothing_plays_then_or_later(browser):
    tab = listening(browser)
    tab.click("Practice")
    tab.click("Sound")
    leap_straight(tab, flares=True)
    tab.click("Sound")
    tab.play(1)
    expect((headline(tab), heard(tab), tab.ask("gusts")), ("Landed!", [], 0))
    tab.close()


def the_wind_blows_in_a_flight_and_the_menu_is_silent(browser):
    tab = listening(browser)
    tab.click("Practice")
    tab.click("Leap")
    tab.wait_until("gusts > 0")
    tab.click("Pause")
    tab.click("Leave practice")
    gusts = tab.ask("gusts")
    tab.play(30)
    expect((heard(tab), tab.ask("gusts")), ([], gusts))
    tab.close()


run(
    each_pass_chimes_higher_and_then_the_ending_sounds,
    a_missed_pass_groans_and_a_replay_sounds_like_a_flight,
    with_sound_off_nothing_plays_then_or_later,
    the_wind_blows_in_a_flight_and_the_menu_is_silent,
)
