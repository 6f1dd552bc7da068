#!/usr/bin/env python3
"""Plays the built page in Chromium, and listens to the samples that reach the loudspeakers.

Page tests have no audio thread, so only this runs the real speaker. Its times are counted in
samples, so that a busy machine doesn't change what it hears.
"""
import cmath
import math
import sys

sys.dont_write_bytecode = True
from support.chromium import run_tests

# The first board's notes, at a piano's pitches. Its spans are tuned to within 5 cents of them.
PITCHES = {"C3": 130.81, "G3": 196.00, "B3": 246.94, "C4": 261.63, "E4": 329.63, "G4": 392.00}

AUDIBLE = 0.01


def key_for(note):
    return f"[aria-label='Pluck {note}']"


def first_sound(tab):
    """Waits for a sound, and returns the number of its first sample."""
    onset = f"recorded[0].findIndex(sample => Math.abs(sample) > {AUDIBLE})"
    tab.wait_for(f"{onset} >= 0", "the page made no sound")
    return tab.evaluate(onset)


def listen(tab, start, after, seconds):
    """The left and right channels, from some seconds after the sample `start`."""
    rate = tab.evaluate("recordedRate")
    first, end = start + round(after * rate), start + round((after + seconds) * rate)
    tab.wait_for(f"recorded[0].length >= {end}", "the audio thread stopped")
    return tab.evaluate(f"recorded.map(channel => channel.slice({first}, {end}))")


def spectrum(tab, start, after):
    """The strength of each quarter hertz from 80 to 900, over half a second."""
    left, right = listen(tab, start, after, 0.5)

    # Adding up each eight samples keeps these frequencies, and leaves less to work through.
    rate = tab.evaluate("recordedRate") / 8
    samples = [sum(left[i:i + 8] + right[i:i + 8]) / 16 for i in range(0, len(left), 8)]
    tapered = [sample * math.sin(math.pi * i / len(samples)) ** 2 for i, sample in enumerate(samples)]

    def strength(hertz):
        turn, total = cmath.exp(2j * math.pi * hertz / rate), 0
        for sample in tapered:
            total = total * turn + sample
        return 4 * abs(total) / len(samples)

    return {quarters / 4: strength(quarters / 4) for quarters in range(4 * 80, 4 * 900)}


def cents_between(one, other):
    return abs(1200 * math.log2(one / other))


def expect_loudest(strengths, hertz, among_cents=math.inf):
    loudest = max((it for it in strengths if cents_between(it, hertz) < among_cents), key=strengths.get)
    assert cents_between(loudest, hertz) < 10, f"heard {loudest} Hz, and not {hertz}"
    assert strengths[loudest] > max(strengths.values()) / 50, f"{hertz} Hz is too faint"


def peak(samples):
    return max(abs(sample) for sample in samples)


def a_first_click_sounds_its_note_on_both_sides(browser):
    for note in ["C3", "G4"]:
        with browser.first_visit() as tab:
            tab.click(key_for(note))
            start = first_sound(tab)
            expect_loudest(spectrum(tab, start, after=0.2), PITCHES[note])
            for channel in listen(tab, start, 0, 0.2):
                assert 0.1 < peak(channel) < 1, f"{note} peaks at {peak(channel)}"


def a_first_touch_sounds_once_the_finger_lifts(browser):
    with browser.first_visit() as tab:
        tab.call("Emulation.setTouchEmulationEnabled", enabled=True)
        tab.call("Input.dispatchTouchEvent", type="touchStart", touchPoints=[tab.place_in(key_for("E4"))])
        tab.wait_for("window.recordedRate > 0", "the touch didn't ask for sound")
        tab.call("Input.dispatchTouchEvent", type="touchEnd", touchPoints=[])
        expect_loudest(spectrum(tab, first_sound(tab), after=0.2), PITCHES["E4"])


def a_ringing_note_rises_when_another_peg_is_pulled(browser):
    with browser.first_visit() as tab:
        peg, target = tab.place_in("#board", 164 / 900, 487 / 600), tab.place_in("#board", 40 / 900, 500 / 600)
        tab.click(key_for("G3"))
        first_sound(tab)
        tab.drag(peg, target)

        # The band grows from 2202 to 2342, which takes G3 from 196 to 202.6.
        expect_loudest(spectrum(tab, tab.evaluate("recorded[0].length"), after=0.2), 202.6, among_cents=100)


def a_strum_has_every_note_without_clipping_and_dies_away(browser):
    with browser.first_visit() as tab:
        tab.press("s")
        start = first_sound(tab)
        strengths = spectrum(tab, start, after=0.8)
        for hertz in PITCHES.values():
            expect_loudest(strengths, hertz, among_cents=50)
        for channel in listen(tab, start, 0, 1):
            assert peak(channel) < 1, f"the strum peaks at {peak(channel)}"
        for channel in listen(tab, start, 6, 0.1):
            assert peak(channel) < AUDIBLE, "the strum is still ringing"


def a_song_that_makes_the_first_sound_starts_on_its_first_note(browser):
    with browser.first_visit() as tab:
        # At the slowest tempo, a note lasts 0.6 seconds.
        slowest = tab.place_in("[type=range]", across=0.01)
        tab.drag(slowest, slowest)
        tab.press("k")
        tab.press("l")
        start = first_sound(tab)
        expect_loudest(spectrum(tab, start, after=0), PITCHES["C3"])
        expect_loudest(spectrum(tab, start, after=0.7), PITCHES["G3"], among_cents=50)


run_tests([
    a_first_click_sounds_its_note_on_both_sides,
    a_first_touch_sounds_once_the_finger_lifts,
    a_ringing_note_rises_when_another_peg_is_pulled,
    a_strum_has_every_note_without_clipping_and_dies_away,
    a_song_that_makes_the_first_sound_starts_on_its_first_note,
])
