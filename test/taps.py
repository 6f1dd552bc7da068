#!/usr/bin/env python3
"""Double-taps the built page on a phone's screen, in Chromium.

A page test's taps never make a double click, so only this has the browser make one from touches.
"""
import collections
import sys
import time

sys.dont_write_bytecode = True
from support.chromium import run_tests

# On the phone, this board's 135 Hz span runs down the screen, 106 pixels from the left.
RECTANGLE = "195x165_675x165_675x405_195x405-1c90_2c90_3c90_4c90"
HEIGHT = 373

Outcome = collections.namedtuple("Outcome", "has_plucked pegs has_changed")
PLUCKED = Outcome(has_plucked=True, pegs=4, has_changed=False)
ADDED = Outcome(has_plucked=False, pegs=5, has_changed=True)

# A span is drawn with a blur while it rings.
WATCH = """
  window.seen = { blur: false, doubleClick: false }
  addEventListener("dblclick", () => seen.doubleClick = true)
  new MutationObserver(() => seen.blur ||= document.querySelector(".blur") != null)
    .observe(document.body, { childList: true, subtree: true })
"""


def open_rectangle(tab):
    tab.call("Emulation.setDeviceMetricsOverride", width=390, height=844, deviceScaleFactor=1, mobile=True)
    tab.call("Emulation.setTouchEmulationEnabled", enabled=True)
    tab.evaluate(f"location.hash = '{RECTANGLE}'")
    tab.wait_for("document.querySelectorAll('.peg').length == 4", "the rectangle didn't open")
    tab.wait_for("document.querySelector('#board').viewBox.baseVal.width == 600", "the box didn't stand on end")
    tab.evaluate(WATCH)


def double_tap(browser, first, second):
    """Taps at two distances from the left of the screen, a tenth of a second apart."""
    # On a busy machine the taps may come too far apart to count as a pair.
    for _ in range(10):
        with browser.first_visit() as tab:
            open_rectangle(tab)
            saved = tab.evaluate("localStorage.boards")
            for x in [first, second]:
                tab.call("Input.dispatchTouchEvent", type="touchStart", touchPoints=[{"x": x, "y": HEIGHT}])
                tab.call("Input.dispatchTouchEvent", type="touchEnd", touchPoints=[])
                time.sleep(0.1)

            tab.evaluate("requestAnimationFrame(() => requestAnimationFrame(() => seen.isDrawn = true))")
            tab.wait_for("seen.isDrawn", "the page stopped drawing")
            if tab.evaluate("seen.doubleClick"):
                return Outcome(
                    has_plucked=tab.evaluate("seen.blur"),
                    pegs=tab.evaluate("document.querySelectorAll('.peg').length"),
                    has_changed=tab.evaluate("localStorage.boards") != saved,
                )
    sys.exit(f"the browser never took taps at {first} and {second} for a double click")


def a_double_tap_beside_a_span_only_plucks_it_and_one_further_off_adds_a_peg(browser):
    for x, expected in [(117, PLUCKED), (95, PLUCKED), (150, ADDED)]:
        outcome = double_tap(browser, x, x)
        assert outcome == expected, f"two taps at {x} gave {outcome}"


def wherever_two_taps_land_they_either_pluck_or_add_a_peg(browser):
    # These cross all of the span's reach. A finger seldom lands twice on the same spot.
    outcomes = set()
    for first in range(80, 130, 7):
        for second in [first - 6, first, first + 6]:
            outcome = double_tap(browser, first, second)
            assert outcome in [PLUCKED, ADDED], f"taps at {first} and {second} gave {outcome}"
            outcomes.add(outcome)
    assert len(outcomes) == 2


run_tests([
    a_double_tap_beside_a_span_only_plucks_it_and_one_further_off_adds_a_peg,
    wherever_two_taps_land_they_either_pluck_or_add_a_peg,
])
