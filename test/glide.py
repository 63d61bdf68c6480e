#!/usr/bin/env -S python3 -B
"""However the map glides, a touch that stops it changes nothing. Stet's own tabs never glide."""
import json
import time

from chromium import open_page

FRAME = "document.querySelector('.frame')"
LINE = (474, 431)  # In the map's own units, the middle of (9, 5)-(11, 5).


def on_screen(phone, point):
    box = phone.evaluate("document.querySelector('.valley').getBoundingClientRect().toJSON()")
    scale = box["width"] / 1074
    return box["x"] + point[0] * scale, box["y"] + point[1] * scale


def state(phone):
    """The advice shows an order that was refused, which the save doesn't."""
    return phone.evaluate("[localStorage.game, document.querySelector('.advice').textContent]")


def wait_for_pieces(phone, count):
    phone.wait_until(f"document.querySelector('.tally').textContent.endsWith('shed{count} on the ground')")


def play_to_day_10(phone):
    phone.evaluate("document.querySelector('.valley').focus()")
    for key in ["ArrowRight", "x", "d", "d", "d", "x"]:
        phone.press(key)
    while phone.evaluate("document.querySelector('.date b').textContent") != "Day 10":
        phone.press("r")
    wait_for_pieces(phone, 8)


def open_save(phone, save, zoom=1):
    phone.call("Emulation.setPageScaleFactor", pageScaleFactor=1)
    phone.evaluate(f"localStorage.game = {json.dumps(save)}; history.scrollRestoration = 'manual'")
    phone.load()
    phone.call("Emulation.setPageScaleFactor", pageScaleFactor=zoom)
    time.sleep(0.2)


def is_stopped_harmlessly(phone, save, glide, touch):
    """Tries until the touch comes in time. Left alone, a flick would go over 250 pixels."""
    (across, down, zoom), (fingers, seconds) = glide, touch
    for _ in range(20):
        open_save(phone, save, zoom)
        before = state(phone)
        phone.flick(150, 250, across, down)
        time.sleep(0.02)
        phone.touch([(100 + 60 * i, 200) for i in range(fingers)], seconds)
        time.sleep(0.4)
        if 50 < phone.evaluate(f"{FRAME}.scrollLeft + visualViewport.pageTop") < 200:
            return state(phone) == before
    raise AssertionError("no touch came while the map was gliding")


def long_press(phone, point):
    """A phone follows this with no click. Chromium does the same only for a finger that's a mouse."""
    phone.call("Emulation.setEmitTouchEventsForMouse", enabled=True, configuration="mobile")
    for kind in ["mousePressed", "mouseReleased"]:
        phone.send("Input.dispatchMouseEvent", type=kind, x=point[0], y=point[1], button="left")
        time.sleep(1.5)


GLIDES = {"the map": (-40, 0, 1), "the page": (0, -40, 1), "the zoomed page": (0, -40, 1.5)}
TOUCHES = {"a touch": (1, 0.05), "a long touch": (1, 1.2), "two fingers": (2, 0.05)}

with open_page() as phone:
    play_to_day_10(phone)
    save, _ = state(phone)
    faults = [f"stopping {moving} with {stopper} gave an order"
              for moving, glide in GLIDES.items() for stopper, touch in TOUCHES.items()
              if not is_stopped_harmlessly(phone, save, glide, touch)]
    assert not faults, "\n".join(faults)

    # At rest, every touch counts, however slow it is.
    open_save(phone, save)
    line = on_screen(phone, LINE)
    phone.touch([line])
    wait_for_pieces(phone, 7)
    phone.touch([line], 1.2)
    wait_for_pieces(phone, 8)
    long_press(phone, line)
    wait_for_pieces(phone, 7)
