#!/usr/bin/env -S python3 -B
"""A touch that stops the map from gliding changes nothing. Stet's own tabs never glide."""
import time

from chromium import open_page

FRAME = "document.querySelector('.frame')"
LINE = (474, 431)  # In the map's own units, the middle of (9, 5)-(11, 5).


def on_screen(phone, point):
    box = phone.evaluate("document.querySelector('.valley').getBoundingClientRect().toJSON()")
    scale = box["width"] / 1074
    return box["x"] + point[0] * scale, box["y"] + point[1] * scale


def saved(phone):
    return phone.evaluate("localStorage.game")


def wait_for_pieces(phone, count):
    phone.wait_until(f"document.querySelector('.tally').textContent.endsWith('shed{count} on the ground')")


def play_to_day_10(phone):
    phone.evaluate("document.querySelector('.valley').focus()")
    for key in ["ArrowRight", "x", "d", "d", "d", "x"]:
        phone.press(key)
    while phone.evaluate("document.querySelector('.date b').textContent") != "Day 10":
        phone.press("r")
    wait_for_pieces(phone, 8)


def come_to_rest(phone):
    phone.evaluate(f"{FRAME}.scrollTo(0, 0); scrollTo(0, 0)")
    time.sleep(0.5)


def stop_a_glide(phone):
    """Tries until the touch comes in time. Left alone, this flick takes the map to its end."""
    for _ in range(20):
        come_to_rest(phone)
        before = saved(phone)
        _, y = on_screen(phone, LINE)
        phone.flick(300, y, -40, 0)
        time.sleep(0.03)
        phone.touch([(200, y)])
        time.sleep(0.5)
        if 50 < phone.evaluate(f"{FRAME}.scrollLeft") < 250:
            assert saved(phone) == before, "stopping the map changed the game"
            return
        if saved(phone) != before:
            phone.press("u")
    raise AssertionError("no touch came while the map was gliding")


with open_page() as phone:
    play_to_day_10(phone)
    stop_a_glide(phone)
    wait_for_pieces(phone, 8)
    phone.touch([on_screen(phone, LINE)])
    wait_for_pieces(phone, 7)
