#!/usr/bin/env python3
"""A score reads the same way round on the screen, whatever the names.

Stet's page tests read text in the order that it's stored, so this measures each letter in Chromium.
"""
import json
import os
import pathlib
import signal
import sys
import tempfile

sys.dont_write_bytecode = True
from support.chromium import Chromium
from support.server import serving

READING = (pathlib.Path(__file__).parent / "support/reading.js").read_text()
HEBREW, ARABIC = "נועה", "نور"


def start_match(tab, player, opponent):
    tab.visit(home)
    tab.expect_text(".start", "Start scoring")
    tab.evaluate(READING)
    for side, name in [("Player", player), ("Opponent", opponent)]:
        tab.evaluate(f"document.querySelector('[placeholder={side}]').focus()")
        tab.call("Input.insertText", text=name)
    tab.click(".start")


def tap(tab, letters):
    for letter in letters:
        tab.click(".point.side-player" if letter == "p" else ".point.side-opponent")


def press(tab, *labels):
    for label in labels:
        controls = "[...document.querySelectorAll('button, a, [role=menuitem]')]"
        is_named = f"it => (it.ariaLabel ?? it.textContent) == {json.dumps(label)}"
        tab.wait_for(f"{controls}.findLast({is_named}).click(), true")


def retire_opponent(tab):
    press(tab, "More", "A player retired")
    tab.click(".players .side-opponent")


def copy_summary(tab):
    press(tab, "More", "Copy a summary")
    tab.wait_for("document.querySelector('.toast').textContent.includes('is copied')")


def expect_reading(tab, selector, line):
    tab.wait_for(f"read(document.querySelector({json.dumps(selector)}))[0]", line)


def a_right_to_left_opponent(tab, name):
    seen = name[::-1]
    start_match(tab, "Mia", name)
    tap(tab, "p" * 24 + "oooopp")
    retire_opponent(tab)
    result = f"Mia beat {seen} 6–0 0–1 ret."
    press(tab, "Report")
    expect_reading(tab, ".story h2", result)
    copy_summary(tab)
    tab.wait_for("readClipboard().then(lines => lines[0])", result)
    press(tab, "All matches")
    expect_reading(tab, ".saved b", result)

    start_match(tab, "Mia", name)
    tap(tab, "p" * 12)
    press(tab, "Report")
    expect_reading(tab, ".story h2", f"Mia v {seen}, 3–0 so far")

    start_match(tab, "Mia", name)
    tap(tab, "o" * 8)
    expect_reading(tab, ".call", f"Game {seen}. 2–0 {seen}")


def two_right_to_left_names(tab):
    player, opponent = ARABIC[::-1], HEBREW[::-1]
    start_match(tab, ARABIC, HEBREW)
    tap(tab, "p" * 4)
    expect_reading(tab, ".call", f"Game {player}. 1–0 {player}")
    tap(tab, "p" * 44)
    press(tab, "Report")
    expect_reading(tab, ".story h2", f"{player} beat {opponent} 6–0 6–0")


signal.signal(signal.SIGALRM, lambda *_: sys.exit("The test ran out of time."))
signal.alarm(300)
with tempfile.TemporaryDirectory(ignore_cleanup_errors=True) as profile:
    with serving(os.environ["SITE"]) as home, Chromium(profile) as tab:
        tab.call("Browser.grantPermissions", permissions=["clipboardReadWrite", "clipboardSanitizedWrite"])
        tab.visit(home)
        tab.call("Emulation.setFocusEmulationEnabled", enabled=True)
        for name in [HEBREW, ARABIC]:
            a_right_to_left_opponent(tab, name)
        two_right_to_left_names(tab)
