#!/usr/bin/env python3
"""A score reads the same way round on the screen, whatever the names.

Stet's page tests read text in the order that it's stored, so this measures each letter in Chromium.
"""
import json
import os
import pathlib
import signal
import sys
import tempfile

sys.dont_write_bytecode = True
from support.chromium import Chromium
from support.server import serving

READING = (pathlib.Path(__file__).parent / "support/reading.js").read_text()
HEBREW, ARABIC = "נועה", "نور"

# Each name as it's typed, and as it should stand on the screen from left to right.
SEEN = {
    HEBREW: HEBREW[::-1],
    ARABIC: ARABIC[::-1],
    f"{HEBREW} 2": f"2 {HEBREW[::-1]}",
    f"Noa {ARABIC}": f"Noa {ARABIC[::-1]}",
    f"{ARABIC}!": f"!{ARABIC[::-1]}",
    # A pasted name can bring invisible marks, which may open what they never close, or the reverse.
    "\u202eadA": "Ada",
    f"\u2069{HEBREW}": HEBREW[::-1],
    f"{ARABIC}\u2067": ARABIC[::-1],
}


def go_home(tab):
    tab.reopen(tab.evaluate("location.origin"))
    tab.expect_text(".start", "Start scoring")
    tab.evaluate(READING)


def start_match(tab, player, opponent):
    go_home(tab)
    for side, name in [("Player", player), ("Opponent", opponent)]:
        tab.evaluate(f"document.querySelector('[placeholder={side}]').focus()")
        tab.call("Input.insertText", text=name)
    tab.click(".start")


def tap(tab, letters):
    for letter in letters:
        tab.click(".point.side-player" if letter == "p" else ".point.side-opponent")


def press(tab, *labels):
    for label in labels:
        controls = "[...document.querySelectorAll('button, a, [role=menuitem]')]"
        is_named = f"it => (it.ariaLabel ?? it.textContent) == {json.dumps(label)}"
        tab.wait_for(f"{controls}.findLast({is_named}).click(), true")


def retire_opponent(tab):
    press(tab, "More", "A player retired")
    tab.click(".players .side-opponent")


def copy_summary(tab):
    press(tab, "More", "Copy a summary")
    tab.wait_for("document.querySelector('.toast').textContent.includes('is copied')")


def expect_reading(tab, selector, line):
    tab.wait_for(f"read(document.querySelector({json.dumps(selector)}))[0]", line)


def a_right_to_left_opponent(tab, name):
    seen = name[::-1]
    start_match(tab, "Mia", name)
    tap(tab, "p" * 24 + "oooopp")
    retire_opponent(tab)
    result = f"Mia beat {seen} 6–0 0–1 ret."
    press(tab, "Report")
    expect_reading(tab, ".story h2", result)
    copy_summary(tab)
    tab.wait_for("readClipboard().then(lines => lines[0])", result)
    press(tab, "All matches")
    expect_reading(tab, ".saved b", result)

    start_match(tab, "Mia", name)
    tap(tab, "p" * 12)
    press(tab, "Report")
    expect_reading(tab, ".story h2", f"Mia v {seen}, 3–0 so far")

    start_match(tab, "Mia", name)
    tap(tab, "o" * 8)
    expect_reading(tab, ".call", f"Game {seen}. 2–0 {seen}")


def two_right_to_left_names(tab):
    player, opponent = ARABIC[::-1], HEBREW[::-1]
    start_match(tab, ARABIC, HEBREW)
    tap(tab, "p" * 4)
    expect_reading(tab, ".call", f"Game {player}. 1–0 {player}")
    tap(tab, "p" * 44)
    press(tab, "Report")
    expect_reading(tab, ".story h2", f"{player} beat {opponent} 6–0 6–0")


def tour(tab, player, opponent):
    """Returns all that's read on the way through every screen and dialog that has a name in it."""
    lines = []

    def look(selector):
        tab.wait_for(f"document.querySelector({json.dumps(selector)}) != null")
        lines.extend(json.loads(tab.evaluate("JSON.stringify(read(document.body))")))

    def look_and_cancel(selector, cancel="Cancel"):
        look(selector)
        press(tab, cancel)

    start_match(tab, player, opponent)
    for letters in ["", "pppp", "oooo" * 2, "pppooop"]:
        tap(tab, letters)
        look(".call")
    press(tab, "Set the score")
    for pick in ["Set 1 games, [^:]*: 6", "Tiebreak points, [^:]*: 2"]:
        radios = f"[...document.querySelectorAll('input')].filter(it => /{pick}/.test(it.ariaLabel))"
        for side in range(2):
            tab.wait_for(f"{radios}[{side}].click(), true")
    look(".score-form")
    press(tab, "Save")
    for letters in ["o", "oooo", "pppp"]:
        tap(tab, letters)
        look(".call")
    press(tab, "Undo")
    look_and_cancel(".preview", "Keep as it is")
    press(tab, "More", "Change names or format")
    look_and_cancel("dialog form")
    press(tab, "More", "A player retired")
    look_and_cancel(".players")
    retire_opponent(tab)
    look(".minor .primary")
    press(tab, "Undo")
    look_and_cancel(".preview", "Keep as it is")

    press(tab, "Points")
    for chip in [".gap-chip", ".retirement-chip"]:
        tab.click(chip)
        look_and_cancel("dialog[open]")
    tab.click("#point-4")
    tab.click(".pick.side-opponent")
    look("dialog form")
    press(tab, "Save")
    look_and_cancel(".preview", "Keep as it is")

    press(tab, "Report")
    look(".story")
    tab.evaluate("document.querySelector('.chart input').focus()")
    tab.call("Input.dispatchKeyEvent", type="rawKeyDown", key="ArrowRight", windowsVirtualKeyCode=39)
    look("figcaption b")
    copy_summary(tab)
    lines.extend(json.loads(tab.evaluate("readClipboard().then(JSON.stringify)")))

    # The toast goes by the clock, so it's left behind here.
    go_home(tab)
    tab.click(".saved button")
    look("dialog.confirm")
    press(tab, "Delete")
    tab.wait_for("document.querySelector('.saved') == null")
    return lines


def everything_reads_as_with_latin_names(tab):
    latin = tour(tab, "Ann", "Bea")
    typed = list(SEEN)
    for player, opponent in [*zip(typed, typed[1:] + typed[:1]), ("Ann", ARABIC), (HEBREW, "Bea")]:
        for line, found in zip(latin, tour(tab, player, opponent), strict=True):
            wanted = line.replace("Ann", SEEN.get(player, player))
            wanted = wanted.replace("Bea", SEEN.get(opponent, opponent))
            if found != wanted:
                sys.exit(f"With {player!r} and {opponent!r}, the page reads\n{found}\nand not\n{wanted}")


signal.signal(signal.SIGALRM, lambda *_: sys.exit("The test ran out of time."))
signal.alarm(300)
with tempfile.TemporaryDirectory(ignore_cleanup_errors=True) as profile:
    with serving(os.environ["SITE"]) as home, Chromium(profile) as tab:
        tab.call("Browser.grantPermissions", permissions=["clipboardReadWrite", "clipboardSanitizedWrite"])
        tab.visit(home)
        tab.expect_text(".start", "Start scoring")
        tab.call("Emulation.setFocusEmulationEnabled", enabled=True)
        everything_reads_as_with_latin_names(tab)
        for name in [HEBREW, ARABIC]:
            a_right_to_left_opponent(tab, name)
        two_right_to_left_names(tab)
