#!/usr/bin/env python3
"""After one visit, the built site opens and scores with its server gone.

Stet's page tests have no service worker, so this runs the real one in Chromium.
"""
import os
import shutil
import signal
import sys
import tempfile

sys.dont_write_bytecode = True
from support.chromium import Chromium
from support.server import serving


def score_point(tab, side, call):
    tab.click(f".point.side-{side}")
    tab.expect_text(".call", call)


def visit_at_home(tab, home):
    tab.visit(home)
    tab.expect_text(".start", "Start scoring")
    worker_state = "navigator.serviceWorker.getRegistration().then(it => it.active.state)"
    tab.wait_for(worker_state, "activated")


def score_at_the_court(tab, home):
    tab.visit(home)
    tab.wait_for("fetch('never-cached').then(() => 'online', () => 'offline')", "offline")
    tab.wait_for("fetch(document.querySelector('link[rel=icon]').href).then(it => it.ok)")
    tab.click(".start")
    score_point(tab, "player", "Fifteen–love")

    tab.reopen(tab.evaluate("location.href"))
    tab.expect_text(".call", "Fifteen–love")
    score_point(tab, "opponent", "Fifteen all")
    tab.click("[role=tab]:last-of-type")
    tab.expect_text(".big-points h2", "The biggest points")

    tab.reopen(home + "index.html")
    tab.expect_text(".saved b", "Player v Opponent, 0–0 so far")


signal.signal(signal.SIGALRM, lambda *_: sys.exit("The test ran out of time."))
signal.alarm(180)
with tempfile.TemporaryDirectory(ignore_cleanup_errors=True) as scratch:
    shutil.copytree(os.environ["SITE"], f"{scratch}/www/tennis")
    with serving(f"{scratch}/www") as origin, Chromium(f"{scratch}/profile") as tab:
        home = f"{origin}/tennis/"
        visit_at_home(tab, home)
    with Chromium(f"{scratch}/profile") as tab:
        score_at_the_court(tab, home)
