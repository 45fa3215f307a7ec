#!/usr/bin/env -S python3 -B
"""Kills a real browser, and starts it again on a Share link."""
import tempfile
import time

from chromium import Browser, Tab, link, serve

NINES = "90 91 92 93 94 95 96 97 98 99"
TITLES = ["El tranque del sábado", "El pase de Lázaro", "Uno", "Dos", "Tres"]


def expect_all_with_tres_open(tab):
    tab.click("#hands")
    # What the crash took comes back a moment after the page opens.
    tab.wait_for("document.querySelector('[role=menu]').textContent.includes('Dos')")
    time.sleep(2)
    shown = (tab.texts("#hands"), tab.texts("[role=menuitemradio]"))
    assert shown == (["Tres"], TITLES), shown


site = serve()
with tempfile.TemporaryDirectory(ignore_cleanup_errors=True) as profile:
    # With these waits, Chromium has written "Uno" to its local storage on disk, but not "Dos".
    with Browser(profile) as browser:
        tab = Tab(browser)
        for title, seconds in [("Uno", 7), ("Dos", 4)]:
            tab.visit(site + link(title, NINES, "95"))
            time.sleep(seconds)

    with Browser(profile) as browser:
        tab = Tab(browser)
        for address in [site + link("Tres", NINES, "95"), site]:
            tab.visit(address)
            expect_all_with_tres_open(tab)
