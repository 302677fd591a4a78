#!/usr/bin/env python3
"""Checks what comes back after Chromium itself clears some or all of the site's data.

The page's own tests can only take keys away. They can't clear the copy of the spares that's in
IndexedDB, or send the page the event that a real clearing does.
"""
import json, sys, time

from chromium import open_browser, serve_site
from player import load, tie_the_oriental

KNOTS = {"knots": [{"wraps": ["left", "right", "left", "center"]}, {"wraps": ["center", "left", "right", "center"]}]}
MEDALS = {"best": [["interview", "gold"]]}
STANDING = """[...document.querySelectorAll('.rank b, .masthead a:first-of-type, [data-occasion=interview] .best')]
    .map(part => part.textContent).join(', ')"""
WON = "Junior Clerk, Collection: 3, Gold medal"
NEW_GAME = "Applicant, Collection: 0, No medal"


def play_in_a_new_tab_and_the_old(tab, origin):
    first = tab.session
    tab.open_another()
    load(tab, origin)
    tie_the_oriental(tab)
    time.sleep(2)
    tab.session = first
    tab.call("Page.bringToFront")
    tab.run("document.querySelector('.prompt button').click()")
    tie_the_oriental(tab)


def check(origin, storage_types, expected, before_reloading=None):
    with open_browser() as tab:
        load(tab, origin)
        tab.run(f"localStorage.collection = '{json.dumps(KNOTS)}'; localStorage.medals = '{json.dumps(MEDALS)}'")
        load(tab, origin)
        tie_the_oriental(tab)
        time.sleep(2)
        assert tab.run(STANDING) == WON
        tab.call("Storage.clearDataForOrigin", origin=origin, storageTypes=storage_types)
        time.sleep(2)
        if before_reloading:
            before_reloading(tab, origin)
        load(tab, origin)

        # The spares come back a moment after the page opens.
        for _ in range(10):
            time.sleep(2)
            if (standing := tab.run(STANDING)) == expected:
                return print(f"after clearing {storage_types}: {standing}")
        sys.exit(f"After clearing {storage_types}, the page shows {standing}, and not {expected}.")


def main():
    origin = serve_site()
    check(origin, "all", NEW_GAME)
    check(origin, "all", "Applicant, Collection: 1, No medal", before_reloading=play_in_a_new_tab_and_the_old)
    check(origin, "local_storage", WON)


main()
