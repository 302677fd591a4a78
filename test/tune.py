#!/usr/bin/env python3
"""Checks the pitch of each note that a new game plays for its first knot.

The page's own tests can't hear it, so this lists the oscillators that the page starts in Chromium.
"""
import sys

from chromium import open_browser, serve_site
from player import load, tie_the_oriental

LISTEN = """{
    window.heard = []
    const start = OscillatorNode.prototype.start
    OscillatorNode.prototype.start = function (...when) {
        heard.push(Math.round(this.frequency.value))
        start.apply(this, when)
    }
}"""
WRAPS = [262, 523, 440]
TUCK = [262, 523, 440, 1047]


def main():
    origin = serve_site()
    with open_browser() as tab:
        load(tab, origin)
        tab.run(LISTEN)
        tie_the_oriental(tab)
        heard = tab.run("heard.join(' ')")
    print(f"LRC and its tuck played {heard} Hz")
    if [int(pitch) for pitch in heard.split()] != WRAPS + TUCK:
        sys.exit(f"They should play {WRAPS} and then {TUCK}.")


main()
