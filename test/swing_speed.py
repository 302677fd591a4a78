#!/usr/bin/env python3
"""Checks that the open page of the book adds little to the cost of each frame of the swing.

It goes by Chromium's own processor time, which a busy machine disturbs less than a frame rate.
With --rates, it prints the frame rates with the processor slowed six times instead.
"""
import contextlib, itertools, json, statistics, sys, time

from chromium import open_browser, serve_site

# A frame may cost this many times what it does with the three-wrap page open.
MOST_RATIO = 1.8


def knots_of_size(size):
    return [
        {"wraps": wraps}
        for wraps in itertools.product(["left", "center", "right"], repeat=size)
        if all(a != b for a, b in zip(wraps, wraps[1:])) and "center" not in wraps[-3:-1] and wraps[-1] == "center"
    ]


@contextlib.contextmanager
def open_game(address, knots, width):
    with open_browser() as tab:
        tab.call("Emulation.setDeviceMetricsOverride", width=width, height=800, deviceScaleFactor=1, mobile=False)
        tab.call("Page.enable")
        tab.call("Page.addScriptToEvaluateOnNewDocument", source=f"localStorage.collection = JSON.stringify({json.dumps({'knots': knots})})")
        tab.call("Page.navigate", url=address)
        while not tab.run("document.querySelector('.tiles') !== null"):
            time.sleep(0.1)
        tab.call("Performance.enable")
        yield tab


def turn_to(tab, size):
    tab.run(f"document.querySelectorAll('[role=tab]')[{size - 3}].click(); scrollTo(0, 0)")
    tab.draw(10)
    assert tab.run("document.querySelectorAll('.tile').length") == len(knots_of_size(size))


def frame_cost(tab, size):
    turn_to(tab, size)
    before = tab.processor_seconds()
    tab.draw(20)
    return tab.processor_seconds() - before


def slowed_rate(tab, size):
    turn_to(tab, size)
    tab.call("Emulation.setCPUThrottlingRate", rate=6)
    before = time.monotonic()
    tab.draw(60)
    rate = 60 / (time.monotonic() - before)
    tab.call("Emulation.setCPUThrottlingRate", rate=1)
    return rate


def main():
    origin = serve_site()
    shorter = [knot for size in range(3, 9) for knot in knots_of_size(size)]
    is_smooth = True
    for width, found in itertools.product([1280, 390], [1, 128]):
        with open_game(origin, shorter + knots_of_size(9)[:found], width) as tab:
            title = f"{width} px wide, {found} of 128 found:"
            if "--rates" in sys.argv:
                rounds = [(slowed_rate(tab, 3), slowed_rate(tab, 9)) for _ in range(5)]
                three, nine = map(statistics.median, zip(*rounds))
                print(title, f"{three:.1f} frames a second at three wraps, and {nine:.1f} at nine")
            else:
                ratio = statistics.median(frame_cost(tab, 9) / frame_cost(tab, 3) for _ in range(5))
                print(title, f"a frame costs {ratio:.2f} times as much at nine wraps as at three")
                is_smooth = is_smooth and ratio <= MOST_RATIO
    sys.exit(0 if is_smooth else f"The most that's allowed is {MOST_RATIO}.")


main()
