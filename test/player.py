"""Plays the built page in real time, for the scripts beside this file."""
import time


def wait_until(tab, condition):
    while not tab.run(condition):
        time.sleep(0.05)


def load(tab, origin):
    tab.run("window.isOld = true")
    tab.call("Page.navigate", url=origin)
    wait_until(tab, "!window.isOld && document.querySelector('.region.aimed') !== null")


def space(tab, kind):
    tab.call("Input.dispatchKeyEvent", type=kind, key=" ", code="Space", windowsVirtualKeyCode=32)


def tie_the_oriental(tab):
    # The page sends these keys itself, so that a busy machine can't make them late.
    for region in ["left", "right", "center"]:
        tab.run("""(async () => {
            const wraps = () => document.querySelectorAll('.necktie .band').length, before = wraps()
            while (wraps() == before) {
                await new Promise(requestAnimationFrame)
                if (document.querySelector('.region.aimed').dataset.region != '%s') continue
                for (const kind of ['keydown', 'keyup']) stage.dispatchEvent(new KeyboardEvent(kind, {key: ' ', code: 'Space', bubbles: true}))
                await new Promise(requestAnimationFrame)
            }
        })()""" % region)
    space(tab, "keyDown")
    wait_until(tab, "document.querySelector('.result') !== null")
    space(tab, "keyUp")
