#!/usr/bin/env -S python3 -B
"""Every picture comes back as it was when the browser's graphics process restarts."""
from chromium import open_browser

SAPLING = "/?oak=41&level=sapling"

# The canvases are drawn by a GPU that's simulated, and that may be restarted any number of times.
GPU = [
    "--use-angle=swiftshader",
    "--enable-unsafe-swiftshader",
    "--ignore-gpu-blocklist",
    "--disable-gpu-process-crash-limit",
]


def pictures(selector):
    """A script that sums up each canvas. It reads a copy, since one that's read leaves the GPU."""
    return f"""[...document.querySelectorAll({selector!r})].map(canvas => {{
        const {{ width, height }} = canvas
        const pen = new OffscreenCanvas(width, height).getContext('2d', {{ willReadFrequently: true }})
        pen.drawImage(canvas, 0, 0)
        const pixels = new Int32Array(pen.getImageData(0, 0, width, height).data.buffer)
        return pixels.reduce((sum, pixel) => (Math.imul(sum, 31) + pixel) | 0, 0)
    }})"""


def expect_same_after_reset(tab, selector="canvas"):
    tab.run("new Promise(done => requestAnimationFrame(() => requestAnimationFrame(done)))")
    before, words = tab.run(pictures(selector)), tab.run("document.body.innerText")
    assert before and 0 not in before, before

    tab.run("""window.restored = new Set()
        addEventListener('contextrestored', event => restored.add(event.target), true)""")
    tab.browser.call("Browser.crashGpuProcess")
    tab.wait_until("[...document.querySelectorAll('canvas')].every(it => restored.has(it))")
    tab.wait_until(pictures(selector), before)
    assert tab.run("document.body.innerText") == words


def a_hole_and_its_verdict(browser):
    tab = browser.open_tab(SAPLING, less_motion=False)

    # The unicorns never stand still.
    still = "canvas:not(.actors)"
    expect_same_after_reset(tab, still)

    tab.run("""window.notes = 0
        OscillatorNode.prototype.start = () => notes++
        OscillatorNode.prototype.stop = () => {}""")
    tab.answer("A↺")
    tab.wait_until("document.querySelector('.finding') !== null")
    heard = "[notes, JSON.stringify(localStorage)]"
    notes, saves = tab.run(heard)
    expect_same_after_reset(tab, still)
    assert notes > 0 and tab.run(heard) == [notes, saves]


def a_turned_horn(browser):
    tab = browser.open_tab("/?practice=spacing")
    tab.click("Horn B", "Upright")
    expect_same_after_reset(tab)
    assert tab.run("document.querySelector('.horn[aria-pressed=true]').ariaLabel") == "Horn B"


def every_canvas_of_every_screen(browser):
    """With less motion nothing is drawn again by chance, so every canvas has to be seen to."""
    tab = browser.open_tab(SAPLING)
    for answers, buttons in [
        ("", ["How to play"]),
        ("", ["Back to the oak", "End for end"]),
        ("D↺", []),
        ("", ["Horn A"]),
        ("", ["Next hole"]),
        ("C↺ C↺ A↺ D↻ A↺", ["Unscrew Humphrey"]),
        ("", ["Replay"]),
        ("", ["Practise this"]),
        ("A↺", []),
    ]:
        tab.answer(answers)
        tab.click(*buttons)
        expect_same_after_reset(tab)


for check in [a_hole_and_its_verdict, a_turned_horn, every_canvas_of_every_screen]:
    with open_browser(*GPU) as browser:
        check(browser)
