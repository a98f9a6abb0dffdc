#!/usr/bin/env -S python3 -B
"""Every picture comes back as it was when the browser's graphics process restarts."""
from chromium import open_browser

SAPLING = "/?oak=41&level=sapling"

# The canvases are drawn by a GPU that's simulated, and that may be restarted any number of times.
GPU = [
    "--use-angle=swiftshader",
    "--enable-unsafe-swiftshader",
    "--ignore-gpu-blocklist",
    "--disable-gpu-process-crash-limit",
]


def pictures(selector):
    """A script that reads a copy of each canvas, since a canvas that's read leaves the GPU."""
    return f"""[...document.querySelectorAll({selector!r})].map(canvas => {{
        const {{ width, height }} = canvas
        const pen = new OffscreenCanvas(width, height).getContext('2d', {{ willReadFrequently: true }})
        pen.fillRect(0, 0, width, height)
        pen.drawImage(canvas, 0, 0)
        return pen.getImageData(0, 0, width, height).data
    }})"""


def expect_same_after_reset(tab, selector="canvas"):
    tab.run("new Promise(done => requestAnimationFrame(() => requestAnimationFrame(done)))")
    words = tab.run("document.body.innerText")
    is_painted = tab.run(f"""window.before = {pictures(selector)}
        before.map(pixels => pixels.some((level, i) => i % 4 == 0 && level > 0))""")
    assert is_painted and all(is_painted), is_painted

    tab.run("""window.restored = new Set()
        addEventListener('contextrestored', event => restored.add(event.target), true)""")
    tab.browser.call("Browser.crashGpuProcess")
    tab.wait_until("[...document.querySelectorAll('canvas')].every(it => restored.has(it))")

    # The GPU doesn't smooth an edge in just the same way each time. Many levels are out by one in
    # 255, and a few dozen by more, where a unicorn without her horn has over 800.
    tab.wait_until(
        f"""{pictures(selector)}.map((pixels, canvas) =>
            pixels.filter((level, i) => Math.abs(level - before[canvas][i]) > 1).length < 100)""",
        is_painted,
    )
    assert tab.run("document.body.innerText") == words


def a_hole_and_its_verdict(browser):
    tab = browser.open_tab(SAPLING, less_motion=False)

    # The unicorns never stand still.
    still = "canvas:not(.actors)"
    expect_same_after_reset(tab, still)

    tab.run("""window.notes = 0
        OscillatorNode.prototype.start = () => notes++
        OscillatorNode.prototype.stop = () => {}""")
    tab.answer("A↺")
    tab.wait_until("document.querySelector('.finding') !== null")
    heard = "[notes, JSON.stringify(localStorage)]"
    notes, saves = tab.run(heard)
    expect_same_after_reset(tab, still)
    assert notes > 0 and tab.run(heard) == [notes, saves]


def a_turned_horn(browser):
    tab = browser.open_tab("/?practice=spacing")
    tab.click("Horn B", "Upright")
    expect_same_after_reset(tab)
    assert tab.run("document.querySelector('.horn[aria-pressed=true]').ariaLabel") == "Horn B"


def every_canvas_of_every_screen(browser):
    """Each is in a new page, so that no earlier reset has spoiled what it's compared with."""
    for address, answers, buttons in [
        ("/?oak=41&level=old", "D↻", ["Horn A", "How to play"]),
        (SAPLING, "D↺ C↺ C↺ A↺ D↻ A↺", ["Unscrew Humphrey", "Replay"]),
        ("/?practice=twist", "A↺", []),
    ]:
        tab = browser.open_tab(address)
        tab.answer(answers)
        tab.click(*buttons)
        expect_same_after_reset(tab)
        tab.call("Page.close")


for check in [a_hole_and_its_verdict, a_turned_horn, every_canvas_of_every_screen]:
    with open_browser(*GPU) as browser:
        check(browser)
