#!/usr/bin/env -S python3 -B
"""A page that the browser held for Back, or froze, catches up with no press."""
from chromium import open_browser

SAPLING = "/?oak=41&level=sapling"
REST_BADLY = "A↺ A↺ B↺ A↻ A↻"


def open_at_second_hole(browser):
    tab = browser.open_tab(SAPLING)
    tab.answer("D↺")
    tab.click("Next hole")
    tab.shows(".progress", "Hole 2 of 6 · 1 perfect")
    return tab


def finish(tab, answers, score):
    tab.answer(answers)
    tab.click("Unscrew Humphrey")
    tab.shows("h2", f"Humphrey is free! {score} of 6 were perfect.")


def expect_sixth_verdict(tab):
    tab.shows(".progress", "Hole 6 of 6 · 1 perfect")
    tab.wait_until("document.querySelector('.finding') !== null")
    assert tab.run("document.querySelector('.turns') === null")
    finish(tab, "", 1)
    tab.shows(".segmented button", "Sapling ★1")


def back_to_a_finished_game(browser):
    tab = open_at_second_hole(browser)
    tab.run("window.was_held = true")
    tab.visit("/")
    finish(tab, REST_BADLY, 1)
    tab.run("history.back()")
    tab.wait_until("window.was_held")
    expect_sixth_verdict(tab)

    tab.visit(SAPLING)
    tab.shows(".progress", "Hole 1 of 6 · 0 perfect")
    finish(tab, "D↺ C↺ C↺ A↺ D↻ B↻", 6)


def waking_to_a_finished_game(browser):
    first = open_at_second_hole(browser)
    first.call("Page.setWebLifecycleState", state="frozen")
    second = browser.open_tab("/")
    finish(second, REST_BADLY, 1)
    second.visit("/?oak=41&level=old")
    second.answer("D↻ D↺ C↺")
    second.click("Next hole")
    second.shows(".progress", "Hole 4 of 6 · 3 perfect")

    first.call("Page.setWebLifecycleState", state="active")
    first.call("Page.bringToFront")
    expect_sixth_verdict(first)
    first.visit("/")
    first.shows(".segmented [aria-pressed=true]", "Old oak")
    first.shows(".progress", "Hole 4 of 6 · 3 perfect")


for check in [back_to_a_finished_game, waking_to_a_finished_game]:
    with open_browser() as browser:
        check(browser)
