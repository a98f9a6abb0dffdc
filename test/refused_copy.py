#!/usr/bin/env -S python3 -B
"""A link that the browser refuses to copy is shown in full, and stays until it's dismissed."""
import time

from chromium import open_browser

ANCIENT = "/?oak=41&level=ancient"

with open_browser() as browser:
    browser.call("Browser.setPermission", permission={"name": "clipboard-write"}, setting="denied")
    tab = browser.open_tab(ANCIENT)
    tab.answer("A↺ A↺ A↺ A↺ A↺ A↺")
    tab.click("Unscrew Humphrey", "Share this oak")

    message = f"This browser wouldn't copy the link, which is {browser.origin}{ANCIENT}"
    is_shown = f"document.body.innerText.split('\\n').includes({message!r})"
    tab.wait_until(is_shown)
    time.sleep(15)
    assert tab.run(is_shown)
