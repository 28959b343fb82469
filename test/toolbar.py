#!/usr/bin/env python3
"""Hears the page ask to print, and refuses it the clipboard."""
import sys

sys.dont_write_bytecode = True
from chromium import new_profile, open_tab, serving_the_site, wait_until

# Each request to print notes the steps that the printout has just then.
HEAR_PRINTING = """() => {
  window.printed = []
  const steps = () => [...document.querySelectorAll(".printout .step > h2")]
  window.print = () => printed.push(steps().map(it => it.textContent))
}"""

with serving_the_site() as site, new_profile() as profile, open_tab(profile) as tab:
    tab.call("Page.navigate", url=site)
    tab.wait_for("712 ties")
    tab.run(HEAR_PRINTING)
    tab.press("Print the plan")
    wait_until("asked to print", lambda: tab.run("() => printed.length"))

    tab.call("Browser.setPermission", permission={"name": "clipboard-write"}, setting="denied")
    tab.press("Copy link")
    tab.wait_for("This browser wouldn't copy the link.")
    assert not tab.run("() => document.body.innerText.includes('has been copied')")

    # This comes last, so that a second request would have had time to come.
    printed = tab.run("() => printed")
    assert printed == [["1. Weld", "2. Madder", "3. Indigo", "Finish"]], printed
