#!/usr/bin/env python3
"""Kills the browser after a change, and starts it again with a link as its first page."""
import base64
import json
import sys

sys.dont_write_bytecode = True
from chromium import new_profile, open_tab, serving_the_site, wait_until

COLORS = {"ground": "blue", "outline": "blue", "fill": "blue", "accent": "blue"}
STRIPE = {"id": 0, "motif": "plain", "colors": COLORS}
BAND = {"pattern": {"stripes": [STRIPE]}, "baths": ["indigo"]}

# The browser is slow to put a page's texts on the disk, so Stet keeps a copy in IndexedDB.
HAS_A_COPY = """async () => {
  const answer = request => new Promise(done => request.onsuccess = () => done(request.result))
  let records = 0
  for (const { name } of await indexedDB.databases()) {
    const database = await answer(indexedDB.open(name))
    for (const store of database.objectStoreNames) {
      records += await answer(database.transaction(store).objectStore(store).count())
    }
    database.close()
  }
  return records > 0
}"""

with serving_the_site() as site, new_profile() as profile:
    with open_tab(profile) as tab:
        tab.call("Page.navigate", url=site)
        tab.wait_for("712 ties")
        tab.press("Remove stripe 1")
        tab.wait_for("560 ties")
        wait_until("a copy of the design", lambda: tab.run(HAS_A_COPY))

    with open_tab(profile) as tab:
        code = base64.b64encode(json.dumps(BAND).encode()).decode()
        tab.call("Page.navigate", url=f"{site}#design={code}")
        tab.wait_for("Open the design in this link?")
        tab.wait_for("560 ties")
        tab.press("Open it")
        tab.wait_for("1 bundle · 0 ties")
