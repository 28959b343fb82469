#!/usr/bin/env python3
"""Reads the screen's pixels in a light contrast theme, and in a dark one."""
import itertools
import re
import sys

sys.dont_write_bytecode = True
from chromium import new_profile, open_tab, serving_the_site

# The screen has two dots to a pixel, so that thin strokes have their full color.
DOTS = 2

# What WCAG asks of text, and of a mark.
READABLE, VISIBLE = 4.5, 3.0

CAPTURE = """async png => {
  const bytes = Uint8Array.from(atob(png), it => it.charCodeAt(0))
  const image = await createImageBitmap(new Blob([bytes]))
  window.seen = new OffscreenCanvas(image.width, image.height).getContext("2d")
  seen.drawImage(image, 0, 0)
}"""

# Waits for the canvases to be painted, and for anything that's fading in.
SETTLE = """async () => {
  for (let frame = 0; frame < 3; frame++) await new Promise(requestAnimationFrame)
  await Promise.allSettled(document.getAnimations().map(it => it.finished))
}"""

COLORS = """box => {
  const dots = seen.getImageData(...box).data, counts = new Map()
  for (let at = 0; at < dots.length; at += 4) {
    const color = `[${dots.slice(at, at + 3)}]`
    counts.set(color, (counts.get(color) ?? 0) + 1)
  }
  return [...counts].sort((a, b) => b[1] - a[1]).map(it => JSON.parse(it[0]))
}"""

# A dialog covers the rest of the page, and what's disabled is meant to be faint.
FIND = """selector => {
  const top = document.querySelector(":modal") ?? document.body
  const showing = it => it.checkVisibility({ visibilityProperty: true })
    && !it.closest(".sr-only, :disabled, [aria-disabled=true], label:has(:disabled)")
  const found = []
  const add = (name, box, style) => {
    if (box.width > 1 && box.height > 1 && box.bottom < innerHeight && box.right < innerWidth) {
      found.push({ name, box: [box.x, box.y, box.width, box.height], style })
    }
  }
  if (selector != "text") {
    for (const it of [...top.querySelectorAll(selector)].filter(showing)) {
      const named = it.closest("button, li") ?? it
      add(named.ariaLabel ?? named.innerText, it.getBoundingClientRect(), it.style.cssText)
    }
    return found
  }
  const walker = document.createTreeWalker(top, NodeFilter.SHOW_TEXT), range = new Range()
  while (walker.nextNode()) {
    const text = walker.currentNode
    range.selectNode(text)
    if (/\\w/.test(text.data) && showing(text.parentElement)) {
      add(text.data.trim(), range.getBoundingClientRect())
    }
  }
  return found
}"""

FRINGE_AND_FOLD = """async () => {
  const fringe = document.querySelector("[aria-label=Fringe]")
  fringe.value = 5
  fringe.dispatchEvent(new Event("input", { bubbles: true }))
  for (const toggle of document.querySelectorAll("[role=switch]")) {
    await new Promise(requestAnimationFrame)
    toggle.click()
  }
}"""


def luminance(color):
    parts = [part / 255 for part in color]
    red, green, blue = [p / 12.92 if p <= 0.04045 else ((p + 0.055) / 1.055) ** 2.4 for p in parts]
    return 0.2126 * red + 0.7152 * green + 0.0722 * blue


def contrast(one, other):
    darker, lighter = sorted([luminance(one), luminance(other)])
    return (lighter + 0.05) / (darker + 0.05)


class Screen:
    """The window as it is now. A box is a left, a top, a width and a height, in pixels."""

    def __init__(self, tab):
        self.tab = tab
        tab.run(SETTLE)
        tab.run(CAPTURE, tab.call("Page.captureScreenshot")["data"])

    def find(self, selector):
        return self.tab.run(FIND, selector)

    def colors(self, box):
        """The commonest comes first."""
        return [tuple(it) for it in self.tab.run(COLORS, [round(DOTS * part) for part in box])]

    def middle(self, box):
        left, top, width, height = box
        return self.colors([left + width / 2, top + height / 2, 0.5, 0.5])[0]

    def contrast_in(self, box):
        """How far anything in a box stands out from what's behind it."""
        colors = self.colors(box)
        return max(contrast(colors[0], color) for color in colors)


# What has been found wrong in the theme that's being checked.
faults = []


def expect(is_right, fault):
    if not is_right:
        faults.append(fault)


def expect_readable(screen, name, box):
    ratio = screen.contrast_in(box)
    expect(ratio >= READABLE, f"{name!r} has a contrast of {ratio:.1f}")


def expect_shades(screen, swatches):
    for swatch in swatches:
        shade = tuple(int(part) for part in re.findall(r"\d+", swatch["style"]))
        left, top, width, height = swatch["box"]

        # A flag covers the upper right of a small swatch, and its middle.
        seen = screen.middle([left + 0.3 * width, top + 0.75 * height, 0, 0])
        expect(seen == shade, f"{swatch['name']!r} hasn't its own shade")


def has_ring(screen, circle):
    """Looks just outside a circle, up and to the left, where no neighbor is near."""
    left, top, width, _ = circle
    inset = width / 2 - (width / 2 + 4) * 0.707
    return screen.contrast_in([left + inset - 1, top + inset - 1, 2, 2]) >= VISIBLE


def key_box(entry):
    left, top, _, height = entry["box"]
    return [left - 3, top - 3, 16, height + 6]


def chart_boxes(screen):
    """Where the first design's chart has a lane's letter, its count, and a number on the ruler."""
    left, top, width, height = screen.find("#chart")[0]["box"]
    lane = (width - 52) / 29
    return (
        lambda at: [left + 38 + at * lane, top + 1, lane, 24],
        lambda at: [left + 38 + at * lane, top + height - 23, lane, 12],
        lambda cm: [left + 2, top + 22 + (height - 56) * cm / 108, 27, 12],
    )


def check_the_first_screen(tab):
    """check_all_that_shows passes over anything that's missing, and doesn't compare these."""
    screen = Screen(tab)
    colors, dots = screen.find(".colors .swatch"), screen.find(".chart [role=tab] .swatch")
    expect((len(colors), len(dots)) == (16, 3), "a color or a bath is missing")
    texts = {text["name"] for text in screen.find("text")}
    expect({"Cloud", "Ground"} <= texts, "the chosen stripe or part has no name")

    ringed = [color["name"] for color in colors if has_ring(screen, color["box"])]
    expect(ringed == ["Red"], f"the colors that look chosen are {ringed}")

    fills = [screen.middle(key_box(key)) for key in screen.find(".legend-tie, .legend-keep")]
    expect(contrast(*fills) >= VISIBLE, "the keys for the two kinds of tie are alike")


def check_every_lane(tab):
    screen = Screen(tab)
    letter, count, number = chart_boxes(screen)
    for at in range(29):
        expect_readable(screen, f"lane {at}'s letter", letter(at))
        expect_readable(screen, f"lane {at}'s count", count(at))
    for cm in range(0, 101, 10):
        expect_readable(screen, f"the ruler's {cm}", number(cm))


def check_all_that_shows(tab):
    screen = Screen(tab)
    for text in screen.find("text"):
        expect_readable(screen, text["name"], text["box"])
    expect_shades(screen, screen.find(".swatch"))

    keys = screen.find(".legend li")
    for key in keys:
        expect(screen.contrast_in(key_box(key)) >= VISIBLE, f"{key['name']!r} has no key")
    for one, other in itertools.combinations(keys, 2):
        is_alike = screen.colors(key_box(one)) == screen.colors(key_box(other))
        expect(not is_alike, f"{one['name']!r} and {other['name']!r} have the same key")

    # What's chosen is filled with a color that stands out from the page, or else has a ring.
    page = screen.middle([0, 0, 4, 4])
    pictures = screen.find(":is(.motifs, .colors) [aria-pressed=true]")
    for choice in screen.find("[aria-pressed=true], [aria-selected=true]"):
        left, top, width, _ = choice["box"]
        mark = screen.middle([left, top + (-3 if choice in pictures else 3), width, 0])
        expect(contrast(page, mark) >= VISIBLE, f"{choice['name']!r} doesn't look chosen")


def tour(tab):
    """Goes to each panel and the drawing, and brings out every key of the legend."""
    check_all_that_shows(tab)
    for label in ["Dye baths", "Remove bath 3", "Mirror & size"]:
        tab.press(label)
        check_all_that_shows(tab)
    tab.run(FRINGE_AND_FOLD)
    tab.wait_for("Fold at")
    check_all_that_shows(tab)
    for label in ["Motifs", "Draw your own"]:
        tab.press(label)
        check_all_that_shows(tab)

    # The cloud's first two cells are both in its fill, so only the grid parts them.
    screen = Screen(tab)
    left, top, width, _ = screen.find("#draft")[0]["box"]
    across_the_line = screen.colors([left + width / 25 - 2, top + 4, 4, 1])
    expect(len(across_the_line) > 1, "the drawing has no grid")


def faults_in(theme):
    faults.clear()
    with serving_the_site() as site, new_profile() as profile, open_tab(profile) as tab:
        media = [("forced-colors", "active"), ("prefers-color-scheme", theme)]
        tab.call("Emulation.setEmulatedMedia", features=[dict(name=n, value=v) for n, v in media])
        window = dict(width=1280, height=900, deviceScaleFactor=DOTS, mobile=False)
        tab.call("Emulation.setDeviceMetricsOverride", **window)
        tab.call("Page.navigate", url=site)
        tab.wait_for("712 ties")
        check_the_first_screen(tab)
        check_every_lane(tab)
        tour(tab)

    return [f"{theme} theme: {fault}" for fault in dict.fromkeys(faults)]


sys.exit("\n".join(faults_in("light") + faults_in("dark")) or None)
