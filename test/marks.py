#!/usr/bin/env -S python3 -B
"""Reads the page's marks from pictures of it in shades of gray, on paper and in high contrast."""
import base64
import collections
import tempfile

from chromium import Browser, Tab, link, serve

# These contrasts are WCAG's least, for a mark and for text.
PLAIN, READABLE = 3.0, 4.5
SCALE = 2

IN_DOUBT = link(
    "En duda",
    "32 40 44 54 60 70 76 94 95 96",
    "44 p 48 41 p p 87 16 p p 77 79 p p 62 93 p p 30 24",
)

# Each has its media type, its forced colors, the device's color scheme and its width.
MEDIA = {
    "paper": ("print", "none", "light", 720),
    "light high contrast": ("screen", "active", "light", 1280),
    "dark high contrast": ("screen", "active", "dark", 1280),
}

# Print styles alone still draw backgrounds, so this takes away those that a printer would leave out.
LEAVE_OUT_BACKGROUNDS = """
  for (const it of document.querySelectorAll("*")) {
    it.toggleAttribute("data-bare", getComputedStyle(it).printColorAdjust != "exact")
  }
  document.head.append(Object.assign(document.createElement("style"), {
    textContent: "[data-bare], [data-bare]::before, [data-bare]::after { background: none !important }",
  }))
"""

SETTLE = """(async () => {
  for (const _ of [1, 2]) await new Promise(requestAnimationFrame)
  await Promise.allSettled(document.getAnimations().map(it => it.finished))
})()"""

TO_GRAY = """(async png => {
  const picture = await createImageBitmap(new Blob([Uint8Array.fromBase64(png)]))
  const pen = new OffscreenCanvas(picture.width, picture.height).getContext("2d")
  pen.filter = "grayscale(1)"
  pen.drawImage(picture, 0, 0)
  const { data } = pen.getImageData(0, 0, picture.width, picture.height)
  return new Uint8Array(data.length / 4).map((_, at) => data[at * 4]).toBase64()
})"""


def contrast(one, other):
    darker, lighter = sorted(((gray / 255 + 0.055) / 1.055) ** 2.4 + 0.05 for gray in (one, other))
    return lighter / darker


class Picture:
    """The page in one medium. A box is (left, top, width, height)."""

    def __init__(self, tab, medium):
        media, forced, scheme, width = MEDIA[medium]
        tab.call("Emulation.setDeviceMetricsOverride", width=width, height=2600, deviceScaleFactor=SCALE, mobile=False)
        tab.call("Emulation.setEmulatedMedia", media=media, features=[
            {"name": "forced-colors", "value": forced},
            {"name": "prefers-color-scheme", "value": scheme},
        ])
        if media == "print":
            tab.run(LEAVE_OUT_BACKGROUNDS)
        tab.run(SETTLE)
        png = tab.call("Page.captureScreenshot")["data"]
        self.tab, self.width, self.grays = tab, width * SCALE, base64.b64decode(tab.run(f"{TO_GRAY}({png!r})"))

    def boxes(self, selector):
        return self.tab.run(f"""[...document.querySelectorAll({selector!r})]
          .map(it => it.getBoundingClientRect()).map(it => [it.x, it.y, it.width, it.height])""")

    def pixels(self, left, top, width, height):
        start, end = round(left * SCALE), round((left + width) * SCALE)
        rows = range(round(top * SCALE), round((top + height) * SCALE))
        return b"".join(self.grays[row * self.width + start:row * self.width + end] for row in rows)

    def is_inked(self, x, y, ground):
        return any(contrast(gray, ground) >= PLAIN for gray in self.pixels(x - 0.75, y - 0.75, 1.5, 1.5))

    def strongest_contrast(self, box):
        counts = collections.Counter(self.pixels(*box))
        ground = counts.most_common(1)[0][0]
        return max(contrast(gray, ground) for gray in counts)

    def read_letter(self, box):
        """A holder that stands is a solid block. One that's crossed off has a stroke from its lower left."""
        left, top, size, _ = box
        ground = self.pixels(left + size * 0.1, top - 1.5, 1, 1)[0]
        lower_left, lower_right = (self.is_inked(left + size * x, top + size * 0.8, ground) for x in (0.2, 0.8))
        if self.is_inked(left + size * 0.95, top - size * 0.2, ground):
            return "in doubt" if lower_left else "unclear"
        return {(True, True): "stands", (True, False): "crossed"}.get((lower_left, lower_right), "unclear")

    def letters(self, part):
        return [self.read_letter(box) for box in self.boxes(f"{part} .letter")]

    def has_ring(self, box):
        left, top, _, height = box
        ground = self.pixels(left + 3, top + height / 2, 1, 1)[0]
        return self.is_inked(left + 1, top + height / 2, ground)

    def rings(self, selector):
        return [self.has_ring(box) for box in self.boxes(selector)]


def cell(tile):
    return f".cell[aria-label^='{tile}:']"


faults = []


def expect(what, seen, right):
    if seen != right:
        faults.append(f"{what}: {seen}, where {right} is right")


def try_known_steps(tab, medium):
    tab.visit(site)
    page = Picture(tab, medium)
    expect(f"{medium}, 0-0", page.letters(cell("0-0")), ["stands", "crossed", "crossed", "crossed"])
    expect(f"{medium}, 2-1", page.letters(cell("2-1")), ["crossed", "stands", "stands", "stands"])
    expect(f"{medium}, key", page.letters(".key"), ["stands", "crossed", "stands"])
    expect(f"{medium}, rings", page.rings(f"{cell('0-0')}, {cell('2-1')}, .key .ring"), [True, False, True])
    backs = [page.strongest_contrast((x - 1, y - 1, w + 2, h + 2)) for x, y, w, h in page.boxes("[data-side=east] .backs i")]
    expect(f"{medium}, Chucho's backs", sum(strength >= PLAIN for strength in backs), 8)
    for text in ["[data-side=east] b", "[data-side=east] .pip-count", ".entry[aria-current]"]:
        inside = [(x + 3, y + 3, w - 6, h - 6) for x, y, w, h in page.boxes(text)]
        expect(f"{medium}, {text}", [page.strongest_contrast(box) >= READABLE for box in inside], [True])

    tab.visit(site + IN_DOUBT)
    expect(f"{medium}, 1-0", Picture(tab, medium).letters(cell("1-0"))[0], "in doubt")


site = serve()
for medium in MEDIA:
    with tempfile.TemporaryDirectory(ignore_cleanup_errors=True) as profile, Browser(profile) as browser:
        try_known_steps(Tab(browser), medium)

assert not faults, "\n".join(["", *faults])
