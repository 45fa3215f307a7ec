#!/usr/bin/env -S python3 -B
"""Reads the page's marks from pictures of it in shades of gray, on paper and in high contrast."""
import base64
import collections
import functools
import tempfile

from chromium import Browser, Tab, link, serve

# These contrasts are WCAG's least, for a mark and for text.
PLAIN, READABLE = 3.0, 4.5
SCALE = 2

IN_DOUBT = link(
    "En duda",
    "32 40 44 54 60 70 76 94 95 96",
    "44 p 48 41 p p 87 16 p p 77 79 p p 62 93 p p 30 24",
)

# Each has its media type, its forced colors, the device's color scheme and its width.
MEDIA = {
    "paper": ("print", "none", "light", 720),
    "light high contrast": ("screen", "active", "light", 1280),
    "dark high contrast": ("screen", "active", "dark", 1280),
}

# Print styles alone still draw backgrounds, so this takes away those that a printer would leave out.
LEAVE_OUT_BACKGROUNDS = """
  for (const it of document.querySelectorAll("*")) {
    it.toggleAttribute("data-bare", getComputedStyle(it).printColorAdjust != "exact")
  }
  document.head.append(Object.assign(document.createElement("style"), {
    textContent: "[data-bare], [data-bare]::before, [data-bare]::after { background: none !important }",
  }))
"""

SETTLE = """(async () => {
  for (const _ of [1, 2]) await new Promise(requestAnimationFrame)
  await Promise.allSettled(document.getAnimations().map(it => it.finished))
})()"""

TO_GRAY = """(async png => {
  const picture = await createImageBitmap(new Blob([Uint8Array.fromBase64(png)]))
  const pen = new OffscreenCanvas(picture.width, picture.height).getContext("2d")
  pen.filter = "grayscale(1)"
  pen.drawImage(picture, 0, 0)
  const { data } = pen.getImageData(0, 0, picture.width, picture.height)
  return new Uint8Array(data.length / 4).map((_, at) => data[at * 4]).toBase64()
})"""

# The words that show, with their boxes. A control that's disabled is meant to look faint.
FIND_TEXTS = """(() => {
  const found = [], texts = document.createTreeWalker(document.querySelector("dialog") ?? document.body, NodeFilter.SHOW_TEXT)
  while (texts.nextNode()) {
    const text = texts.currentNode, range = new Range()
    if (!/[\\p{L}\\d]/u.test(text.data) || text.parentElement.closest(":disabled, .sr-only")) continue
    range.selectNode(text)
    for (const box of range.getClientRects()) found.push([text.data, [box.x, box.y, box.width, box.height]])
  }
  return found
})()"""


def shown(selector):
    return f"[...document.querySelectorAll({selector!r})].filter(it => it.checkVisibility())"


def contrast(one, other):
    darker, lighter = sorted(((gray / 255 + 0.055) / 1.055) ** 2.4 + 0.05 for gray in (one, other))
    return lighter / darker


class Picture:
    """The page in one medium. A box is (left, top, width, height)."""

    def __init__(self, tab, medium):
        media, forced, scheme, width = MEDIA[medium]
        resize = functools.partial(tab.call, "Emulation.setDeviceMetricsOverride", width=width, deviceScaleFactor=SCALE, mobile=False)
        resize(height=800)
        tab.call("Emulation.setEmulatedMedia", media=media, features=[
            {"name": "forced-colors", "value": forced},
            {"name": "prefers-color-scheme", "value": scheme},
        ])
        if media == "print":
            tab.run(LEAVE_OUT_BACKGROUNDS)
        resize(height=tab.run("document.documentElement.scrollHeight"))
        tab.run(SETTLE)
        png = tab.call("Page.captureScreenshot", optimizeForSpeed=True)["data"]
        self.tab, self.width, self.grays = tab, width * SCALE, base64.b64decode(tab.run(f"{TO_GRAY}({png!r})"))
        self.ground = self.grays[0]

    def boxes(self, selector):
        edges = self.tab.run(f"{shown(selector)}.map(it => it.getBoundingClientRect().toJSON())")

        # Chromium paints each edge at the nearest pixel.
        snapped = [[int(box[edge] + 0.5) for edge in ("left", "top", "right", "bottom")] for box in edges]
        return [(left, top, right - left, bottom - top) for left, top, right, bottom in snapped]

    def pixels(self, left, top, width, height):
        start, end = round(left * SCALE), round((left + width) * SCALE)
        rows = range(round(top * SCALE), round((top + height) * SCALE))
        return b"".join(self.grays[row * self.width + start:row * self.width + end] for row in rows)

    def is_inked(self, x, y, width=1.5, height=1.5):
        around = self.pixels(x - width / 2, y - height / 2, width, height)
        return any(contrast(gray, self.ground) >= PLAIN for gray in around)

    def strongest_contrast(self, box):
        counts = collections.Counter(self.pixels(*box))
        commonest = counts.most_common(1)[0][0]
        return max(contrast(gray, commonest) for gray in counts)

    def read_letter(self, box):
        """A holder that stands is a solid block, and a cross is a stroke from the lower left."""
        left, top, width, height = box
        lower_left, lower_right = (self.is_inked(left + width * x, top + height * 0.8, 1, 1) for x in (0.2, 0.8))
        if not lower_left:
            return "unclear"
        if lower_right:
            return "stands"
        has_frame = self.is_inked(left + width * 0.6, top + height - 0.5, width * 0.5, 1)
        has_badge = self.is_inked(left + width * 0.85, top - 0.5, width * 0.3, 1)
        return "in doubt" if has_frame and has_badge else "crossed"

    def letters(self, part):
        return [self.read_letter(box) for box in self.boxes(f"{part} .letter")]

    def pointers(self, selector):
        return [self.is_inked(left + width / 2, top + height + 1.5, 1, 1) for left, top, width, height in self.boxes(selector)]

    def rings(self, selector):
        return [self.is_inked(left + 1, top + height / 2) for left, top, _, height in self.boxes(selector)]


def cell(tile):
    return f".cell[aria-label^='{tile}:']"


faults = []


def expect(what, seen, right):
    if seen != right:
        faults.append(f"{what}: {seen}, where {right} is right")


def try_known_steps(tab, medium):
    tab.visit(site)
    for button in ["#hands", "[role=menuitemradio]"]:
        tab.click(button)
    page = Picture(tab, medium)
    expect(f"{medium}, 0-0", page.letters(cell("0-0")), ["stands", "crossed", "crossed", "crossed"])
    expect(f"{medium}, 2-1", page.letters(cell("2-1")), ["crossed", "stands", "stands", "stands"])
    expect(f"{medium}, key", page.letters(".key"), ["stands", "crossed", "stands"])
    expect(f"{medium}, rings", page.rings(f"{cell('0-0')}, {cell('2-1')}, .key .ring"), [True, False, True])
    backs = [page.strongest_contrast((x - 1, y - 1, w + 2, h + 2)) for x, y, w, h in page.boxes("[data-side=east] .backs i")]
    expect(f"{medium}, Chucho's backs", sum(strength >= PLAIN for strength in backs), 8)
    for text in ["[data-side=east] b", "[data-side=east] .pip-count", ".entry[aria-current]"]:
        inside = [(x + 3, y + 3, w - 6, h - 6) for x, y, w, h in page.boxes(text)]
        expect(f"{medium}, {text}", [page.strongest_contrast(box) >= READABLE for box in inside], [True])

    tab.visit(site + IN_DOUBT)
    expect(f"{medium}, 1-0", Picture(tab, medium).letters(cell("1-0"))[0], "in doubt")


def try_everything(tab, medium, address, clicks):
    """Whatever the page holds, its picture has to say the same."""
    tab.visit(address)
    for button in clicks:
        tab.click(button)
    page = Picture(tab, medium)
    where = f"{medium}, after {clicks}"

    def matches(selector, kind):
        return tab.run(f"{shown(selector)}.map(it => it.matches({kind!r}))")

    def expect_each(what, seen, right):
        expect(f"{where}, misread {what}", [at for at, it in enumerate(seen) if it != right[at]], [])

    expect(f"{where}, faint text", [text for text, box in tab.run(FIND_TEXTS) if page.strongest_contrast(box) < READABLE], [])
    if tab.texts("dialog"):
        return expect_each("picked tiles", page.rings(".picker button"), matches(".picker button", "[aria-pressed=true]"))

    letters = ".knowledge .letter"
    expect_each("letters", page.letters(".knowledge"), [
        "in doubt" if is_doubted else "crossed" if is_crossed else "stands"
        for is_crossed, is_doubted in zip(matches(letters, ".crossed"), matches(letters, ".doubted"))
    ])
    expect_each("real holders", page.pointers(".cell .letter"), matches(".cell .letter", ".real"))
    expect_each("rings", page.rings(".cell"), matches(".cell", ".changed, [aria-pressed=true]"))


SWITCH = ".reveal input"
OTHER_SAMPLE = ["#hands", "[role=menuitemradio]:nth-child(2)"]


def move(number):
    return f"#rounds li:nth-child({number}) button"


site = serve()

# These have every kind of mark, both charts and the form. The hand that one leaves open is the next one's.
SCENES = [
    (site, [SWITCH, cell("2-1")]),
    (site, [move(27), "[role=tab]:last-child"]),
    (site, [".toolbar > .ghost"]),
    (site, [*OTHER_SAMPLE, move(28)]),
    (site, [move(44), SWITCH]),
    (site + IN_DOUBT, [SWITCH]),
    (site + IN_DOUBT, [move(17), cell("1-0")]),
]

for medium in MEDIA:
    with tempfile.TemporaryDirectory(ignore_cleanup_errors=True) as profile, Browser(profile) as browser:
        tab = Tab(browser)
        for address, clicks in SCENES:
            try_everything(tab, medium, address, clicks)
        try_known_steps(tab, medium)

assert not faults, "\n".join(["", *faults])
