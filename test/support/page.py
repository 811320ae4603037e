"""Steps and checks for tests of what the screen shows.

These aren't Stet's page tests, because those can only read the pixels of a canvas.
"""
import itertools
import pathlib
import unittest

from . import chromium

# These are luminances, from 0 for black to 1 for white. Cream on DARK has a contrast of 4.5.
DARK, PALE, WHITE = 0.165, 0.3, 0.8

# These need a contrast of 3 to 1, and every other word needs 4.5.
MAY_BE_FAINTER = "h1, .clothesline, :disabled"


class PageTest(unittest.TestCase):
    # These run in the page before it loads.
    scripts = ["steps.js", "measure.js"]

    @classmethod
    def setUpClass(cls):
        cls.tab = cls.enterClassContext(chromium.open_tab())
        cls.tab.send("Page.enable")
        for name in cls.scripts:
            source = pathlib.Path(__file__).with_name(name).read_text()
            cls.tab.send("Page.addScriptToEvaluateOnNewDocument", source=source)

    def open(self, width, height, mode="light", has_scrollbar=None, font_size=16):
        self.set_font_size(font_size)
        self.resize(width, height, has_scrollbar)
        self.set_mode(mode)
        self.tab.send("Storage.clearDataForOrigin", origin=self.tab.address, storageTypes="all")
        self.tab.send("Page.navigate", url=self.tab.address)
        self.wait_for("article", "Load 1")
        self.play_for(0.2)

    def resize(self, width, height, has_scrollbar=None):
        """A phone's scrollbar is left out, since it takes no room, and fades between pictures."""
        if has_scrollbar is None:
            has_scrollbar = min(width, height) >= 450
        self.tab.send("Emulation.setScrollbarsHidden", hidden=not has_scrollbar)
        self.tab.send("Emulation.setDeviceMetricsOverride", width=width, height=height,
                      deviceScaleFactor=1, mobile=False)

    def set_font_size(self, pixels):
        """This is the browser's own setting, which media queries follow too."""
        self.font_size = pixels
        self.tab.send("Page.setFontSizes", fontSizes={"standard": pixels})

    def set_mode(self, mode):
        scheme = {"name": "prefers-color-scheme", "value": mode}
        self.tab.send("Emulation.setEmulatedMedia", features=[scheme])

    def play_for(self, seconds):
        self.tab.call("runFrames", seconds)

    def wait_for(self, selector, text):
        self.tab.call("reach", selector, text)

    def point_at(self, selector, text="", across=0.5, down=0.5):
        box = self.tab.call("reach", selector, text)
        place = {"x": box["x"] + across * box["width"], "y": box["y"] + down * box["height"]}
        self.tab.send("Input.dispatchMouseEvent", type="mouseMoved", **place)
        return place

    def click_at(self, place):
        for event in ["mousePressed", "mouseReleased"]:
            self.tab.send("Input.dispatchMouseEvent", type=event, button="left", clickCount=1, **place)
        # If the pointer stayed, it would light up whatever scrolled under it.
        self.tab.send("Input.dispatchMouseEvent", type="mouseMoved", x=0, y=0)

    def click(self, label):
        self.click_at(self.point_at("button", label))

    def toss_at(self, x, y):
        """The place is measured from the axle, in the drum's units."""
        self.click_at(self.point_at("#drum", across=0.5 + x / 740, down=0.5 + y / 740))

    def win_first_load(self):
        """These are the tosses of win_first_load in site/src/page_steps.tests."""
        self.click("Start the dryer")
        for seconds, x, y in [(3, -31, -136), (1.8, -42, 20), (2.2, -27, -183)]:
            self.play_for(seconds)
            self.toss_at(x, y)
        self.play_for(2.5)
        self.wait_for("article", "All paired up!")

    def texts(self, selector):
        return self.tab.call("textsOf", selector)

    def font_sizes(self, selector):
        return self.tab.call("fontSizesIn", selector)

    def is_playing(self):
        return self.texts("[aria-label=Pause]:enabled") != []

    def start_shift(self):
        self.click("Night shift")
        self.click("Start the dryer")
        self.play_for(0.1)

    def pairs_made(self):
        return int(self.texts(".laundry h2")[0].split()[0])

    def take_turn(self):
        """Tosses at the next sock to drop. If none does, it fishes, or else puts a sock in.

        It needs player.js among the scripts.
        """
        if drop := self.tab.call("watchForDrop"):
            self.click_at(self.point_at(f".wicker button:nth-child({drop['partner'] + 1})"))
            self.toss_at(drop["x"], drop["y"])
            self.play_for(0.6)
        elif not self.texts(".wicker button"):
            self.click("Fish out")
        elif self.texts(".advice")[0].startswith("Both"):
            self.toss_at(-100, 200)

    def play_shift_until(self, pairs):
        """Yields after each turn."""
        while self.pairs_made() < pairs:
            self.assertTrue(self.is_playing(), f"the shift ended at {self.pairs_made()} pairs")
            self.take_turn()
            yield

    def let_shift_end(self):
        while self.is_playing():
            self.play_for(5)
        self.wait_for("article", "Shift over")

    def picture(self):
        return self.tab.send("Page.captureScreenshot", optimizeForSpeed=True)["data"]

    def scroll_through(self):
        for top in self.tab.call("scrollStops"):
            self.tab.call("scrollToStop", top)
            yield

    def look(self):
        """Measures the page, or else its open dialog, from top to bottom, for the checks below."""
        self.pictures, self.views = [], []
        for _ in self.scroll_through():
            shown = self.picture()
            self.tab.call("hideMarks", True)
            bare = self.picture()
            self.tab.call("hideMarks", False)
            self.pictures.append(shown)
            self.views.append(self.tab.call("measure", shown, bare))

    def marks(self, selector):
        """Gives the worst reading of each mark that's in an element that matches."""
        every_mark = zip(*(view["marks"] for view in self.views), strict=True)
        for readings in itertools.compress(every_mark, self.tab.call("marksIn", selector)):
            seen = [reading for reading in readings if reading["contrast"]]
            self.assertTrue(seen, f"{readings[0]['text']!r} is covered or cut off")
            yield min(seen, key=lambda reading: reading["contrast"])

    def faint_marks(self):
        marks = zip(self.marks("body"), self.tab.call("marksIn", MAY_BE_FAINTER), strict=True)
        return [(mark["text"], round(mark["contrast"], 2)) for mark, may_be_fainter in marks
                if mark["contrast"] < (3 if may_be_fainter else 4.5)]

    def expect_readable(self, selector, text, least):
        marks = list(self.marks(selector))
        self.assertEqual(" ".join(mark["text"] for mark in marks), text)
        for mark in marks:
            self.assertGreaterEqual(mark["contrast"], least, f"{mark['text']!r} is too faint")

    def expect_dark_on_pale(self, selector):
        self.assertEqual({mark["is_dark"] for mark in self.marks(selector)}, {True})

    def expect_room(self):
        rooms = [view["room"] for view in self.views]
        for room in rooms:
            self.assertLess(room["palest"], WHITE, "the room has a white patch")
            self.assertLess(room["palest_wall"], DARK, "the wall isn't dark")
        tiles = itertools.groupby(rooms[-1]["bottom_edge"], key=lambda light: light > PALE)
        widest_tile = max(len(list(pixels)) for _, pixels in tiles)
        self.assertLess(widest_tile, 100, "the page doesn't end in a checkered floor")
