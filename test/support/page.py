"""Opens the built page, presses its controls, and reads its words.

These aren't Stet's page tests, because those can only read the pixels of a canvas.
"""
import pathlib
import unittest

from . import chromium

# These are the tosses of win_first_load in site/src/page_steps.tests: the seconds to wait, and where
# to aim.
FIRST_LOAD_CATCHES = [(3, -31, -136), (1.8, -42, 20), (2.2, -27, -183)]


class PageTest(unittest.TestCase):
    # These run in the page before it loads. A subclass lists only those that it adds.
    scripts = ["steps.js", "measure.js"]

    @classmethod
    def setUpClass(cls):
        cls.tab = cls.enterClassContext(chromium.open_tab())
        cls.tab.send("Page.enable")
        for base in reversed(cls.__mro__):
            for name in vars(base).get("scripts", []):
                source = pathlib.Path(__file__).with_name(name).read_text()
                cls.tab.send("Page.addScriptToEvaluateOnNewDocument", source=source)

    def open(self, width, height, mode="light", has_scrollbar=None, font_size=16):
        self.set_font_size(font_size)
        self.resize(width, height, has_scrollbar)
        self.set_mode(mode)
        self.tab.send("Storage.clearDataForOrigin", origin=self.tab.address, storageTypes="all")
        self.reload()

    def reload(self):
        self.tab.send("Page.navigate", url=self.tab.address)
        self.wait_for("article", "Load 1")
        self.play_for(0.2)

    def resize(self, width, height, has_scrollbar=None):
        """A phone's scrollbar is left out, since it takes no room, and fades between pictures."""
        if has_scrollbar is None:
            has_scrollbar = min(width, height) >= 450
        self.tab.send("Emulation.setScrollbarsHidden", hidden=not has_scrollbar)
        self.tab.send("Emulation.setDeviceMetricsOverride", width=width, height=height,
                      deviceScaleFactor=1, mobile=False)

    def set_font_size(self, pixels):
        """This is the browser's own setting, which media queries follow too."""
        self.font_size = pixels
        self.tab.send("Page.setFontSizes", fontSizes={"standard": pixels})

    def set_mode(self, mode):
        scheme = {"name": "prefers-color-scheme", "value": mode}
        self.tab.send("Emulation.setEmulatedMedia", features=[scheme])

    def play_for(self, seconds):
        self.tab.call("runFrames", seconds)

    def wait_for(self, selector, text):
        self.tab.call("reach", selector, text)

    def point_at(self, selector, text="", across=0.5, down=0.5):
        box = self.tab.call("reach", selector, text)
        place = {"x": box["x"] + across * box["width"], "y": box["y"] + down * box["height"]}
        self.tab.send("Input.dispatchMouseEvent", type="mouseMoved", **place)
        return place

    def click_at(self, place):
        for event in ["mousePressed", "mouseReleased"]:
            self.tab.send("Input.dispatchMouseEvent", type=event, button="left", clickCount=1, **place)
        # If the pointer stayed, it would light up whatever scrolled under it.
        self.tab.send("Input.dispatchMouseEvent", type="mouseMoved", x=0, y=0)

    def click(self, label):
        self.click_at(self.point_at("button", label))

    def toss_at(self, x, y):
        """The place is measured from the axle, in the drum's units."""
        self.click_at(self.point_at("#drum", across=0.5 + x / 740, down=0.5 + y / 740))

    def make_tosses(self, tosses):
        for seconds, x, y in tosses:
            self.play_for(seconds)
            self.toss_at(x, y)

    def win_first_load(self):
        self.click("Start the dryer")
        self.make_tosses(FIRST_LOAD_CATCHES)
        self.play_for(2.5)
        self.wait_for("article", "All paired up!")

    def texts(self, selector):
        return self.tab.call("textsOf", selector)

    def font_sizes(self, selector):
        return self.tab.call("fontSizesIn", selector)

    def is_playing(self):
        return self.texts("[aria-label=Pause]:enabled") != []

    def start_shift(self):
        self.click("Night shift")
        self.click("Start the dryer")
        self.play_for(0.1)

    def pairs_made(self):
        return int(self.texts(".laundry h2")[0].split()[0])
