"""Judges pictures of the window: whether each word stands out, and whether the room is behind it."""
import itertools

from .page import PageTest

# These are luminances, from 0 for black to 1 for white. Cream on DARK has a contrast of 4.5.
DARK, PALE, WHITE = 0.165, 0.3, 0.8

# These need a contrast of 3 to 1, and every other word needs 4.5.
MAY_BE_FAINTER = "h1, .clothesline, :disabled"


class ContrastTest(PageTest):
    def picture(self):
        return self.tab.send("Page.captureScreenshot", optimizeForSpeed=True)["data"]

    def scroll_through(self):
        for top in self.tab.call("scrollStops"):
            self.tab.call("scrollToStop", top)
            yield

    def look(self):
        """Measures the page, or else its open dialog, from top to bottom, for the checks below."""
        self.pictures, self.views = [], []
        for _ in self.scroll_through():
            shown = self.picture()
            self.tab.call("hideMarks", True)
            bare = self.picture()
            self.tab.call("hideMarks", False)
            self.pictures.append(shown)
            self.views.append(self.tab.call("measure", shown, bare))

    def marks(self, selector):
        """Gives the worst reading of each mark that's in an element that matches."""
        every_mark = zip(*(view["marks"] for view in self.views), strict=True)
        for readings in itertools.compress(every_mark, self.tab.call("marksIn", selector)):
            seen = [reading for reading in readings if reading["contrast"]]
            self.assertTrue(seen, f"{readings[0]['text']!r} is covered or cut off")
            yield min(seen, key=lambda reading: reading["contrast"])

    def faint_marks(self):
        marks = zip(self.marks("body"), self.tab.call("marksIn", MAY_BE_FAINTER), strict=True)
        return [(mark["text"], round(mark["contrast"], 2)) for mark, may_be_fainter in marks
                if mark["contrast"] < (3 if may_be_fainter else 4.5)]

    def expect_readable(self, selector, text, least):
        marks = list(self.marks(selector))
        self.assertEqual(" ".join(mark["text"] for mark in marks), text)
        for mark in marks:
            self.assertGreaterEqual(mark["contrast"], least, f"{mark['text']!r} is too faint")

    def expect_dark_on_pale(self, selector):
        self.assertEqual({mark["is_dark"] for mark in self.marks(selector)}, {True})

    def expect_room(self):
        rooms = [view["room"] for view in self.views]
        for room in rooms:
            self.assertLess(room["palest"], WHITE, "the room has a white patch")
            self.assertLess(room["palest_wall"], DARK, "the wall isn't dark")
        tiles = itertools.groupby(rooms[-1]["bottom_edge"], key=lambda light: light > PALE)
        widest_tile = max(len(list(pixels)) for _, pixels in tiles)
        self.assertLess(widest_tile, 100, "the page doesn't end in a checkered floor")
