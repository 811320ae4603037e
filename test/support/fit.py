"""Windows to try, and the check that all that a player needs is in one."""
import itertools

from .page import PageTest

# Every window that's as large as one of these has to hold the whole game.
SMALLEST = [(320, 568), (667, 375)]
PHONES = SMALLEST + [(375, 667), (844, 390)]

# The first has the least room for a sock beside its name, and the second a tall place for the title.
TIGHT = [(320, 595), (762, 738)]

# Fishing can bring every sock that's in play back to the basket.
LOAD_SOCKS = {"Warm-up": 6, "Gym bag": 8, "Ski trip": 10, "The twins": 10, "Roommates": 12, "Express": 10,
              "Team kit": 14, "Lost & found": 18}
MOST_SOCKS = {**LOAD_SOCKS, "Night shift": 16}

# The basket has two sizes of button, and these loads have the most socks of each.
FULLEST_LOADS = ["Roommates", "Lost & found"]

# Lookalikes were told apart by eye at about this width and height.
SMALLEST_PICTURE = (25, 35)


def must_fit(window):
    return any(window[0] >= width and window[1] >= height for width, height in SMALLEST)


class FitTest(PageTest):
    scripts = ["fit.js"]

    def edge_windows(self):
        """These are the extremes, and each side of wherever the styles change the layout."""
        def lengths(side, extremes):
            edges = self.tab.call("breakpoints", side, self.font_size)
            return sorted({round(edge) - less for edge in edges for less in [0, 1]} | extremes)

        widths, heights = lengths("width", {320, 667, 2560}), lengths("height", {375, 568, 1440})
        squares = [(side + more, side) for side in widths + heights for more in [0, 1]]
        return list(filter(must_fit, [*itertools.product(widths, heights), *squares]))

    def drawn_windows(self, draw, count, largest=(1400, 1000)):
        windows = ((draw.randint(320, largest[0]), draw.randint(375, largest[1])) for _ in itertools.count())
        return list(itertools.islice(filter(must_fit, windows), count))

    def count_socks(self):
        return self.tab.evaluate("document.querySelectorAll('.wicker button').length")

    def expect_whole_game(self, copies=0, has_widest_figures=False):
        """Gives the places of the drum and Fish out."""
        game = self.tab.call("readGame", copies, has_widest_figures)
        self.assertEqual(game["hidden"], [])
        self.assertEqual(game["crowded"], [])
        self.assertFalse(game["scrolls_sideways"])
        self.assertGreaterEqual(game["boxes"]["drum"]["width"], 250)
        for sock in game["socks"]:
            self.assertTrue(sock["is_on_screen"], "a sock is covered or off the screen")
            self.assertGreaterEqual(sock["least_side"], 32)
            self.assertTrue(sock["is_whole"], "a sock or its fabric spills out of its button")
            for length, least in zip(sock["picture"], SMALLEST_PICTURE):
                self.assertGreaterEqual(length, least)
        return game["boxes"]["drum"], game["boxes"]["fish"]

    def expect_whole_game_at_its_fullest(self, job):
        """Fills the basket with copies of a sock, and gives a shift its widest figures."""
        return self.expect_whole_game(MOST_SOCKS[job] - self.count_socks(), job == "Night shift")
