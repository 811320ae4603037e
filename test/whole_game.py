#!/usr/bin/env -S python3 -B
"""All that a player needs is on the screen, in every load and window, and the drum holds still."""
import itertools
import random
import unittest

from support.page import PageTest

# Every window that's as large as one of these has to hold the whole game.
SMALLEST = [(320, 568), (667, 375)]

# The first has the least room for a sock beside its name, and the second a tall place for the title.
TIGHT = [(320, 595), (762, 738)]

PAIRS = {"Warm-up": 3, "Gym bag": 4, "Ski trip": 5, "The twins": 5, "Roommates": 6, "Express": 5,
         "Team kit": 7, "Lost & found": 9}

# Lookalikes were told apart by eye at about this width and height.
SMALLEST_PICTURE = (25, 35)


def must_fit(window):
    return any(window[0] >= width and window[1] >= height for width, height in SMALLEST)


class WholeGame(PageTest):
    scripts = [*PageTest.scripts, "fit.js"]

    def edge_windows(self):
        """These are the extremes, and each side of wherever the styles change the layout."""
        def lengths(side, extremes):
            edges = self.tab.call("breakpoints", side)
            return sorted({round(edge) - less for edge in edges for less in [0, 1]} | extremes)

        widths, heights = lengths("width", {320, 667, 2560}), lengths("height", {375, 568, 1440})
        squares = [(side + more, side) for side in widths + heights for more in [0, 1]]
        return list(filter(must_fit, [*itertools.product(widths, heights), *squares]))

    def drawn_windows(self, draw, count):
        windows = ((draw.randint(320, 1400), draw.randint(375, 1000)) for _ in itertools.count())
        return list(itertools.islice(filter(must_fit, windows), count))

    def count_socks(self):
        return self.tab.evaluate("document.querySelectorAll('.wicker button').length")

    def expect_whole_game(self, copies=0, has_widest_figures=False):
        """Gives the places of the drum and Fish out."""
        game = self.tab.call("readGame", copies, has_widest_figures)
        self.assertEqual(game["hidden"], [])
        self.assertEqual(game["crowded"], [])
        self.assertFalse(game["scrolls_sideways"])
        self.assertGreaterEqual(game["boxes"]["drum"]["width"], 250)
        for sock in game["socks"]:
            self.assertTrue(sock["is_on_screen"], "a sock is covered or off the screen")
            self.assertGreaterEqual(sock["least_side"], 32)
            self.assertTrue(sock["is_whole"], "a sock or its fabric spills out of its button")
            for length, least in zip(sock["picture"], SMALLEST_PICTURE):
                self.assertGreaterEqual(length, least)
        return game["boxes"]["drum"], game["boxes"]["fish"]

    def test_each_load_from_a_full_basket_to_an_empty_one(self):
        draw = random.Random(1)
        # Chromium can be slow to add or remove a scrollbar, so each kind has a game of its own.
        for (load, pairs), has_scrollbar in itertools.product(PAIRS.items(), [False, True]):
            self.open(1280, 800, has_scrollbar=has_scrollbar)
            self.click(load)
            self.click("Start the dryer")
            windows = self.drawn_windows(draw, 10) + SMALLEST + TIGHT
            # These two have the most socks of each size.
            if load in ["Roommates", "Lost & found"]:
                windows += self.edge_windows()

            at_start = {}
            for window in windows:
                with self.subTest(load, window=window, has_scrollbar=has_scrollbar):
                    self.resize(*window, has_scrollbar)
                    at_start[window] = places = self.expect_whole_game()
                    self.assertEqual(self.expect_whole_game(2 * pairs - self.count_socks()), places)

            self.resize(1280, 800, has_scrollbar)
            for _ in range(self.count_socks()):
                self.play_for(1)
                self.toss_at(-100, 200)
            self.assertEqual(self.count_socks(), 0)
            for window, places in at_start.items():
                with self.subTest(load, window=window, has_scrollbar=has_scrollbar, basket="empty"):
                    self.resize(*window, has_scrollbar)
                    self.assertEqual(self.expect_whole_game(), places)

    def test_every_turn_of_games_that_are_played_to_the_end(self):
        draw = random.Random(2)
        for window in SMALLEST + [(960, 544), (1280, 600)]:
            with self.subTest(window=window):
                self.open(*window)
                self.click("Express")
                self.click("Start the dryer")
                places = self.expect_whole_game()
                while self.is_playing():
                    self.play_for(1.5)
                    if draw.random() < 0.25:
                        self.click("Fish out")
                    else:
                        self.toss_at(draw.uniform(-220, 0), draw.uniform(-200, 100))
                    self.assertEqual(self.expect_whole_game(), places)

    def expect_fullest_shift(self):
        return self.expect_whole_game(16 - self.count_socks(), has_widest_figures=True)

    def test_the_fullest_shift_in_any_window(self):
        draw = random.Random(3)
        for has_scrollbar in [False, True]:
            self.open(1280, 800, has_scrollbar=has_scrollbar)
            self.start_shift()
            for window in self.drawn_windows(draw, 30) + SMALLEST + TIGHT + self.edge_windows():
                with self.subTest(window=window, has_scrollbar=has_scrollbar):
                    self.resize(*window, has_scrollbar)
                    self.assertEqual(self.expect_fullest_shift(), self.expect_whole_game())

    def test_every_turn_of_a_shift_from_the_first_stage_to_the_last(self):
        for window in SMALLEST:
            with self.subTest(window=window):
                self.open(*window)
                self.start_shift()
                places = self.expect_whole_game()
                for _ in self.play_shift_until(60):
                    self.assertEqual(self.expect_whole_game(), places)
                self.assertEqual(self.texts("#stage"), ["Stage 6"])
                self.assertEqual(self.expect_fullest_shift(), places)
                self.let_shift_end()
                self.assertTrue(self.tab.evaluate(
                    "settle().then(() => [...document.querySelectorAll('article > *')].every(isOnScreen))"))

    def test_the_instructions_move_nothing(self):
        for window in SMALLEST + [(1280, 600)]:
            with self.subTest(window=window):
                self.open(*window, has_scrollbar=True)
                self.click("Start the dryer")
                boxes = self.tab.call("readGame", 0)["boxes"]
                self.click("How to play")
                self.wait_for("dialog", "")
                self.tab.send("Input.synthesizeScrollGesture", x=3, y=200, yDistance=-100,
                              gestureSourceType="mouse")
                self.assertEqual(self.tab.call("readGame", 0)["boxes"], boxes)

    def test_play_brings_back_a_page_that_was_scrolled(self):
        for window in SMALLEST:
            with self.subTest(window=window):
                self.open(*window)
                self.click("Lost & found")
                self.tab.call("scrollToStop", 120)
                self.click("Start the dryer")
                places = self.expect_whole_game()
                self.click("Pause")
                self.tab.call("scrollToStop", 120)
                self.click("Keep going")
                self.assertEqual(self.expect_whole_game(), places)


unittest.main()
