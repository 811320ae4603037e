#!/usr/bin/env -S python3 -B
"""All that a player needs is on the screen, in every load and window, and the drum holds still."""
import itertools
import random
import unittest

from support.fit import FULLEST_LOADS, LOAD_SOCKS, SMALLEST, TIGHT, FitTest


class WholeGame(FitTest):
    def test_each_load_from_a_full_basket_to_an_empty_one(self):
        draw = random.Random(1)
        # Chromium can be slow to add or remove a scrollbar, so each kind has a game of its own.
        for load, has_scrollbar in itertools.product(LOAD_SOCKS, [False, True]):
            self.open(1280, 800, has_scrollbar=has_scrollbar)
            self.click(load)
            self.click("Start the dryer")
            windows = self.drawn_windows(draw, 10) + SMALLEST + TIGHT
            if load in FULLEST_LOADS:
                windows += self.edge_windows()

            at_start = {}
            for window in windows:
                with self.subTest(load, window=window, has_scrollbar=has_scrollbar):
                    self.resize(*window, has_scrollbar)
                    at_start[window] = places = self.expect_whole_game()
                    self.assertEqual(self.expect_whole_game_at_its_fullest(load), places)

            self.resize(1280, 800, has_scrollbar)
            for _ in range(self.count_socks()):
                self.play_for(1)
                self.toss_at(-100, 200)
            self.assertEqual(self.count_socks(), 0)
            for window, places in at_start.items():
                with self.subTest(load, window=window, has_scrollbar=has_scrollbar, basket="empty"):
                    self.resize(*window, has_scrollbar)
                    self.assertEqual(self.expect_whole_game(), places)

    def test_every_turn_of_games_that_are_played_to_the_end(self):
        draw = random.Random(2)
        for window in SMALLEST + [(960, 544), (1280, 600)]:
            with self.subTest(window=window):
                self.open(*window)
                self.click("Express")
                self.click("Start the dryer")
                places = self.expect_whole_game()
                while self.is_playing():
                    self.play_for(1.5)
                    if draw.random() < 0.25:
                        self.click("Fish out")
                    else:
                        self.toss_at(draw.uniform(-220, 0), draw.uniform(-200, 100))
                    self.assertEqual(self.expect_whole_game(), places)

    def test_the_instructions_move_nothing(self):
        for window in SMALLEST + [(1280, 600)]:
            with self.subTest(window=window):
                self.open(*window, has_scrollbar=True)
                self.click("Start the dryer")
                boxes = self.tab.call("readGame", 0)["boxes"]
                self.click("How to play")
                self.wait_for("dialog", "")
                self.tab.send("Input.synthesizeScrollGesture", x=3, y=200, yDistance=-100,
                              gestureSourceType="mouse")
                self.assertEqual(self.tab.call("readGame", 0)["boxes"], boxes)

    def test_play_brings_back_a_page_that_was_scrolled(self):
        for window in SMALLEST:
            with self.subTest(window=window):
                self.open(*window)
                self.click("Lost & found")
                self.tab.call("scrollToStop", 120)
                self.click("Start the dryer")
                places = self.expect_whole_game()
                self.click("Pause")
                self.tab.call("scrollToStop", 120)
                self.click("Keep going")
                self.assertEqual(self.expect_whole_game(), places)


unittest.main()
