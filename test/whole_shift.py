#!/usr/bin/env -S python3 -B
"""All that a player needs is on the screen throughout a shift, and the drum holds still."""
import random
import unittest

from support.fit import SMALLEST, TIGHT, FitTest
from support.player import PlayerTest

# In these, the figures have little room beside Fish out, or their two lines come closest.
NARROW = [(326, 666), (334, 568), (608, 568), (779, 515)]


class WholeShift(FitTest, PlayerTest):
    def test_the_fullest_shift_in_any_window(self):
        draw = random.Random(3)
        for has_scrollbar in [False, True]:
            self.open(1280, 800, has_scrollbar=has_scrollbar)
            self.start_shift()
            for window in self.drawn_windows(draw, 30) + SMALLEST + TIGHT + NARROW + self.edge_windows():
                with self.subTest(window=window, has_scrollbar=has_scrollbar):
                    self.resize(*window, has_scrollbar)
                    fullest = self.expect_whole_game_at_its_fullest("Night shift")
                    self.assertEqual(fullest, self.expect_whole_game())

    def test_every_turn_of_a_shift_from_the_first_stage_to_the_last(self):
        for window in SMALLEST:
            with self.subTest(window=window):
                self.open(*window)
                self.start_shift()
                places = self.expect_whole_game()
                for _ in self.play_shift_until(60):
                    self.assertEqual(self.expect_whole_game(), places)
                self.assertEqual(self.texts("#stage"), ["Stage 6"])
                self.assertEqual(self.expect_whole_game_at_its_fullest("Night shift"), places)
                self.let_shift_end()
                self.assertTrue(self.tab.evaluate(
                    "settle().then(() => [...document.querySelectorAll('article > *')].every(isOnScreen))"))


unittest.main()
