#!/usr/bin/env -S python3 -B
"""The game fits its windows when the browser's font size is larger than usual."""
import itertools
import random
import unittest

from support.contrast import ContrastTest
from support.fit import FULLEST_LOADS, PHONES, SMALLEST, TIGHT, FitTest


class LargeText(ContrastTest, FitTest):
    def test_the_fullest_load_and_a_shift_on_phones(self):
        for font_size, window in itertools.product([20, 24], PHONES):
            with self.subTest(font_size=font_size, window=window):
                self.open(*window, font_size=font_size)
                self.click("Lost & found")
                self.click("Start the dryer")
                self.assertEqual(self.count_socks(), 14)
                self.expect_whole_game()
                self.start_shift()
                self.expect_whole_game()

    def test_the_fullest_baskets_at_each_font_size_in_any_window(self):
        draw = random.Random(4)
        for job, has_scrollbar in itertools.product(FULLEST_LOADS + ["Night shift"], [False, True]):
            self.open(1280, 800, has_scrollbar=has_scrollbar)
            self.click(job)
            self.click("Start the dryer")
            for font_size in range(17, 25):
                self.set_font_size(font_size)
                windows = SMALLEST + TIGHT + self.drawn_windows(draw, 6, largest=(2000, 1300))
                windows += draw.sample(self.edge_windows(), 6)
                for window in windows:
                    with self.subTest(job, font_size=font_size, window=window, has_scrollbar=has_scrollbar):
                        self.resize(*window, has_scrollbar)
                        fullest = self.expect_whole_game_at_its_fullest(job)
                        self.assertEqual(fullest, self.expect_whole_game())

    def test_a_receipt_and_the_rest_of_the_room_can_be_read(self):
        self.open(1280, 800)
        self.win_first_load()
        self.set_font_size(24)
        for window in PHONES + [(1280, 600)]:
            with self.subTest(window=window):
                self.resize(*window)
                self.look()
                self.assertEqual(self.faint_marks(), [])
                self.expect_room()

    def expect_words_to_grow(self, selector):
        self.set_font_size(16)
        usual = self.font_sizes(selector)
        self.assertTrue(usual)
        for font_size in [20, 24]:
            self.set_font_size(font_size)
            for larger, size in zip(self.font_sizes(selector), usual, strict=True):
                self.assertAlmostEqual(larger / size, font_size / 16, places=2)

    def test_words_grow_with_the_setting_wherever_there_is_room(self):
        self.open(2560, 1440)
        self.expect_words_to_grow("main")
        for window in PHONES:
            with self.subTest(window=window):
                self.open(*window)
                self.expect_words_to_grow("nav, .advice")
                self.click("How to play")
                self.wait_for("dialog", "")
                self.expect_words_to_grow("dialog")


unittest.main()
