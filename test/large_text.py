#!/usr/bin/env -S python3 -B
"""The game fits its windows when the browser's font size is larger than usual."""
import itertools
import unittest

from support.fit import SMALLEST, FitTest

PHONES = SMALLEST + [(375, 667), (844, 390)]


class LargeText(FitTest):
    def test_the_fullest_load_and_a_shift_on_phones(self):
        for font_size, window in itertools.product([20, 24], PHONES):
            with self.subTest(font_size=font_size, window=window):
                self.open(*window, font_size=font_size)
                self.click("Lost & found")
                self.click("Start the dryer")
                self.assertEqual(self.count_socks(), 14)
                self.expect_whole_game()
                self.start_shift()
                self.expect_whole_game()


unittest.main()
