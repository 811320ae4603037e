#!/usr/bin/env -S python3 -B
"""The fullest load fits on a phone as it's really played, with no copies of a sock standing in."""
import unittest

from support.fit import PHONES, FitTest

SHORT_LAPTOP = (1280, 600)


class FullestLoad(FitTest):
    def start(self, window):
        self.open(*window)
        self.click("Lost & found")
        self.click("Start the dryer")

    def test_all_of_it_is_on_the_screen_at_the_start(self):
        for window in PHONES + [(390, 800), SHORT_LAPTOP]:
            with self.subTest(window=window):
                self.start(window)
                self.assertEqual((self.texts(".laundry h2"), self.count_socks()), (["0 of 9 pairs"], 14))
                self.expect_whole_game()

    def test_the_smallest_screen_has_room_for_a_clump_that_is_fished_out(self):
        self.start((320, 568))
        self.play_for(10)
        self.click("Fish out")
        self.assertEqual(self.count_socks(), 16)
        self.expect_whole_game()

    def test_the_drum_and_fish_out_stay_put_as_the_basket_empties(self):
        for window in [(375, 667), SHORT_LAPTOP]:
            with self.subTest(window=window):
                self.start(window)
                places = self.expect_whole_game()
                for left in reversed(range(14)):
                    self.play_for(1)
                    self.toss_at(-100, 300)
                    self.assertEqual((self.count_socks(), self.expect_whole_game()), (left, places))


unittest.main()
