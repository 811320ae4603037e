#!/usr/bin/env -S python3 -B
"""A game can be heard, never distorts, and is silent when it's muted."""
import itertools
import unittest

from support.page import PageTest

AUDIBLE = 0.02


class Sound(PageTest):
    scripts = [*PageTest.scripts, "audio.js"]

    def test_a_win_is_heard_from_the_coin_to_the_fanfare(self):
        self.open(1280, 800)
        self.win_first_load()
        peaks = self.tab.call("peaks")
        stretches = itertools.groupby(peak > AUDIBLE for peak in peaks)
        lengths = [len(list(tenths)) / 10 for is_heard, tenths in stretches if is_heard]

        # There's the coin, three tosses and three catches, and the last runs into the fanfare.
        self.assertEqual(len(lengths), 7)
        self.assertGreater(lengths[-1], 0.7)
        self.assertLess(max(peaks), 1)

    def test_a_muted_game_is_silent(self):
        self.open(1280, 800)
        self.click("Mute")
        self.win_first_load()
        self.assertEqual(max(self.tab.call("peaks")), 0)


unittest.main()
