#!/usr/bin/env -S python3 -B
"""A game can be heard, never distorts, and is silent when it's muted."""
import itertools
import unittest

from support.player import PlayerTest

AUDIBLE = 0.02


class Sound(PlayerTest):
    scripts = ["audio.js"]

    def lengths_heard(self):
        """Gives the seconds that each stretch of sound lasts, and checks that none distorts."""
        peaks = self.tab.call("peaks")
        self.assertLess(max(peaks), 1)
        stretches = itertools.groupby(peak > AUDIBLE for peak in peaks)
        return [len(list(tenths)) / 10 for is_heard, tenths in stretches if is_heard]

    def test_a_win_is_heard_from_the_coin_to_the_fanfare(self):
        self.open(1280, 800)
        self.win_first_load()
        lengths = self.lengths_heard()

        # There's the coin, three tosses and three catches, and the last runs into the fanfare.
        self.assertEqual(len(lengths), 7)
        self.assertGreater(lengths[-1], 0.7)

    def test_a_new_stage_is_heard_for_longer_than_any_catch(self):
        self.open(1280, 800)
        self.start_shift()
        list(self.play_shift_until(10))
        *earlier, last = self.lengths_heard()
        self.assertGreater(last, max(earlier) + 0.15)

    def test_a_muted_game_is_silent(self):
        self.open(1280, 800)
        self.click("Mute")
        self.win_first_load()
        self.assertEqual(max(self.tab.call("peaks")), 0)


unittest.main()
