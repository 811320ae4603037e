#!/usr/bin/env -S python3 -B
"""Each word that's painted on the canvas is shown whole, and stands out from what's behind it."""
import math
import random
import unittest

from support.player import PlayerTest


class PaintedWords(PlayerTest):
    scripts = ["canvas.js"]

    def words(self, kind):
        return self.tab.evaluate(f"[...{kind}]")

    def expect_legible(self):
        self.assertEqual(self.words("cutOffWords"), [])
        contrasts = self.tab.evaluate("contrasts")
        self.assertLessEqual(set(self.words("paintedWords")), set(contrasts))
        self.assertEqual({words: round(contrast["worst"], 2) for words, contrast in contrasts.items()
                          if contrast["worst"] < 4.5}, {})

    def test_the_first_screen(self):
        for window in [(1280, 800), (320, 568)]:
            with self.subTest(window=window):
                self.open(*window)
                self.assertEqual(self.words("paintedWords"), ["WOOL", "COTTON", "NYLON"])
                self.expect_legible()

    def test_a_catch_near_the_top(self):
        self.open(1280, 800)
        self.click("Start the dryer")
        self.play_for(2)
        self.toss_at(-140, -250)
        self.play_for(2.5)
        self.assertIn("Catch! +200", self.words("paintedWords"))
        self.expect_legible()

    def test_a_new_deal_shows_nothing_of_the_last_game(self):
        self.open(1280, 800)
        self.click("Start the dryer")
        self.play_for(2)
        self.toss_at(-140, -250)
        self.play_for(1)
        self.assertIn("Catch! +200", self.words("paintedWords"))
        self.click("Gym bag")
        self.tab.evaluate("paintedWords.clear()")
        self.play_for(0.2)
        self.assertEqual(self.words("paintedWords"), ["WOOL", "COTTON", "NYLON"])

    def test_the_dryers_clump_has_its_own_caption_until_a_tossed_sock_joins_it(self):
        self.open(1280, 800)
        self.click("Express")
        self.click("Start the dryer")
        self.play_for(10)
        self.assertEqual(self.words("paintedWords"), ["WOOL", "COTTON", "NYLON", "Dryer's clump"])
        self.play_for(3.7)
        self.click_at(self.point_at(".wicker button:last-child"))
        self.tab.evaluate("paintedWords.clear()")
        self.toss_at(-150, 100)
        self.play_for(1)
        self.assertEqual(self.words("paintedWords"), ["WOOL", "COTTON", "NYLON", "Clump!"])
        self.expect_legible()

    def test_games_that_are_played_where_the_socks_drop(self):
        draw, kinds = random.Random(1), set()
        for load, window in [("Lost & found", (1280, 800)), ("Team kit", (390, 800)),
                             ("Roommates", (844, 390))]:
            with self.subTest(load):
                self.open(*window)
                self.click(load)
                self.click("Start the dryer")
                for turn in range(40):
                    bearing = math.radians(draw.uniform(90, 180))
                    self.toss_at(-260 * math.sin(bearing), 260 * math.cos(bearing))
                    self.play_for(1)
                    if turn % 4 == 3:
                        self.click("Fish out")
                kinds |= {words.split()[0] for words in self.words("paintedWords")}
                self.expect_legible()

        # Otherwise there would have been little to judge.
        self.assertLessEqual({"Catch!", "Tumble!", "Clump!", "−3", "WOOL"}, kinds)

    def test_a_shift_that_goes_through_every_stage(self):
        self.open(320, 568)
        self.start_shift()
        list(self.play_shift_until(55))
        self.assertLessEqual({"+5 s", "+4 s", "+3 s", "+2 s", "+1 s", "−2 s"}, set(self.words("paintedWords")))
        self.assertNotIn("+0 s", self.words("paintedWords"))
        self.assertEqual([words for words in self.words("paintedWords") if words.startswith("Stage")],
                         [f"Stage {stage}" for stage in range(2, 7)])
        self.expect_legible()


unittest.main()
