#!/usr/bin/env -S python3 -B
"""Each word that's painted on the canvas is shown whole."""
import unittest

from support.page import PageTest


class PaintedWords(PageTest):
    def words(self, kind):
        return self.tab.evaluate(f"[...{kind}]")

    def test_a_catch_near_the_top(self):
        self.open(1280, 800)
        self.click("Start the dryer")
        self.play_for(2)
        self.toss_at(-140, -250)
        self.play_for(2.5)
        self.assertIn("Catch! +200", self.words("paintedWords"))
        self.assertEqual(self.words("cutOffWords"), [])


unittest.main()
