#!/usr/bin/env -S python3 -B
"""The instructions can all be read, and "Got it" is always in view."""
import itertools
import random
import unittest

from support.fit import SMALLEST, FitTest


class Instructions(FitTest):
    def open_instructions(self, *window, **settings):
        self.open(*window, **settings)
        self.click("How to play")
        self.wait_for("dialog", "")

    def expect_button_and_every_word(self):
        self.assertEqual(self.tab.call("readInstructions"), {"hides_button_at": [], "unseen": []})

    def expect_no_scrolling(self):
        self.assertEqual(self.tab.call("scrollStops"), [0])

    def test_a_laptop_has_nothing_to_scroll(self):
        self.open_instructions(1366, 700)
        self.expect_button_and_every_word()
        self.expect_no_scrolling()

    def test_a_phone_can_close_them_at_the_start_or_the_end(self):
        for window, font_size, is_at_end in itertools.product(SMALLEST, [16, 24], [False, True]):
            with self.subTest(window=window, font_size=font_size, is_at_end=is_at_end):
                self.open_instructions(*window, font_size=font_size)
                self.expect_button_and_every_word()
                self.tab.call("scrollToStop", self.tab.call("scrollStops")[-1] if is_at_end else 0)
                box = self.tab.evaluate("boxOf(document.querySelector('dialog button')).toJSON()")
                self.click_at({"x": box["x"] + box["width"] / 2, "y": box["y"] + box["height"] / 2})
                self.assertEqual(self.texts("dialog[open]"), [])

    def test_any_window_at_any_font_size(self):
        draw = random.Random(5)
        for has_scrollbar in [False, True]:
            self.open_instructions(1280, 800, has_scrollbar=has_scrollbar)
            for font_size in range(16, 25):
                self.set_font_size(font_size)
                for window in SMALLEST + self.drawn_windows(draw, 8):
                    with self.subTest(font_size=font_size, window=window, has_scrollbar=has_scrollbar):
                        self.resize(*window, has_scrollbar)
                        self.expect_button_and_every_word()

    def test_no_larger_window_has_anything_to_scroll(self):
        self.open_instructions(1366, 700)
        for window in itertools.product([1366, 1367, 1920, 3840], [700, 704, 900, 2400]):
            with self.subTest(window=window):
                self.resize(*window)
                self.expect_button_and_every_word()
                self.expect_no_scrolling()


unittest.main()
