#!/usr/bin/env -S python3 -B
"""Whatever the page shows can be read, has the room behind it, and is the same in dark mode."""
import unittest

from support.contrast import ContrastTest
from support.fit import SMALLEST
from support.player import PlayerTest

# There's a window for each of style.css's layouts.
LAYOUTS = [(1280, 800), (390, 800), (844, 390)]

# These are the extremes, and each side of where one layout gives way to another.
ODD_WINDOWS = [(280, 560), (2560, 1440), (1000, 1800), (1920, 300), (607, 500), (608, 500),
               (959, 700), (960, 700), (959, 1000), (1280, 543), (1280, 544)]


class EveryWord(ContrastTest, PlayerTest):
    def expect_clear(self, screen, windows=LAYOUTS, has_dialog=False):
        for window in windows:
            with self.subTest(screen, window=window):
                self.resize(*window)
                self.set_mode("light")
                in_light_mode = [self.picture() for _ in self.scroll_through()]
                self.set_mode("dark")
                self.look()
                self.assertEqual(self.faint_marks(), [])
                self.assertTrue(self.pictures == in_light_mode, "dark mode looks different")
                if not has_dialog:
                    self.expect_room()

    def test_the_fullest_load(self):
        self.open(1280, 800)
        self.click("Lost & found")
        self.expect_clear("ready", LAYOUTS + ODD_WINDOWS + SMALLEST)

    def test_a_load_that_is_won(self):
        self.open(1280, 800)
        self.win_first_load()
        self.expect_clear("won", LAYOUTS + SMALLEST)

    def test_a_load_that_is_paused_and_then_lost(self):
        self.open(1280, 800)
        self.click("Start the dryer")
        self.click("Pause")
        self.expect_clear("paused")
        self.click("Keep going")
        self.click_at(self.point_at("#drum", across=0.64, down=0.84))
        self.play_for(1)
        self.wait_for(":enabled", "Fish out")
        self.expect_clear("running")
        self.play_for(75)
        self.wait_for("article", "Out of time")
        self.expect_clear("lost")

    def test_a_shift_from_its_opening_notice_to_its_closing_one(self):
        self.open(1280, 800)
        self.click("Night shift")
        self.expect_clear("ready for a shift", LAYOUTS + SMALLEST)
        self.click("Start the dryer")
        list(self.play_shift_until(10))
        self.expect_clear("in a shift", LAYOUTS + SMALLEST + [(960, 544)])
        self.let_shift_end()
        self.expect_clear("after a shift", LAYOUTS + SMALLEST)

    def test_the_instructions(self):
        self.open(1280, 800)
        self.click("How to play")
        self.expect_clear("instructions", has_dialog=True)

    def test_a_tooltip(self):
        self.open(1280, 800)
        self.point_at("button", "How to play")
        self.wait_for("[role=tooltip]", "How to play")
        self.expect_clear("tooltip", [(1280, 800)])


unittest.main()
