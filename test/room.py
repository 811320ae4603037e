#!/usr/bin/env -S python3 -B
"""The dryer stands in a room, and what's on the wall can be read."""
import unittest

from support.contrast import ContrastTest

TITLE, COUNT, LINE = "h1", ".laundry h2", ".clothesline"
GREEN, RED = "rgb(125, 255, 196)", "rgb(255, 130, 114)"


class Room(ContrastTest):
    def test_the_count_is_on_a_dark_wall_above_a_floor(self):
        self.open(1280, 800)
        self.look()
        self.expect_readable(COUNT, "0 of 3 pairs", 4.5)
        self.expect_room()

    def test_dark_mode_has_the_same_colors(self):
        self.open(1280, 800)
        self.look()
        in_light_mode = self.pictures
        self.open(1280, 800, "dark")
        self.look()
        self.assertTrue(self.pictures == in_light_mode, "dark mode looks different")
        self.expect_room()
        self.expect_readable("article h2", "Load 1: Warm-up", 4.5)
        self.expect_dark_on_pale("article h2")

    def test_finished_pairs_hang_from_a_line(self):
        self.open(1366, 660)
        self.win_first_load()
        self.look()
        self.expect_readable(LINE, "line line line", 3)
        self.expect_readable(COUNT, "3 of 3 pairs", 4.5)

    def test_a_phone_shows_the_title_and_both_rows_of_the_line(self):
        self.open(390, 800)
        self.click("Lost & found")
        self.look()
        self.expect_readable(TITLE, "Socks in the Tumbler", 3)
        self.expect_readable(COUNT, "0 of 9 pairs", 4.5)
        self.expect_readable(LINE, " ".join(["line"] * 9), 3)
        self.expect_room()

    def test_the_timer_turns_from_green_to_red_for_the_last_ten_seconds(self):
        self.open(1280, 800)
        self.click("Express")
        self.click("Start the dryer")
        for seconds, time, color in [(29.5, "0:11", GREEN), (1, "0:10", RED)]:
            self.play_for(seconds)
            self.assertEqual(self.texts("#time"), [time])
            self.assertEqual(self.tab.evaluate("getComputedStyle(document.querySelector('#time')).color"), color)

    def test_the_margins_show_the_room(self):
        for size in [(844, 390), (1920, 1080)]:
            with self.subTest(size=size):
                self.open(*size)
                self.look()
                self.expect_room()

    def test_the_instructions_are_dark_on_pale_in_dark_mode(self):
        self.open(1280, 800, "dark")
        self.click("How to play")
        self.look()
        self.expect_dark_on_pale("dialog :is(h2, p, li, dl)")
        self.expect_readable("kbd", "A D F P M ?", 4.5)


unittest.main()
