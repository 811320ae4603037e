#!/usr/bin/env -S python3 -B
"""A toss that's in flight at 0:00 holds off the buzzer, the closing notice and the saving of bests."""
import unittest

from support.page import FIRST_LOAD_CATCHES, PageTest


class LastToss(PageTest):
    scripts = ["audio.js"]

    def setUp(self):
        self.open(320, 568)

    def readouts(self):
        return self.texts(".readout dd")

    def buzzes(self):
        return self.tab.evaluate("buzzes")

    def saved(self):
        return self.tab.call("localStorage.getItem", "records")

    def drum(self):
        return self.tab.evaluate("document.querySelector('#drum').toDataURL()")

    def press(self, key):
        for event in ["keyDown", "keyUp"]:
            self.tab.send("Input.dispatchKeyEvent", type=event, key=key)

    def start(self):
        """Frames outrun the real clock, so after a real click a toss could pass for a double click."""
        self.tab.evaluate("waitFor('button', 'Start the dryer').then(button => button.click())")

    def expect_wait(self):
        self.assertEqual(self.readouts()[0], "0:00")
        self.assertEqual((self.is_playing(), self.buzzes(), self.saved()), (True, 0, None))
        self.assertEqual(self.texts("article"), [])
        self.assertEqual(self.texts(".advice"), ["The last toss is still in the air."])

    def expect_out_of_time(self, pairs):
        self.assertEqual((self.is_playing(), self.buzzes()), (False, 1))
        self.assertEqual(self.texts(".advice"), ["The dryer has stopped."])
        self.play_for(2)
        self.wait_for("article", f"You made {pairs} of 3 pairs.")
        self.assertEqual((self.readouts()[0], self.buzzes(), self.saved()), ("0:00", 1, None))

    def leave_one_pair_until_the_end(self, seconds_left):
        """Makes two catches. A miss that's fished out then sets the last sock to fall at 0:00."""
        self.start()
        self.make_tosses(FIRST_LOAD_CATCHES[:2] + [(1.2, 100, 250)])
        self.play_for(1)
        self.click("Fish out")
        self.play_for(65 - seconds_left)
        self.assertEqual(self.readouts(), ["0:01", "450"])

    def lob_at_the_end(self):
        """Plays until 0:00, with a nylon sock that has over two seconds still to fly."""
        self.start()
        self.play_for(74.9)
        self.toss_at(52, -131)
        self.play_for(0.1)

    def test_a_late_catch_wins_a_load(self):
        self.leave_one_pair_until_the_end(0.2)
        self.toss_at(-30, 120)
        self.play_for(0.5)
        self.expect_wait()
        self.play_for(0.1)
        self.wait_for("article", "All paired up!")
        self.assertEqual(self.texts("article dt"), ["Pairs", "0 s to spare", "Total"])
        self.assertEqual(self.texts("article dd"), ["750", "0", "750"])
        self.assertEqual(len(self.texts("article .met")), 3)
        self.assertEqual(self.saved(), '{"bests":{"warm_up":{"score":750,"stars":3}}}')
        self.play_for(2)
        self.assertEqual(self.buzzes(), 0)

    def test_a_late_miss_ends_a_load_as_it_lands(self):
        self.leave_one_pair_until_the_end(0.1)
        self.toss_at(0, 240)
        self.play_for(0.5)
        self.expect_wait()
        self.play_for(0.1)
        self.expect_out_of_time(2)

    def test_a_late_catch_keeps_a_shift_going(self):
        # In this deal, the wool sock drops just before 0:00.
        self.click("Night shift")
        while self.texts(".wicker small") != ["nylon", "wool", "nylon"]:
            self.click("Night shift")
        self.start()
        self.play_for(59.9)
        self.press("d")
        self.toss_at(-120, -30)
        self.play_for(0.4)
        self.expect_wait()
        self.play_for(0.1)
        self.assertEqual(self.readouts(), ["0:05", "200"])
        self.assertEqual((self.pairs_made(), len(self.texts(".wicker button"))), (1, 3))
        self.press(" ")
        self.assertEqual(len(self.texts(".wicker button")), 2)
        self.assertEqual((self.is_playing(), self.buzzes(), self.saved()), (True, 0, None))

    def test_a_wait_allows_aiming_and_picking_alone_and_ends_after_a_second(self):
        self.lob_at_the_end()
        aim = self.texts(".dial dd")
        for key in ["ArrowUp", "d"]:
            self.press(key)
        self.assertNotEqual(self.texts(".dial dd"), aim)
        self.assertEqual(self.texts(".wicker [aria-pressed=true]"), ["nylon"])
        for _ in range(9):
            before = self.drum()
            self.play_for(0.1)
            self.assertNotEqual(self.drum(), before)
            self.toss_at(0, 0)
            for key in [" ", "f"]:
                self.press(key)
            self.assertEqual(self.texts(".wicker button"), ["cotton", "nylon"])
            self.assertEqual(self.texts(".fish:disabled"), ["Fish out (−3 s)"])
            self.expect_wait()
        self.play_for(0.2)
        self.expect_out_of_time(0)

    def test_a_pause_holds_up_the_wait(self):
        self.lob_at_the_end()
        self.tab.call("runFrames", 0.25, 20)
        self.click("Pause")
        self.play_for(0.1)
        paused = self.drum()
        self.play_for(10)
        self.assertEqual((self.drum() == paused, self.buzzes()), (True, 0))
        self.click("Keep going")
        self.play_for(0.7)
        self.expect_wait()
        self.play_for(0.1)
        self.expect_out_of_time(0)


unittest.main()
