#!/usr/bin/env -S python3 -B
"""Whole shifts, played by aiming at what's painted, show the right figures and save the right bests."""
import unittest

from support.player import PlayerTest

OLD_RECORDS = '{"bests":{"warm_up":{"score":1090,"stars":3}}}'


class NightShift(PlayerTest):
    def labels(self, selector):
        return self.tab.evaluate(f"[...document.querySelectorAll('{selector}')].map(it => it.ariaLabel)")

    def score(self):
        return int(self.texts("#score")[0].replace(",", ""))

    def board(self):
        """Gives the first entry and the last, each with its stars."""
        entries = list(zip(self.texts("nav small"), self.labels("nav .stars"), strict=True))
        return [entries[0], entries[-1]]

    def save(self, records):
        self.tab.call("localStorage.setItem", "records", records)

    def play_to_the_end(self, pairs):
        self.start_shift()
        list(self.play_shift_until(pairs))
        self.let_shift_end()

    def test_ten_catches_begin_the_second_stage(self):
        self.open(1280, 800)
        self.start_shift()
        started_ms = self.tab.evaluate("frameTime") - 100
        hung, basket = [], self.labels(".wicker button")
        for _ in self.play_shift_until(10):
            if self.pairs_made() == len(hung):
                continue
            hung.append(self.labels(".clothesline [role=img]")[-1])
            made, is_first_stage = len(hung), len(hung) < 10
            self.assertEqual(self.texts(".figures > *"), [
                "1 pair" if made == 1 else f"{made} pairs",
                "Stage 1" if is_first_stage else "Stage 2",
                f"Next catch {200 + 50 * made}",
            ])
            self.assertEqual(self.labels(".clothesline [role=img]"), hung[-9:])

            # The new socks come last in the basket.
            basket.remove(hung[-1])
            waiting, basket, in_play = basket, self.labels(".wicker button"), 3 if is_first_stage else 4
            self.assertEqual((basket[:2], len(basket)), (waiting, in_play))
            self.assertEqual(self.labels("#drum"), [f"The drum, with {in_play} socks in it"])

            minutes, seconds = map(int, self.texts("#time")[0].split(":"))
            played = (self.tab.evaluate("frameTime") - started_ms) / 1000
            self.assertAlmostEqual(60 * minutes + seconds - 0.5, 60 + 5 * made - played, delta=0.51)
        self.assertEqual(self.score(), 4250)

    def test_a_finished_shift_is_saved_beside_older_bests_and_a_dropped_one_is_not(self):
        self.open(1280, 800)
        self.save(OLD_RECORDS)
        self.reload()
        self.play_to_the_end(10)
        best = self.score()
        self.assertEqual(self.texts("article h2"), ["Shift over. New best!"])
        self.assertEqual(self.labels("article .stars"), ["1 star"])
        self.assertEqual(self.texts("article dd"), ["10", "10", "10", f"{best:,}"])
        self.reload()
        both = [("3 pairs · best 1,090", "3 stars"), (f"Endless socks · best {best:,}", "1 star")]
        self.assertEqual(self.board(), both)

        self.start_shift()
        list(self.play_shift_until(25))
        self.assertGreater(self.score(), best)
        self.click("Gym bag")
        self.assertEqual(self.board(), both)
        self.reload()
        self.assertEqual(self.board(), both)

    def test_a_lower_score_is_no_new_best_but_its_stars_are_kept(self):
        self.open(1280, 800)

        # The page doesn't hear of this, just as it may not hear of another tab's save.
        self.save('{"bests":{"night_shift":{"score":90000,"stars":0}}}')
        self.play_to_the_end(25)
        self.assertEqual(self.texts("article h2"), ["Shift over"])
        self.assertEqual(self.board()[1], ("Endless socks · best 90,000", "2 stars"))

        # With a tumble and a clump in the shift, no figure can pass for another.
        pairs, catches, streak = map(int, self.texts("article dd")[:3])
        self.assertEqual(pairs, self.pairs_made())
        self.assertTrue(pairs > catches > streak > 0)

    def test_the_last_receipt_offers_a_shift(self):
        self.open(1280, 800)
        self.click("Lost & found")
        self.click("Start the dryer")
        while self.is_playing():
            self.take_turn()
        self.click_at(self.point_at("article button", "Night shift"))
        self.assertEqual(self.texts("article h2"), ["Night shift"])


unittest.main()
