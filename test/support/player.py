"""Plays games by aiming at what's painted on the canvas."""
from .page import PageTest


class PlayerTest(PageTest):
    scripts = ["player.js"]

    def take_turn(self):
        """Tosses at the next sock to drop. If none does, it fishes, or else puts a sock in."""
        if drop := self.tab.call("watchForDrop"):
            self.click_at(self.point_at(f".wicker button:nth-child({drop['partner'] + 1})"))
            self.toss_at(drop["x"], drop["y"])
            self.play_for(0.6)
        elif not self.texts(".wicker button"):
            self.click("Fish out")
        elif self.texts(".advice")[0].startswith("Both"):
            self.toss_at(-100, 200)

    def play_shift_until(self, pairs):
        """Yields after each turn."""
        while self.pairs_made() < pairs:
            self.assertTrue(self.is_playing(), f"the shift ended at {self.pairs_made()} pairs")
            self.take_turn()
            yield

    def let_shift_end(self):
        while self.is_playing():
            self.play_for(5)
        self.wait_for("article", "Shift over")
