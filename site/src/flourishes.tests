import ./tally

test "a flourish says what happened, shows only the socks that left, and then ends" {
  (feat, caption, ghosts) = each(
    (tally.Feat.caught, "Catch! +250", 2),
    (tally.Feat.tumbled, "Tumble! +250", 2),
    (tally.Feat.player_clumped, "Clump!", 0),
    (tally.Feat.dryer_clumped, "Dryer's clump", 0),
  )
  highlight = Highlight { feat, points: 250, socks: [0, 1], position: Vector {} }
  var shown: List<Flourish> = [for_highlight(highlight, Game(:load(:warm_up), 1))]
  age(edit shown, 1.0)
  expect shown[0].caption == [caption] and shown[0].ghosts.size == ghosts
  age(edit shown, 0.3)
  expect shown.is_empty()
}

test "a caption's second line has the seconds that were won or lost" {
  (feat, seconds, lines) = each(
    (tally.Feat.caught, 5, "Catch! +200 / +5 s"),
    (tally.Feat.caught, 0, "Catch! +200"),
    (tally.Feat.player_clumped, -2, "Clump! / −2 s"),
  )
  highlight = Highlight { feat, points: 200, seconds, socks: [0, 1], position: Vector {} }
  expect for_highlight(highlight, Game(:shift, 1)).caption.join(" / ") == lines
}

test "only the new socks in the drum are shown coming in" {
  expect for_arrivals(2, Game(:shift, 1)).map(shown => shown.kind) == [Kind.arrival(2), :arrival(4)]
}
