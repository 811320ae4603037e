import ./tally

test "a flourish says what happened, shows only the socks that left, and then ends" {
  (feat, caption, ghosts) = each(
    (tally.Feat.caught, "Catch! +250", 2),
    (tally.Feat.tumbled, "Tumble! +250", 2),
    (tally.Feat.clumped, "Clump!", 0),
    (tally.Feat.dryer_clumped, "Dryer's clump", 0),
  )
  highlight = Highlight { feat, points: 250, socks: [0, 1], position: Vector {} }
  var shown: List<Flourish> = [for_highlight(highlight, Game(:load(:warm_up), 1))]
  age(edit shown, 1.0)
  expect shown[0].caption == caption and shown[0].ghosts.size == ghosts
  age(edit shown, 0.3)
  expect shown.is_empty()
}
