test "a load has as many pairs as it says, with an odd sock on each paddle" (
  load: Load,
  seed: Int,
) {
  dealt = load.deal(seed)
  expect dealt.socks.size == 2 * load.pairs
  for sock in dealt.socks {
    expect dealt.socks.count(other => other.pattern == sock.pattern) == 2
  }

  expect Set.of(dealt.ids_in(:drum).map(id => dealt.socks[id].pattern)).size == load.paddles
  expect dealt.ids_in(:basket).size == 2 * load.pairs - load.paddles
}

test "each seed deals its own socks" {
  expect Load.ski_trip.deal(1) == Load.ski_trip.deal(1)
  expect Load.ski_trip.deal(1) != Load.ski_trip.deal(2)
}
