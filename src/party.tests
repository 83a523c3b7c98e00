import ./helpers { expect_words_are_enough, orders, talk_of }

test "the words alone are enough for a perfect ticket" {
  size = each(2..=8)
  var rng = random.new(size)
  for _ in 0..100 { expect_words_are_enough(Party.invent(size, edit rng)) }
}

test "no two diners at a table begin with the same letter" (size: TableSize, seed: u64) {
  var rng = random.new(seed)
  expect Set.of(Party.invent(size, edit rng).diners.map(diner => diner.title[0])).size == size
}

test "the words fit what the speaker already has" (seed: u64) {
  var rng = random.new(seed)
  heard = talk_of(2, [
    (0, orders(:ramen)),
    (1, :same_as(0, :add(:no_peanuts))),
    (0, :switch_to(:pho)),
    (1, :switch_to(:udon)),
    (0, :cancel),
    (0, orders(:soba)),
    (0, :same_as(1, none)),
  ])

  said = Party.new([:mei, :omar], heard, edit rng).lines.map(line => line.words)
  expect said[1].contains("same as hers") or said[1].contains("what Mei is having")
  expect said[1].ends_with(", but without peanuts. I'm allergic.")
  expect not said[2].contains("Keep the rest") and said[3].contains("Keep the rest")
  expect said[5].starts_with("I will eat after all.")
  expect said[6].starts_with("Scrap my whole order.")
}
