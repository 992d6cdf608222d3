import ./points { originals, square }

test "the replay rewinds through each save, even where several changed one gap" (
  flips: List<List<u8>>,
) {
  grid = square(3, each(:mirror, :quarter_turn))
  gaps = originals(grid)
  var stages: List<Drawing> = [Drawing(grid, [])], saves = List<List<Change>>()
  for picks in flips {
    chosen = gaps.filter(gap => picks.any(pick => gaps[pick % gaps.size] == gap))
    saves.insert(0, chosen.map(gap => stages[0].flip_at(gap)))
    stages.insert(0, stages[0].after_all(saves[0]))
  }

  for since, stage in stages { expect rewound(stages[0], saves[..since]) == stage }
}
