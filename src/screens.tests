import ./helpers { after_clues }

test "the suspects are listed under the clues, with only what's been studied" {
  show = after_clues(7, [:coat, :diet, :gait])
  expect suspects(show.view(:you), show.guide.names).lines() == [
    "                       Coat    Diet  Voice   Tail  Lair    Gait     Odds",
    "             MYSTERY   SCALES  FOG   ?       ?     ?       HOPPING",
    "  Marsh   3  Fizzbeak  .       fog   gong    .     boots   .         20%",
    "  Woods   7  Kipkin    .       fog   goose   .     clocks  .         20%",
    "          9  Oomerel   .       fog   gong    .     boots   .         20%",
    "         10  Quagster  .       fog   kettle  .     clocks  .         20%",
    "  Peaks  15  Yarnibou  .       .     gong    .     boots   hopping   20%",
  ]
}

test "the table of pages says who studied which chapters" {
  expect pages(after_clues(7, []).board.deal, [:coat, :diet]).lines() == [
    "  Pages on  You           Juno  Otto",
    "  Coat      .             all   Peaks",
    "  Diet      Marsh, Woods  all   .",
  ]
}

test "your notes show every creature, and half of the guide" (seed: Int) {
  show = after_clues(seed, [])
  text = notes(show.view(:you), show.guide.names)
  expect show.guide.names.all(name => text.contains(name))
  expect text.count(".") == 45
}

expect [0.001, 0.25, 0.999, 1.0].map(chance => percent(chance)) == ["1%", "25%", "99%", "100%"]
