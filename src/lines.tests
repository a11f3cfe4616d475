import random

test "each line's words are read, whatever its spacing, comment and line ending" (seed: u64) {
  var rng = random.new(seed), text = "", expected = List<Line>()
  for number in 1..=8 {
    words: List<Text> = List.filled_by(rng.below(3), index => "w{number}.{index}")
    if not words.is_empty() { expected.push(Line { number, words }) }

    // No line is empty, or its LF could join the CR before it as one line ending.
    text.add([" ", "\t"][rng.below(2)])
    text.add(words.join([" ", "\t", "  "][rng.below(3)]))
    text.add(["", " ", "#", " # a note", "# one # two"][rng.below(5)])
    if number < 8 or rng.chance(0.5) { text.add(["\n", "\r\n", "\r"][rng.below(3)]) }
  }

  expect split(text) == expected
}
