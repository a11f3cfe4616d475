// What the input files have in common: lines of words, comments after #, and lengths of time.
import time

// A mistake in an input file. It has no line if it's about the whole file.
pub data Mistake { line: Int?, message: Text }

pub data Line { number: Int, words: List<Text> }

// A Duration stops growing at 36,000 years. These limits keep the simulated clock far from that.
pub type Delay = Duration where 1us <= it <= 24h
pub type Time = Duration where 0s <= it <= 876_000h

// Returns the lines that have any words. A line ends with LF, CR LF or CR.
pub fn split(text: Str) -> List<Line> {
  var lines = List<Line>()
  for index, line in text.replace("\r\n", "\n").replace("\r", "\n").lines() {
    (content, _) = line.cut('#')
    words: List<Text> = content.words().map(word => copy word)
    if not words.is_empty() { lines.push(Line { number: index + 1, words }) }
  }

  lines
}

pub fn Line.mistake(self, message: Str) -> Mistake { Mistake { line: @number, message } }

pub fn Line.delay(self, word: Str) -> Delay {
  Delay.of(@duration(word)) else fail @mistake("a delay must be at least 1us, and at most 24h")
}

pub fn Line.time(self, word: Str) -> Time {
  Time.of(@duration(word)) else fail @mistake("a time must be from 0s to 100 years")
}

fn Line.duration(self, word: Str) -> Duration {
  time.parse_duration(word) else fail @mistake("{word} isn't a time, such as 5ms")
}

expect split("\u{feff}a  b # c\r\n\n# d\n\te")
  == [Line { number: 1, words: ["a", "b"] }, Line { number: 4, words: ["e"] }]
