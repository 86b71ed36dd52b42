// What the machine's file and the score have in common: lines of words, with comments.

// Something wrong with an input file. It has no line if it's about the whole file.
pub data Mistake { line: Int?, message: Text }

pub data Line { number: Int, words: List<Str> }

// Visits the lines that have words. A line ends with LF, CR or CR LF. A comment begins with a word
// that starts with #, so that the # in C#4 doesn't begin one.
pub fn each_line<E>(text: Str, visit: fn(Line) fails E) {
  lines = text.trim_prefix("\u{feff}").lines().flat_map(piece => piece.split('\r').list())
  for index, line in lines {
    var words = List<Str>()
    for word in line.words() {
      if word.starts_with("#") { break }
      words.push(word)
    }

    if not words.is_empty() { visit(Line { number: index + 1, words }) }
  }
}

pub fn Line.mistake(self, message: Str) -> Mistake { Mistake { line: @number, message } }

// Reads a whole number from low to high. `what` names it in the message.
pub fn Line.whole_number(self, word: Str, what: Str, low: Int, high: Int) -> Int {
  claim if succeeds { low <= result <= high }

  if word.to_int() is some(number) and low <= number <= high { return number }
  fail @mistake("{what} must be a whole number from {low} to {high}, not {word}")
}
