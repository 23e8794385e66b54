// Splits a line of a job into words, at spaces and tabs.
import ./page { Length, Position }
import ./problem { Problem }

// The part of a line that hasn't been read.
pub data Words { rest: [u8] }

const blanks = ascii_set(" \t")

pub fn Words.is_done(self) -> Bool { @rest.skip(0, blanks) == @rest.size }

pub fn Words.remainder(self) -> [u8] { @rest.trim_chars(blanks) }

pub fn Words.next(edit self) -> [u8]? {
  from_word = @rest[@rest.skip(0, blanks)..]
  end = from_word.find_in(blanks) else from_word.size
  @rest = from_word[end..]
  if end == 0 { none } else { from_word[..end] }
}

// Reads a line's first word. A blank line or a comment has none.
pub fn Words.keyword(edit self) -> [u8]? {
  word = try @next()
  if word[0] == '#' { none } else { word }
}

pub fn Words.number(edit self, problem: Problem) -> Int {
  word = @next() else fail problem
  word.parse_digits(10) else fail problem
}

pub fn Words.position(edit self, problem: Problem) -> Position {
  Position.of(@number(problem)) else fail problem
}

pub fn Words.length(edit self, problem: Problem) -> Length {
  Length.of(@number(problem)) else fail problem
}

pub fn Words.last_name(edit self) -> Text {
  word = @next() else fail Problem.bad_name
  if not word.all(byte => byte is ' '..='~') or not @is_done() { fail Problem.bad_name }
  word.utf8_lossy()
}
