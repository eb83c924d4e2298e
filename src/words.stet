// The smallest parts of every upload, request and reply: names, values and times.
import time
import server/store

const max_name_size = 100

const name_characters =
  ascii_set_where(c => c is 'a'..='z' | 'A'..='Z' | '0'..='9' | '_' | '-' | '.')

pub type Number = Decimal(6)

// What a sensor reads, or what a device is set to.
pub type Value = number(Number) | word(Text)

pub Value is store.Row

pub Value is Shown {
  fn text(self) -> Text {
    match self {
      :number(number) => number.text().without_trailing_zeros()
      :word(word) => word
    }
  }
}

// Says what's wrong with something that the user wrote.
pub data Invalid { problem: Text }

pub fn invalid(problem: Str) -> Invalid { Invalid { problem } }

pub fn is_name(word: Str) -> Bool {
  1 <= word.size <= max_name_size and word.bytes.all(byte => name_characters.has(byte))
}

pub fn parse_name(word: Str) -> Text {
  if not is_name(word) {
    fail invalid("a name has up to {max_name_size} ASCII letters, digits, '_', '-' and '.'")
  }

  word
}

// A word has to begin with a letter, so that a mistyped number is never taken for one.
pub fn parse_value(word: Str) -> Value {
  if is_name(word) and word[0].is_letter() { return :word(word) }
  :number(
    Number.read(word) else fail invalid("a value is a word, or a number with up to 6 decimals")
  )
}

pub fn parse_time(word: Str) -> Moment {
  moment = time.parse(word) else fail invalid("a time looks like 2026-12-01T18:30:00Z")

  // time.parse drops these digits, which could move a reading to before it was made.
  (_, fraction) = word.bytes.cut('.')
  if fraction is some(rest) {
    digits = rest[..rest.find_where(byte => not byte.is_digit()) else rest.size]
    if digits.find_last_where(digit => digit != '0') is some(place) and place >= 6 {
      fail invalid("a time can't be finer than a microsecond")
    }
  }

  moment
}

pub fn format_time(moment: Moment) -> Text { "{time.Timestamp.of(moment)}" }

// Writes a length exactly, in hours, minutes and seconds, as in `288h` or `1h0.25s`.
pub fn format_length(length: Duration) -> Text {
  require length >= 0s

  (hours, minutes) = (length / 1h, length / 1m % 60)
  seconds = Number.units(length.micros() % 1m.micros())
  var text = ""
  if hours > 0 { text.add("{hours}h") }
  if minutes > 0 { text.add("{minutes}m") }
  if seconds > 0 or text.is_empty() { text.add("{Value.number(seconds)}s") }
  text
}

// Calls `visit` with the words of each line of an upload, apart from comments and blank lines, and
// adds the line's number to any problem that it finds.
pub fn for_each_line(text: Str, visit: fn([Str]) fails Invalid) {
  for index, line in text.lines() {
    (content, _) = line.cut('#')
    if content.is_blank() { continue }
    visit(content.words().list()) catch e { fail invalid("line {index + 1}: {e.problem}") }
  }
}
