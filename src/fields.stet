// The syntax that the plan and the log share: lines of words and KEY=VALUE pairs.
import time
import ./dimensions { Thousandths }
import ./hours { Hours }
import ./hours_text
import ./period { PositiveDuration }
import ./plan { LeadTime }

// A mistake in one line.
pub data BadLine { message: Text }

// A mistake in a file. It has no line number if it's in how the lines fit together.
pub data BadFile { line: Int? = none, message: Text }

// A line, and the words and pairs in it that haven't been read yet.
pub type Fields {
  pub readonly number: Int,
  pub readonly text: Text,
  words: Deque<Text>,
  pairs: Map<Text, Text>,
}

// Calls `handle` on each line that isn't blank or a comment. It has to read all of the line, so
// that a misspelled key is never passed over.
pub fn each_line(text: Str, handle: fn(edit Fields) fails BadLine) {
  for index, line in text.trim_prefix("\u{feff}").lines() {
    // An editor may show what follows one of these as a new line, though it'd be in the comment.
    if line.trim().chars.any(c => is_other_line_break(c)) {
      fail BadFile { line: index + 1, message: "there's a line break here that isn't LF or CR LF" }
    }

    (content, comment) = line.cut('#')
    if content.is_blank() { continue }
    if comment is not none and content.chars.last() is some(before) and not before.is_space() {
      fail BadFile {
        line: index + 1,
        message: "a # only starts a comment after white space, or at the start of a line",
      }
    }

    {
      var fields = Fields(index + 1, content)
      handle(edit fields)
      fields.check_finished()
    } catch bad {
      fail BadFile { line: index + 1, message: bad.message }
    }
  }
}

fn is_other_line_break(c: Char) -> Bool {
  c is '\r' | '\u{b}' | '\u{c}' | '\u{85}' | '\u{2028}' | '\u{2029}'
}

fn Fields.new(number: Int, line: Str) -> Fields {
  var words = Deque<Text>(), pairs = Map<Text, Text>()
  for word in line.words() {
    if word.chars.any(c => c.is_unsafe_to_print()) {
      fail BadLine { message: "there's a control character in the line" }
    }

    match word.cut('=') {
      (_, none) => words.push_back(word)
      (key, _) if pairs.has(key) => fail BadLine { message: "{key}= is given twice" }
      (key, some(value)) => pairs[key] = value
    }
  }

  Fields { number, text: line.words().list().join(" "), words, pairs }
}

fn Fields.check_finished(self) {
  if @words.first() is some(word) { fail BadLine { message: "didn't expect '{word}'" } }
  if @pairs.keys().first() is some(key) { fail BadLine { message: "didn't expect {key}=" } }
}

// Reads the next word. `what` says what it should be.
pub fn Fields.word(edit self, what: Str) -> Text {
  @words.pop_front() else fail BadLine { message: "expected {what}" }
}

pub fn Fields.has(self, key: Str) -> Bool { @pairs.has(key) }

fn Fields.value(edit self, key: Str) -> Text {
  @pairs.swap_remove(key) else fail BadLine { message: "{key}= is missing" }
}

fn expected(key: Str, what: Str) -> BadLine { BadLine { message: "{key}= should be {what}" } }

pub fn Fields.names(edit self, key: Str) -> List<Text> {
  names = @value(key).split(',').map(name => copy name)
  if names.has("") { fail expected(key, "names with commas between them") }
  names
}

pub fn Fields.measure(edit self, key: Str) -> Thousandths {
  claim if succeeds { result > 0 }

  if Thousandths.read(@value(key)) is some(amount) and amount > 0 { return amount }
  fail expected(key, "a number above 0, with at most three decimal places")
}

// Reports show whole minutes, so anything finer would be hidden from the planner.
pub fn Fields.duration(edit self, key: Str) -> LeadTime {
  if time.parse_duration(@value(key)) is some(length) and length >= 0s and length % 1m == 0s {
    return length
  }

  fail expected(key, "a time in whole minutes, such as 45m, 2h30m or 10d")
}

pub fn Fields.positive_duration(edit self, key: Str) -> PositiveDuration {
  PositiveDuration.of(@duration(key)) else fail expected(key, "at least a minute")
}

pub fn Fields.hours(edit self) -> Hours? {
  if not @has("hours") { return none }
  hours_text.parse(@value("hours"))
    else fail expected("hours", "windows such as mon-fri/22:00-05:00,sun/06:00-10:00")
}

pub fn Fields.moment(edit self, key: Str) -> Moment {
  parse_moment(@value(key)) else fail expected(key, moment_example)
}

pub const moment_example = "a time such as 2027-03-01T08:00"

pub fn parse_moment(text: Str) -> Moment? {
  (date, some(clock)) = text.cut('T') else return none
  if clock.size != "08:00".size { return none }
  (try time.Date.parse(date)).at(try time.TimeOfDay.parse(clock))
}

pub fn format_moment(moment: Moment) -> Text {
  clock = time.time_of_day(moment)
  "{time.date(moment)}T{clock.hour.zero_pad(2)}:{clock.minute.zero_pad(2)}"
}

test "a time reads back as it's written" (minutes: u32) {
  moment = Moment.epoch() + Int(minutes / 2) * 1m
  expect parse_moment(format_moment(moment)) == moment
}

test "a time has a real date, and exactly hours and minutes" {
  text = each("2027-02-29T08:00", "2027-03-01", "2027-03-01T24:00", "2027-03-01T08:00:30", "T")
  expect parse_moment(text) is none
}
