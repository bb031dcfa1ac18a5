// Reads the cook's file of rulings, and puts each one on its message.
import unicode
import ./mail { Mail, Ruling }
import ./ruling_text { BadRuling }
import ./sheet { Morning }

pub type Problem = no_form | no_message(Text) | ruled_already(Text) | bad_ruling(BadRuling)
pub data BadLine { number: Size, problem: Problem }

pub BadLine is Shown {
  fn text(self) -> LogLine {
    line: LogLine = "line {@number} of the rulings"
    match @problem {
      :no_form => "{line} isn't of the form \"#2 at 09:05:00 is Chicken curry\""
      :no_message(name) => "{line} names {name}, but the sheet calls no message that"
      :ruled_already(name) => "{line} names {name}, as an earlier line does"
      :bad_ruling(reason) => "{line} {reason}"
    }
  }
}

pub spec fn differ_only_in_rulings(before: [Mail], after: [Mail]) -> Bool {
  after.size == before.size
    and every i in 0..before.size { after[i] == Mail { ..before[i], ruling: after[i].ruling } }
}

pub fn apply(text: Str, take morning: Morning) -> Morning {
  for position, ruling in read(text, morning) { morning.mails[position].ruling = ruling }
  morning.has_rulings_file = true
  morning
}

// Returns the rulings by their messages' positions.
fn read(text: Str, morning: Morning) -> Map<Size, Ruling> {
  var rulings = Map<Size, Ruling>()
  for index, line in text.lines() {
    if unicode.trim(line).is_empty() { continue }
    number = index + 1
    (position, ruling) = read_line(line, morning) catch problem { fail BadLine { number, problem } }
    if rulings.has(position) {
      fail BadLine { number, problem: :ruled_already(morning.stamp(position)) }
    }

    rulings[position] = ruling
  }

  rulings
}

fn read_line(line: Str, morning: Morning) -> (Size, Ruling) {
  (before, some(after)) = line.cut_text(" is ") else fail Problem.no_form
  name = unicode.trim(before)
  position = message_named(name, morning) else fail Problem.no_message(name)
  ruling = ruling_text.read(after, morning.menu) catch reason { fail Problem.bad_ruling(reason) }
  (position, ruling)
}

// The whole name has to match, so that another day's rulings aren't taken for today's.
fn message_named(name: Str, morning: Morning) -> Size? {
  number = try (try name.strip_prefix("#")).cut(' ').0.to_int()
  if 1 <= number <= morning.mails.size and morning.stamp(number - 1) == name {
    number - 1
  } else {
    none
  }
}
