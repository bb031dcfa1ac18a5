// Reads the cook's file of rulings, and puts each one on its message.
import unicode
import ./mail { Ruling, differ_only_in_rulings }
import ./ruling_text { BadRuling }
import ./sheet { Morning }

pub type Problem = no_form | no_message(Text) | ruled_already(Text) | bad_ruling(BadRuling)
pub data BadLine { number: Size, problem: Problem }

pub BadLine is Shown {
  fn text(self) -> LogLine {
    line: LogLine = "line {@number} of the rulings"
    match @problem {
      :no_form => "{line} isn't of the form \"#2 at 09:05:00 is Chicken curry\""
      :no_message(name) => "{line} names {name}, but the sheet calls no message that"
      :ruled_already(name) => "{line} names {name}, as an earlier line does"
      :bad_ruling(reason) => "{line} {reason}"
    }
  }
}

pub fn apply(text: Str, take morning: Morning) -> Morning {
  // No sender, receipt time or line is changed, and nor is the menu or the cutoff.
  claim if succeeds {
    differ_only_in_rulings((old morning).mails, result.mails)
      and identical(result, Morning { ..old morning, mails: result.mails, has_rulings_file: true })
  }

  // Every line's ruling is on the message that it names, so none is lost or overwritten.
  claim if succeeds {
    every line in text.lines() {
      unicode.trim(line).is_empty()
        or (read_line(line, old morning) returns (i, ruling) and result.mails[i].ruling == ruling)
    }
  }

  // A message that no line names is left alone.
  claim if succeeds {
    every i in 0..result.mails.size {
      result.mails[i] == (old morning).mails[i] or any line in text.lines() {
        read_line(line, old morning) returns (named, _) and named == i
      }
    }
  }

  for position, ruling in read(text, morning) { morning.mails[position].ruling = ruling }
  morning.has_rulings_file = true
  morning
}

// Returns the rulings by their messages' positions.
fn read(text: Str, morning: Morning) -> Map<Size, Ruling> {
  claim if succeeds {
    every line in text.lines() {
      unicode.trim(line).is_empty()
        or (read_line(line, morning) returns (i, ruling) and result.get(i) == ruling)
    }
  }

  claim if succeeds {
    every i, _ in result {
      any line in text.lines() { read_line(line, morning) returns (named, _) and named == i }
    }
  }

  var rulings = Map<Size, Ruling>()
  for index, line in text.lines() {
    if unicode.trim(line).is_empty() { continue }
    number = index + 1
    (position, ruling) = read_line(line, morning) catch problem { fail BadLine { number, problem } }
    if rulings.has(position) {
      fail BadLine { number, problem: :ruled_already(morning.stamp(position)) }
    }

    rulings[position] = ruling
  }

  rulings
}

fn read_line(line: Str, morning: Morning) -> (Size, Ruling) {
  claim if succeeds {
    result.0 < morning.mails.size
      and line.cut_text(" is ") is (name, some(said))
      and unicode.trim(name) == morning.stamp(result.0)
      and ruling_text.read(said, morning.menu) returns ruling
      and result.1 == ruling
  }

  (before, some(after)) = line.cut_text(" is ") else fail Problem.no_form
  name = unicode.trim(before)
  position = message_named(name, morning) else fail Problem.no_message(name)
  ruling = ruling_text.read(after, morning.menu) catch reason { fail Problem.bad_ruling(reason) }
  (position, ruling)
}

// The whole name has to match, so that another day's rulings aren't taken for today's.
fn message_named(name: Str, morning: Morning) -> Size? {
  number = try (try name.strip_prefix("#")).cut(' ').0.to_int()
  if 1 <= number <= morning.mails.size and morning.stamp(number - 1) == name {
    number - 1
  } else {
    none
  }
}
