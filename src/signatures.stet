// Finds a sender's sign-off, and tells which lines of the signature below it may change the order.
import unicode
import ./menu { Menu }
import ./order_line { OrderLine }
import ./vocabulary
import ./words

// What a line is to its message.
pub type Standing =
  | ordinary   // it's above any sign-off, or it's below one and asks for a dish
  | only_name  // it has the sender's name and at most a courtesy, so it's other text
  | footer     // it's below the sign-off and names no dish, so it decides nothing
  | namesake   // it's in the signature and names a dish only by chance, so it's just listed

// The names that a sender may sign with, which are their full and first names.
pub type Signer { names: List<Text> }

pub fn Signer.new(name: Str) -> Signer {
  names: List<Text> = match unicode.words(name) {
    [surname, given, ..] if surname.ends_with(",") => [copy name, copy given]
    [given, ..] => [copy name, copy given]
    [] => []
  }

  Signer { names }
}

// The signature begins at the first sign-off.
pub fn Signer.find_sign_off(self, texts: [Text], menu: Menu) -> Size? {
  texts.find_where(text => @is_sign_off(text, menu))
}

// Returns the standing of each of these lines, which have a sign-off at this position, if any.
pub fn Signer.standings(
  self,
  lines: [OrderLine],
  sign_off_at: Size?,
  menu: Menu,
) -> List<Standing> {
  claim result.size == lines.size

  var standings = List<Standing>()
  for at, line in lines {
    is_in_signature = sign_off_at is some(start) and at >= start
    standings.push(@standing_of(line, is_in_signature, menu))
  }

  standings
}

fn Signer.standing_of(self, line: OrderLine, is_in_signature: Bool, menu: Menu) -> Standing {
  if @is_only_name(line, menu) { return :only_name }
  if not is_in_signature { return :ordinary }
  if not line.names_dish() { return :footer }

  // "Fish and Wildlife Division" and "Thanks, Tim Curry" order nothing.
  if line.may_be_chance or @is_sign_off(line.text, menu) { :namesake } else { :ordinary }
}

// Whether a subject only signs its message, as "Thanks, Ann" and "Thanks, Tim Curry" do.
pub fn Signer.is_all_of(self, subject: OrderLine, menu: Menu) -> Bool {
  @is_only_name(subject, menu) or (subject.names_dish() and @is_sign_off(subject.text, menu))
}

// A name that's also a dish's doesn't qualify, since the cook has to see that line.
fn Signer.is_only_name(self, line: OrderLine, menu: Menu) -> Bool {
  not line.is_decision and @before_name(line.text) is some(opening) and is_courtesy(opening, menu)
}

// "Ann" and "Thanks, Ann" are sign-offs. "Lunch for Ann" isn't, since her order follows it.
fn Signer.is_sign_off(self, text: Str, menu: Menu) -> Bool {
  opening = @before_name(text) else return false
  sentence = words.split(opening)
  (sentence.is_empty() or vocabulary.has_role(sentence, :greeting)) and is_courtesy(opening, menu)
}

fn is_courtesy(text: Str, menu: Menu) -> Bool { order_line.read(text, menu).is_courtesy() }

// Returns what comes before one of the sender's names, if the line ends with it.
fn Signer.before_name(self, line: Str) -> Str? {
  // The full stop in "Thanks, Ann." isn't part of the name, while the one in "Ann Lee Jr." is.
  for text in [line, line.trim_end_chars(full_stops)] {
    for name in @names {
      if text.strip_suffix(name) is some(rest) { return rest }
    }
  }

  none
}

const full_stops = ascii_set(".!")
