// The English words that may surround a dish's name in an order. Any other word gets its line
// listed for the cook, so nothing here may be something to eat.

pub type Role =
  | filler    // means nothing to the kitchen
  | greeting  // is filler, but may come before the name in a sign-off
  | yes       // is filler, but shows that something is wanted
  | tick      // is a form's way of saying yes
  | label     // names a form's field, and is filler only before a colon
  | quantity  // is a label whose field needn't name a dish
  | joiner    // separates two dishes
  | colon
  | extra       // asks for more than one order can give
  | instead     // is filler, but shows that the sender has changed their mind
  | no          // declines what it's attached to
  | unticked    // is a form's way of declining
  | limit       // begins a condition or an exception, whose dishes aren't wanted
  | withdrawal  // takes something back, and only a person can tell what

// Entries are as `words.split` returns them, and + joins the words of a phrase.
table entries(role: Role) -> Str {
  :filler     => """
    there kitchen team all everyone you many much kind sorry oops
    i id ill im we would will can could may what just
    a an the some my me for to it that make today todays lunch order form ps
    needed wanted required order+is
    great perfect so+much very+much a+lot in+advance yours 🙂 😊 😀 ☺ 🙏 🏻 🏼 🏽 🏾 🏿
    """
  :greeting   => """
    hi hello hey dear good morning afternoon regards warm+regards best wishes love sincerely
    thanks thank thanks+again thank+you+again thx cheers appreciated nice+day good+day great+day
    """
  :yes        => "yes true ok okay please pls like want have take get go+with one 1 👍"
  :tick       => "x × ☑ ☒ ✓ ✔ ✅"
  :label      => "dish dishes main course side starter dessert drink meal item choice"
  :quantity   => "quantity qty"
  :joiner     => "and , ; . ! ? |"
  :colon      => ":"
  :extra      => "two three four five six seven eight nine ten also too another add as+well"
  :instead    => "instead actually correction make+that make+it change+to change+my+order"
  :no         => "no not none false n+/+a"
  :unticked   => "☐ 0 zero 0+x 0+×"
  :limit      => "with without or if unless but except dont wont cant never instead+of rather+than"
  :withdrawal => "cancel canceled cancelled remove change swap replace scratch skip forget ~"
}

const longest_phrase = 3
const roles: Map<Text, Role> = index_roles()

fn index_roles() -> Map<Text, Role> {
  var index = Map<Text, Role>()
  for role in Role.all {
    for entry in entries(role).words() { index[entry] = role }
  }

  index["+"] = :joiner
  index
}

pub fn has_role(sentence: [Text], role: Role) -> Bool {
  for at in 0..sentence.size {
    if phrase_at_start(sentence[at..])?.role == role { return true }
  }

  false
}

pub type Answer = yes | no

// Returns none if these words say any more than "Yes please", "2" or "No thanks" does.
pub fn answer_in(sentence: [Text]) -> Answer? {
  if sentence is ["y"] { return :yes }
  if sentence is ["n"] { return :no }
  var answer: Answer? = none, at = 0
  while at < sentence.size {
    phrase = try phrase_at_start(sentence[at..])
    match phrase.role {
      :no | :unticked => answer = :no
      :yes | :tick | :extra => if answer is none { answer = :yes }
      :filler | :greeting | :joiner => {}
      else => return none
    }

    at += phrase.length
  }

  answer
}

pub fn is_tick(word: Str) -> Bool { roles.get(word) == :tick }

pub data Phrase { role: Role, length: Size } where length > 0

// Finds the longest known phrase that these words begin with.
pub fn phrase_at_start(sentence: [Text]) -> Phrase? {
  for length in reverse 1..min(longest_phrase, sentence.size) + 1 {
    if roles.get(sentence[..length].join("+")) is some(role) { return Phrase { role, length } }
  }

  first = try sentence.first()
  if first.bytes.all(byte => byte.is_digit()) { Phrase { role: :extra, length: 1 } } else { none }
}
