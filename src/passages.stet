// Separates what a sender wrote from the text around it, such as a quoted order or a signature.
import ./languages { Relation }
import ./mail_lines { Line, without_quote_marks }
import ./words

pub data Passages {
  layers: List<List<Text>> = [],  // the sender's own lines, then those of each forwarded message
  asides: List<Text> = [],
  below_dashes: List<Text> = [],  // those of the asides that are the sender's own, after `--`
  is_forward: Bool = false,       // by its subject, or by that of a message attached to it
}

// Whether a line is among the asides as it was written, or in a layer without its quote marks.
spec fn Passages.keeps(self, marked: Text) -> Bool {
  line = without_quote_marks(marked).1
  @asides.has(marked) or any layer in @layers {
    any text in layer { text == line }
  }
}

pub fn Passages.add_message(edit self, own_relation: Relation, lines: [Text]) {
  // However a line is sorted, it's kept if it has any words, and so is all that came before.
  claim every marked in lines {
    words.split(without_quote_marks(marked).1).is_empty() or @keeps(marked)
  }

  claim (old @layers).is_prefix_of(@layers) and (old @asides).is_prefix_of(@asides)

  if own_relation == :forward { @is_forward = true }
  var position = Position { relation: own_relation, is_under_forward: @is_forward }
  @layers.push([])
  var reader = mail_lines.Reader.new()
  for at, marked in lines {
    line = reader.read(lines, at)
    if position.begins_signature(line) { position.place = :signature }
    if line.kind == :no_words { continue }
    if position.begins_quote(line) {
      position.place = :quote
    } else if position.begins_forward(line) {
      position.enter_forward(line)
      @layers.push([])
    }

    position.follow_subject(line)
    position.expects_quote = position.announces_quote(line)

    is_own_signature = position.place == :signature and line.depth == 0 and @layers.size == 1
    if is_own_signature { @below_dashes.push(line.text) }
    if position.is_outside_text(line) or mail_lines.is_boilerplate(line, lines.get(at + 1)) {
      @asides.push(marked)
    } else {
      @layers[@layers.size - 1].push(line.text)
    }
  }
}

// A signature runs until a forwarded message, and an unmarked quote to the end.
type Place = text | signature | quote

// What the lines so far say about the next one.
type Position {
  relation: Relation,      // of the message that it's in, which may be a forwarded one
  is_under_forward: Bool,  // as `Passages.is_forward`
  place: Place = :text,
  depth: Size = 0,              // some programs quote all that they forward, this many times
  expects_quote: Bool = false,  // the last line of text said who "wrote:" what follows
}

fn Position.is_marked_quote(self, line: Line) -> Bool { line.depth > @depth }

fn Position.begins_signature(self, line: Line) -> Bool {
  line.text == "--" and line.depth == @depth and @place == :text
}

// A quote that has no marks comes after "wrote:", or after a header in a reply.
fn Position.begins_quote(self, line: Line) -> Bool {
  not @is_marked_quote(line)
    and (@expects_quote or (@relation == :reply and line.kind is :divider | :header))
}

// What a forward marks as quoted is its form.
fn Position.begins_forward(self, line: Line) -> Bool {
  @place != :quote
    and if @is_marked_quote(line) { @relation == :forward } else { line.kind != :text }
}

fn Position.enter_forward(edit self, line: Line) {
  @place = :text
  @depth = line.depth
  @relation = if line.kind == :forward_heading { :forward } else { :unrelated }
}

// A forwarded message may itself be a reply. A subject within a reply is that of what it quotes.
fn Position.follow_subject(edit self, line: Line) {
  if line.is_subject and line.depth == @depth and @relation != :reply {
    @relation = line.subject_relation()
  }
}

// What follows "wrote:" in a forward is the form, unless it's a reply that was forwarded.
fn Position.announces_quote(self, line: Line) -> Bool {
  line.says_who_wrote()
    and not @is_marked_quote(line)
    and (@relation == :reply or not @is_under_forward)
}

// Whether a line is in a quote or a signature.
fn Position.is_outside_text(self, line: Line) -> Bool { @place != :text or @is_marked_quote(line) }
