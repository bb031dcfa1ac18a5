// What mail programs write in a subject, and above a message that they include, in each language
// that's known. Entries are as `words.split` returns them, with spaces between the words.

// How a message relates to the one that it includes.
pub type Relation = reply | forward | unrelated

pub table relation_by(prefix: Str) -> Relation {
  "re" or "aw" or "sv" or "antw" or "r" or "res" or "odp" or "回复" or "答复" => :reply
  "fw" or "fwd" or "wg" or "tr" or "rv" or "doorst" or "i" or "enc" or "pd" or "转发" => :forward
  else => :unrelated
}

// Chinese programs end a prefix or a field's name with a full-width colon.
pub fn with_plain_colons(text: Str) -> Text { text.replace("：", ":") }

pub type HeaderField = sender | date | to | cc | reply_to | subject

pub fn header_field(name: Str) -> HeaderField? { english_field(name) else translated_field(name) }

pub table english_field(name: Str) -> HeaderField? {
  "from"           => :sender
  "sent" or "date" => :date
  "to"             => :to
  "cc"             => :cc
  "reply to"       => :reply_to
  "subject"        => :subject
  else             => none
}

table translated_field(name: Str) -> HeaderField? {
  "von" or "de" or "fran" or "fra" or "van" or "da" or "od" or "发件人" => :sender
  "gesendet" or "envoye" or "skickat" or "sendt" or "verzonden" or "inviato" => :date
  "enviado" or "enviado el" or "enviado em" or "enviada em" or "wysłano" or "wysłane" => :date
  "datum" or "dato" or "fecha" or "data" or "发送时间" or "日期" => :date
  "an" or "a" or "till" or "til" or "para" or "aan" or "do" or "收件人" => :to
  "dw" or "抄送"                              => :cc
  "betreff" or "objet" or "amne" or "emne" or "asunto" or "onderwerp" => :subject
  "oggetto" or "assunto" or "temat" or "主题" => :subject
  else                                        => none
}

pub table says_original_message(line: Str) -> Bool {
  "original message" or "ursprungliche nachricht" or "message dorigine" => true
  "mensaje original" or "oorspronkelijk bericht" or "messaggio originale" => true
  "mensagem original" or "oryginalna wiadomosc" or "原始邮件" => true
  else => false
}
