// Replies and forwards from mail programs that aren't in English.
import ../inbox { Typed, bodies, form, from_ann, salad, soup }
import ../mail { Mail }

// What mail programs write in each language. A header has its sender, date, recipient and subject.
table Locale | reply: Str | forward: Str | divider: Str              | header: Str {
  english    | "RE:"      | "FW:"        | "Original Message"        | "From: Bob\nSent: today\nTo: Ann\nSubject: "
  full_width | "Re："     | "Fwd："      | "Original Message"        | "From：Bob\nDate：today\nTo：Ann\nSubject："
  german     | "AW:"      | "WG:"        | "Ursprüngliche Nachricht" | "Von: Bob\nDatum: heute\nAn: Ann\nBetreff: "
  french     | "RE :"     | "TR :"       | "Message d'origine"       | "De : Bob\nEnvoyé : hier\nÀ : Ann\nObjet : "
  spanish    | "RE:"      | "RV:"        | "Mensaje original"        | "De: Bob\nEnviado el: hoy\nPara: Ann\nAsunto: "
  mexican    | "Re:"      | "Rv:"        | "Mensaje original"        | "De: Bob\nFecha: hoy\nPara: Ann\nAsunto: "
  dutch      | "Antw:"    | "Doorst:"    | "Oorspronkelijk bericht"  | "Van: Bob\nVerzonden: nu\nAan: Ann\nOnderwerp: "
  italian    | "R:"       | "I:"         | "Messaggio originale"     | "Da: Bob\nInviato: oggi\nA: Ann\nOggetto: "
  portuguese | "RES:"     | "ENC:"       | "Mensagem original"       | "De: Bob\nEnviada em: hoje\nPara: Ann\nAssunto: "
  polish     | "Odp:"     | "PD:"        | "Oryginalna wiadomość"    | "Od: Bob\nWysłano: dziś\nDo: Ann\nTemat: "
  chinese    | "回复:"    | "转发："     | "原始邮件"                | "发件人: Bob\n发送时间: 今天\n收件人: Ann\n主题: "
}

const groupwise_header = ">>> Bob Roy <bob@example.com> 1/6/2027 9:00 AM >>>"

// Each way for a mail program to begin the message that it includes, which has this subject.
fn Locale.headers(self, subject: Str) -> List<Text> {
  whole = "{@header}{subject}"
  [sender, date, to, title] = whole.lines() else panic("a header has four fields")
  [
    "________________\n{whole}",
    "-----{@divider}-----\n{whole}",
    [sender, to, title, date].join("\n"),
    [title, date, sender, to].join("\n"),
  ]
}

type FewTyped = List<Typed> where it.size <= 8

test "in any language, a reply orders what it would under \"Re:\" with no quote" (typed: FewTyped) {
  locale = each(Locale.all)
  subject = each("Lunch", "Tomato soup", "FW: Form", "{locale.forward} Form")
  fields = "Subject: {locale.reply} {subject}\n{each("", "In-Reply-To: <menu@x>\n")}"
  own = typed.map(line => line.text)
  alone = from_ann("Subject: Re: Lunch\n\n{own.join("\n")}")
  quotes = (locale.headers("Menu") + [groupwise_header]).map(header => "{header}\nTomato soup")
  for quote in quotes + ["> Tomato soup"] {
    for text in bodies(own + quote.lines()) {
      mail = from_ann(fields + text)
      expect mail == Mail { ..alone, asides: mail.asides }
      expect mail.asides.any(line => line.ends_with("Tomato soup"))
    }
  }
}

test "in any language, a forwarded form is the order, and a forwarded reply's quote isn't" {
  locale = each(Locale.all)
  fields = "Subject: {locale.forward} Form\n{each("", "In-Reply-To: <form@x>\n")}"
  for header in locale.headers("Form") + [groupwise_header] {
    expect from_ann("{fields}\nHi\n{header}\n{form}").dishes == [soup]
  }

  reply = "{locale.header}{locale.reply} Menu\nThanks\n{locale.header}Menu\nTomato soup"
  expect from_ann("{fields}\n{reply}").dishes.is_empty()
}

test "a line that only looks like part of a header begins no quote" {
  text = each(
    ">>> Tomato soup >>>\nSalad",
    "> {groupwise_header}\n> Tomato soup\nSalad",
    "Van: Bob\nPara: Ann\nSalad",
  )

  expect from_ann("Subject: Re: Menu\n\n{text}").dishes == [salad]
  expect from_ann("Subject: Re: Menu\n\nA: Salad\nFrom: Bob\nSent: today").dishes == [salad]
}
