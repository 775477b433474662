// What a post says: its words as they were typed, with quotations in place of their links.
import locale
import ../../src/quotations { Quotation }

type Part = words(Text) | quotation(Quotation)

pub view PostBody(text: Str, quotations: List<Quotation>) {
  for i, part in parts_of(text, quotations) key i {
    match part {
      :words(words) => <p class="words">{words}</p>
      :quotation(quotation) => <QuotationView quotation={quotation}/>
    }
  }
}

// Leaves out a gap that has only blank lines.
fn parts_of(text: Str, quotations: [Quotation]) -> List<Part> {
  if quotations.is_empty() { return [:words(text)] }

  lines = text.split('\n').list()
  var parts = List<Part>(), next_line = 0
  for quotation in quotations {
    parts += [:words(lines[next_line..quotation.line].join("\n")), :quotation(quotation)]
    next_line = quotation.line + 1
  }

  parts.push(:words(lines[next_line..].join("\n")))
  parts.filter(part => not (part is :words(words) and words.is_blank()))
}

view QuotationView(quotation: Quotation) {
  <a class="quotation" href={quotation.link.href()}>
    <p class="source">
      <strong>{quotation.author}</strong>
      " · {quotation.shop} · {locale.moment_date(quotation.at)}"
      if quotation.is_edited { " · edited" }
    </p>
    <blockquote>
      {quotation.words} if quotation.has_more { "…" }
    </blockquote>
    if quotation.title is some(title) {
      <p class="origin">
        "From " <cite>{title}</cite> ". Only that thread's stores see this quotation."
      </p>
    }
  </a>
}
