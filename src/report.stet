// Writes a reading out.
import ./block { Role }
import ./hyphens
import ./map
import ./reading { Passage, Reading }
import ./vocabulary { Vocabulary }

pub type Part = text | map

pub fn whole(reading: Reading) -> Text {
  sections([text(reading), titled("Map", map.text(reading))])
}

pub fn part(reading: Reading, wanted: Part) -> Text {
  match wanted {
    :text => text(reading)
    :map => map.text(reading)
  }
}

// Each paragraph is one line, with a blank line before the next.
pub fn text(reading: Reading) -> Text {
  sections(reading.passages.map(passage => passage_text(passage, reading.vocabulary)))
}

fn passage_text(passage: Passage, known: Vocabulary) -> Text {
  sections(passage.paragraphs.map(paragraph => {
    words = hyphens.spellings(paragraph).map(word => word.text(known))
    "{prefix(passage.role)}{words.join(" ")}\n"
  }))
}

table prefix(role: Role) -> Str {
  :headline   => "# "
  :subheading => "## "
  :body       => ""
}

fn sections(texts: [Text]) -> Text { texts.filter(section => not section.is_empty()).join("\n") }

fn titled(title: Str, body: Str) -> Text {
  if body.is_empty() { "" } else { "==== {title} ====\n\n{body}" }
}
