// Writes a reading out.
import ./block { Role, Section }
import ./hyphens
import ./map
import ./reading { Passage, Reading }
import ./vocabulary { Vocabulary }

pub type Part = text | removed | map

pub fn whole(reading: Reading) -> Text {
  spaced([
    part(reading, :text),
    titled("Removed headers and footers", part(reading, :removed)),
    titled("Map", part(reading, :map)),
  ])
}

pub fn part(reading: Reading, wanted: Part) -> Text {
  match wanted {
    :text => spaced([
      spaced(passages_in(reading, :prose)),
      titled("Sidebars", spaced(passages_in(reading, :sidebars))),
      titled("Footnotes", spaced(passages_in(reading, :footnotes))),
    ])
    :removed => passages_in(reading, :removed).join("")
    :map => map.text(reading)
  }
}

fn passages_in(reading: Reading, section: Section) -> List<Text> {
  reading.passages.filter_map(passage => {
    if passage.role.section == section { passage_text(passage, reading.vocabulary) } else { none }
  })
}

// Each paragraph is one line, with a blank line before the next.
fn passage_text(passage: Passage, known: Vocabulary) -> Text {
  lines = passage.paragraphs.map(paragraph => hyphens.paragraph_text(paragraph, known) + "\n")

  prefix(passage) + spaced(lines)
}

// What's been taken out of the prose has its number on the map.
fn prefix(passage: Passage) -> Text {
  match passage.role {
    :headline => "# "
    :subheading => "## "
    :body => ""
    :sidebar | :footnote | :jump | :header | :footer => "[{passage.labels[0].text()}] "
  }
}

fn spaced(texts: [Text]) -> Text { texts.filter(text => not text.is_empty()).join("\n") }

fn titled(title: Str, body: Str) -> Text {
  if body.is_empty() { "" } else { "==== {title} ====\n\n{body}" }
}
