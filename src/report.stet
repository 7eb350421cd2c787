// Writes a reading out.
import ./block { Role }
import ./map
import ./paragraphs { Paragraph }
import ./reading { Reading }

pub type Part = text | map

pub fn whole(reading: Reading) -> Text {
  sections([text(reading), titled("Map", map.text(reading))])
}

pub fn part(reading: Reading, wanted: Part) -> Text {
  match wanted {
    :text => text(reading)
    :map => map.text(reading)
  }
}

// Each paragraph is one line, with a blank line before the next.
pub fn text(reading: Reading) -> Text {
  sections(
    reading.passages.flat_map(
      passage => passage.paragraphs.map(paragraph => prefix(passage.role) + line_of(paragraph))
    )
  )
}

table prefix(role: Role) -> Str {
  :headline   => "# "
  :subheading => "## "
  :body       => ""
}

fn line_of(paragraph: Paragraph) -> Text {
  paragraph.lines.map(line => line.text()).join(" ") + "\n"
}

fn sections(texts: [Text]) -> Text { texts.filter(section => not section.is_empty()).join("\n") }

fn titled(title: Str, body: Str) -> Text {
  if body.is_empty() { "" } else { "==== {title} ====\n\n{body}" }
}
