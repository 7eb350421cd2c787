// Writes a reading out.
import ./block { Role, Section }
import ./hyphens
import ./legible
import ./map
import ./numbering { Numbers }
import ./reading { Passage, Reading }
import ./vocabulary { Vocabulary }

pub type Part = text | removed | map

// Any `numbers` are printed where their blocks begin.
pub fn whole(reading: Reading, numbers: Numbers? = none) -> Text {
  // Every passage is printed once, in one of the sections, and then comes the map.
  claim legible.of_text(result)
    == legible.of_text_part(reading.passages, reading.vocabulary, numbers)
      + legible.of_titled(
        "Removed headers and footers".bytes,
        reading.passages,
        :removed,
        reading.vocabulary,
        numbers,
      )
      + legible.of_text("==== Map ====\n\n".bytes)
      + legible.of_text(map.text(reading))

  spaced([
    part(reading, :text, numbers),
    titled_section("Removed headers and footers", reading, :removed, numbers),
    titled("Map", map.text(reading)),
  ])
}

pub fn part(reading: Reading, wanted: Part, numbers: Numbers? = none) -> Text {
  claim if wanted is :text {
    legible.of_text(result) == legible.of_text_part(reading.passages, reading.vocabulary, numbers)
  }

  claim if wanted is :removed {
    legible.of_text(result)
      == legible.of_section(reading.passages, :removed, reading.vocabulary, numbers)
  }

  match wanted {
    :text => spaced([
      section_text(reading, :prose, numbers),
      titled_section("Sidebars", reading, :sidebars, numbers),
      titled_section("Footnotes", reading, :footnotes, numbers),
    ])
    :removed => section_text(reading, :removed, numbers)
    :map => map.text(reading)
  }
}

fn titled_section(title: Str, reading: Reading, section: Section, numbers: Numbers?) -> Text {
  claim legible.of_text(result)
    == legible.of_titled(title, reading.passages, section, reading.vocabulary, numbers)

  if not reading.passages.any(passage => passage.role.section == section) { return "" }
  titled(title, section_text(reading, section, numbers))
}

fn section_text(reading: Reading, section: Section, numbers: Numbers?) -> Text {
  claim legible.of_text(result)
    == legible.of_section(reading.passages, section, reading.vocabulary, numbers)

  var texts = List<Text>()
  for at, passage in reading.passages {
    invariant texts.flat_map(text => legible.of_text(text))
      == legible.of_section(reading.passages[..at], section, reading.vocabulary, numbers)

    if passage.role.section == section {
      texts.push(passage_text(passage, reading.vocabulary, numbers))
    }
  }

  proof legible.of_joined(texts, "")
  if section is :removed { texts.join("") } else { spaced(texts) }
}

// Each paragraph is one line, with a blank line before the next.
fn passage_text(passage: Passage, known: Vocabulary, numbers: Numbers?) -> Text {
  claim legible.of_text(result) == legible.of_passage(passage, known, numbers)

  var lines = List<Text>()
  proof legible.of_blanks()
  for at, paragraph in passage.paragraphs {
    invariant lines.flat_map(line => legible.of_text(line))
      == legible.of_paragraphs(passage.paragraphs[..at], known, numbers)

    text = if numbers is some(added) {
      numbering.paragraph_text(paragraph, known, added)
    } else {
      hyphens.paragraph_text(paragraph, known)
    }

    proof legible.of_two(text, "\n")
    lines.push(text + "\n")
  }

  lead = prefix(passage)
  body = spaced(lines)
  lead + body
}

// What's been taken out of the prose has its number on the map.
fn prefix(passage: Passage) -> Text {
  claim result == legible.lead(passage)

  match passage.role {
    :headline => "# "
    :subheading => "## "
    :body => ""
    :sidebar | :footnote | :jump | :header | :footer => "[{passage.labels[0].text()}] "
  }
}

fn spaced(texts: [Text]) -> Text {
  claim legible.of_text(result) == texts.flat_map(text => legible.of_text(text))

  filled = texts.filter(text => not text.is_empty())
  proof legible.of_joined(filled, "\n")
  proof filter_flat_map(texts, text => not text.is_empty(), text => legible.of_text(text))
  filled.join("\n")
}

fn titled(title: Str, body: Str) -> Text {
  claim legible.of_text(result)
    == legible.of_text("==== ".bytes + title.bytes + " ====\n\n".bytes) + legible.of_text(body)

  heading = "==== {title} ====\n\n"
  heading + body
}
