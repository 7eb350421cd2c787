// Writes a reading out.
import ./reading { Reading }

// Each paragraph is one line, with a blank line before the next.
pub fn text(reading: Reading) -> Text {
  reading.prose
    .map(paragraph => paragraph.lines.map(line => line.text()).join(" ") + "\n")
    .join("\n")
}
