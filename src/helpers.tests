import ./reading
import ./report
import ./source

// The paragraphs of the text that's printed for a document.
pub fn paragraphs_of(document: Str, word_list: Str = "") -> List<Text> {
  printed = report.text(reading.restore(source.read_pages(document), word_list))
  printed.lines().filter(line => not line.is_empty()).map(line => "{line}")
}
