import ./annotator
import ./numbering
import ./proofreader { Printout }
import ./reading { Reading }
import ./report
import ./source

// The reading of a document that has form feeds between its pages.
pub fn reading_of(document: Str, word_list: Str = "", fixes: Str = "") -> Reading {
  from document

  reading.restore(source.read_pages(document), word_list, fixes)
}

pub fn map_of(document: Str) -> Text { report.part(reading_of(document), :map) }

// The paragraphs of the text that's printed for a document.
pub fn paragraphs_of(document: Str, word_list: Str = "") -> List<Text> {
  printed_lines(document, word_list, :text)
}

pub fn removed_from(document: Str) -> List<Text> { printed_lines(document, "", :removed) }

fn printed_lines(document: Str, word_list: Str, part: report.Part) -> List<Text> {
  printed = report.part(reading_of(document, word_list), part)
  printed.lines().filter(line => not line.is_empty()).map(line => "{line}")
}

// What a proofreader finds wrong with the report on a document, or else with its numbers, or none.
pub fn fault_in(document: Str, word_list: Str = "", fixes: Str = "") -> Text? {
  restored = reading_of(document, word_list, fixes)
  printout = Printout {
    text: report.part(restored, :text),
    removed: report.part(restored, :removed),
    map: report.part(restored, :map),
  }

  proofreader.fault(document, printout, is_corrected: not fixes.is_empty())
    else misnumbering(restored)
}

fn misnumbering(restored: Reading) -> Text? {
  printed = report.whole(restored, numbering.missing_numbers(restored))
  expected = annotator.numbered(report.whole(restored), restored)
  if printed == expected { none } else { "--numbers prints\n{printed}\nand not\n{expected}" }
}

// Expects each part as a paragraph of the text, in this order, and no fault in the report.
pub fn expect_reading(document: Str, parts: [Text]) {
  expect paragraphs_of(document) == parts.map(run_together)
  expect fault_in(document) == none
}

// A page with two columns, the second of which starts `pitch` places in.
pub fn side_by_side(left: Str, right: Str, pitch: Int) -> Text {
  (lefts, rights) = (left.lines(), right.lines())
  List
    .filled_by(max(lefts.size, rights.size), row => {
      (lefts.get(row) else "").pad_end(pitch) + (rights.get(row) else "")
    })
    .join("\n")
}

// The words of some lines, with one blank between them.
pub fn run_together(lines: Str) -> Text { lines.words().list().join(" ") }

// Each way in which `right` can go on from `left`: in the next column, or overleaf.
pub fn each_turn(left: Str, right: Str) -> Text {
  each(
    side_by_side(left, right, 36),
    "{left}\n\u{c}{right}",
    "{left}\n\n- 1 -\u{c}The Gazette    Page 2\n\n{right}",
    "{left}\n\nContinued on page 2\u{c}Continued from page 1\n\n{right}",
  )
}

// Deals some lines out to `count` columns, each of which starts `pitch` places after the last.
pub fn set_in_columns(galley: Str, count: Int, pitch: Int = 34) -> Text {
  lines = galley.lines()
  var page = ""
  for index, column in lines.chunks(lines.size.ceil_div(count)) {
    page = side_by_side(page, column.join("\n"), index * pitch)
  }

  page
}
