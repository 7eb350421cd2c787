// Draws and lists the numbered blocks of each page.
import unicode
import ./block { Label, Labeled }
import ./reading { Reading }

const max_sketch_width = 60

pub fn text(reading: Reading) -> Text {
  var continued = Map<Label, Label>()
  for passage in reading.passages {
    for at in 1..passage.labels.size { continued[passage.labels[at]] = passage.labels[at - 1] }
  }

  var pages = List.filled_by(reading.page_count, index => "Page {index + 1} is blank\n")
  for blocks in reading.blocks.chunks_by(each_block => each_block.label.page) {
    number = blocks[0].label.page
    pages[number - 1] = "Page {number}\n{sketch(blocks)}\n{listing(blocks, continued)}"
  }

  pages.join("\n")
}

fn listing(blocks: [Labeled], continued: Map<Label, Label>) -> Text {
  rows = blocks.map(entry => {
    rect = entry.block.rect()
    row: List<Text> = [
      "  {entry.label.text()}",
      "{entry.block.role.name}",
      "lines {rect.top + 1}-{rect.bottom + 1}",
      "columns {rect.span.left + 1}-{rect.span.right}",
      continued.get(entry.label).map(before => "continues {before.text()}") else "",
    ]

    row
  })

  unicode.format_table(rows, []).lines().map(line => "{line.trim_end()}\n").join("")
}

// The page in small, with a row for each line on which a block begins.
fn sketch(blocks: [Labeled]) -> Text {
  rects = blocks.map(entry => entry.block.rect())
  var tops = rects.map(rect => rect.top).sorted(), page_width = 0
  tops.dedup()
  for rect in rects { page_width = max(page_width, rect.span.right) }
  scale = max(page_width.ceil_div(max_sketch_width), 2)

  // Later blocks are drawn over earlier ones, and the numbers over everything.
  var rows = List.filled(tops.size, List<u8>())
  for rect in rects {
    shape = "[{".".repeat(max(rect.span.width() / scale - 2, 0))}]"
    for row in rows_above(tops, rect.top)..rows_above(tops, rect.bottom + 1) {
      stamp(edit rows[row], rect.span.left / scale, shape)
    }
  }

  // Where blocks are too close for their numbers to fit, the later ones move along.
  var taken = List.filled(tops.size, 0)
  for index in List.filled_by(rects.size, at => at).sorted_by(at => rects[at].span.left) {
    rect = rects[index]
    number = blocks[index].label.number
    mark = if rect.span.width() / scale < "[{number}]".size { "[{number}]" } else { "[{number}" }
    row = rows_above(tops, rect.top)
    at = max(rect.span.left / scale, taken[row])
    stamp(edit rows[row], at, mark)
    taken[row] = at + mark.size
  }

  rows.map(row => "  {row.utf8_lossy()}\n").join("")
}

fn rows_above(tops: [Int], line: Int) -> Int { tops.partition_point(top => top < line) }

fn stamp(edit row: List<u8>, at: Int, shape: Str) {
  row.grow_to(at + shape.size, ' ')
  row[at..at + shape.size].copy_from(shape.bytes)
}
