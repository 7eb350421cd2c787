// Sets made-up stories in columns, as a newsletter would. It shares no code with the program.
import random { Rng }

const word_pool = """
  the the the a a of of and to to in in is was for on with that will have from our new all
  hall roof green fair school garden church library evening morning tickets children volunteers
  committee village neighbours repairs meeting opened planted painted welcome together afterwards
  """

const headlines: List<Text> = [
  "SUMMER FAIR RETURNS",
  "Letters",
  "A Good Year for Roses",
  "Library opens late on winter evenings again",
]

const names: List<Text> = ["Ashby", "Friday", "June", "I", "Margaret"]

const superscripts: List<Text> = ["¹", "²", "³", "⁴", "⁵", "⁶", "⁷", "⁸", "⁹"]

// The rest is what a reader should get back, with "# " before each headline.
pub data Issue {
  text: Text,
  word_list: Text,
  paragraphs: List<Text>,
  sidebars: List<Text>,
  footnotes: List<Text>,
}

// What an issue may have, besides stories in straight columns.
pub data Extras {
  wander: Int = 0,  // 1 if lines stray by a place from their column's edge, and 2 if to either side
  has_sidebars: Bool = false,
  has_footnotes: Bool = false,
  has_jumps: Bool = false,
  has_names: Bool = false,  // whether a word in the middle of a sentence may have a capital
  leading: Leading = :single,
}

// With `alternate`, every other column is a row lower, so that the lines interleave.
pub type Leading = single | double | alternate

data Style {
  width: Int,
  height: Int,
  gutter: Int,
  is_justified: Bool,
  indent: Int,
  leading: Leading,
}

// Rows that stay together in one column, and the notes that go at its foot.
data Slug { rows: List<Text>, notes: List<Text> = [] }

// The rest of a story, which waits until after the others. `row` is to send its reader there.
data Overmatter { galley: List<Slug>, count: Int, measure: Int, page: Int, row: Int }

// Makes up the extras, with its own numbers so that the stories don't depend on them.
data Editor {
  rng: Rng,
  extras: Extras,
  stray_share: F64,
  sidebars: List<Text> = [],
  footnotes: List<Text> = [],
}

pub fn issue(seed: Int, extras: Extras = Extras {}) -> Issue {
  var rng = random.new(seed), extra_rng = random.new(seed + 1_000_000)
  stray_share = 0.1 + 0.8 * extra_rng.float()
  var editor = Editor { rng: extra_rng, extras, stray_share }
  style = Style {
    width: rng.between(72, 120),
    height: rng.between(24, 50),
    gutter: rng.between(3, 6) + extras.wander / 2,
    is_justified: rng.chance(0.5),
    indent: 2 * rng.below(2),
    leading: extras.leading,
  }

  var pages: List<List<Text>> = [[]], paragraphs = List<Text>(), held = List<Overmatter>()
  for headline in rng.sample(headlines, rng.between(1, 4)) {
    count = rng.between(1, 3)
    measure = (style.width - style.gutter * (count - 1)) / count
    paragraphs.push("# {headline}")
    var galley = List<Slug>()
    for _ in 0..rng.between(5, 12) {
      var words = made_up_paragraph(edit rng)
      editor.add_names(edit words)
      mark = editor.cite(edit words)
      paragraphs.push(words.join(" "))
      if style.indent == 0 and galley.size > 0 { galley.push(Slug { rows: [""] }) }
      galley.append(editor.slugs(set_paragraph(words, measure, style), mark, measure, style))
    }

    if pages[pages.size - 1].size > style.height - 12 { pages.push([]) }
    margin = if rng.chance(0.5) { (style.width - headline.size) / 2 } else { 0 }
    pages[pages.size - 1].append(["", " ".repeat(margin) + headline, ""])
    jumps = extras.has_jumps and editor.rng.chance(0.7)
    rest = pour(edit pages, galley, count, measure, style, stops_at_foot: jumps)
    if rest.size > 0 {
      page = pages.size - 1
      held.push(Overmatter { galley: rest, count, measure, page, row: pages[page].size })
      pages[page].push(" ".repeat((count - 1) * (measure + style.gutter)))
      pages.push([])
    }
  }

  for story in held {
    if pages[pages.size - 1].size > style.height - 12 { pages.push([]) }
    pages[story.page][story.row] += "Continued on page {pages.size}"
    pages[pages.size - 1].append(["", "Continued from page {story.page + 1}", ""])
    _ = pour(edit pages, story.galley, story.count, story.measure, style, stops_at_foot: false)
  }

  sheets = List.filled_by(pages.size, index => {
    "The Gazette        Page {index + 1}\n\n{pages[index].join("\n")}\n\n    - {index + 1} -\n"
  })

  Issue {
    text: sheets.join("\u{c}"),
    word_list: word_pool,
    paragraphs,
    sidebars: editor.sidebars,
    footnotes: editor.footnotes,
  }
}

fn Editor.add_names(edit self, edit words: List<Text>) {
  if not @extras.has_names { return }
  for at in 2..words.size by 5 {
    if not words[at].ends_with(".") { words[at] = names[@rng.below(names.size)] }
  }
}

// May put a footnote's mark on a word, and returns the mark.
fn Editor.cite(edit self, edit words: List<Text>) -> Text? {
  if not (@extras.has_footnotes and @footnotes.size < 9 and @rng.chance(0.2)) { return none }
  mark = if @rng.chance(0.5) { superscripts[@footnotes.size] } else { "[{@footnotes.size + 1}]" }
  at = @rng.below(words.size)
  words[at] += mark
  mark
}

// A paragraph's lines, with its footnote and perhaps a sidebar in the middle of it.
fn Editor.slugs(edit self, lines: [Text], mark: Text?, measure: Int, style: Style) -> List<Slug> {
  var slugs = List<Slug>()
  for line in lines {
    var slug = Slug { rows: [@strayed(line)] }
    if mark is some(name) and line.contains(name) {
      words = [name] + made_up_sentence(edit @rng)
      @footnotes.push(words.join(" "))
      slug.notes = set_paragraph(words, measure, Style { ..style, indent: 0 })
    }

    slugs.push(slug)
  }

  if @extras.has_sidebars and slugs.size > 1 and @rng.chance(0.15) {
    words = made_up_sentence(edit @rng)
    @sidebars.push(words.join(" "))
    inside = set_paragraph(words, measure - 4, Style { ..style, indent: 0, is_justified: false })
    edge = "+{"-".repeat(measure - 2)}+"
    rows = [edge] + inside.map(line => "| {line.pad_end(measure - 4)} |") + [edge]
    slugs.insert(@rng.between(1, slugs.size - 1), Slug { rows })
  }

  slugs
}

fn Editor.strayed(edit self, line: Str) -> Text {
  strays = @rng.chance(@stray_share)
  " ".repeat(if strays { @rng.below(2) * @extras.wander } else { min(@extras.wander, 1) }) + line
}

fn made_up_paragraph(edit rng: Rng) -> List<Text> {
  var words = List<Text>()
  for _ in 0..rng.between(2, 4) { words.append(made_up_sentence(edit rng)) }
  words
}

fn made_up_sentence(edit rng: Rng) -> List<Text> {
  pool = word_pool.words().list()
  var words: List<Text> = ["We"]
  for _ in 0..rng.between(6, 14) { words.push(pool[rng.below(pool.size)]) }
  words[words.size - 1] += "."
  words
}

fn set_paragraph(words: [Text], measure: Int, style: Style) -> List<Text> {
  var lines = List<Text>(), line = List<Text>(), indent = style.indent
  for word in words {
    room = measure - indent - line.sum(placed => placed.char_count() + 1)
    var rest = word[..]
    if word.char_count() > room {
      if room >= 4 and word.cut('[').0.char_count() - room >= 3 {
        line.push("{word[..room - 1]}-")
        rest = word[room - 1..]
      }

      set = if style.is_justified {
        justified(line, measure - indent, lines.size)
      } else {
        line.join(" ")
      }

      lines.push(" ".repeat(indent) + set)
      line.clear()
      indent = 0
    }

    line.push(rest)
  }

  lines + [" ".repeat(indent) + line.join(" ")]
}

// The wider gaps go to the left and to the right by turns, as in nroff.
fn justified(words: [Text], measure: Int, turn: Int) -> Text {
  gaps = words.size - 1
  blanks = measure - words.sum(word => word.char_count())
  var line = copy words[0]
  for at in 0..gaps {
    is_wider = (if turn % 2 == 0 { at } else { gaps - 1 - at }) < blanks % gaps
    line += " ".repeat(blanks / gaps + if is_wider { 1 } else { 0 }) + words[at + 1]
  }

  line
}

// Fills columns with a story's lines, page after page, and balances the last ones. Returns what's
// left, if it `stops_at_foot` of the first page.
fn pour(
  edit pages: List<List<Text>>,
  galley: [Slug],
  count: Int,
  measure: Int,
  style: Style,
  stops_at_foot: Bool,
) -> List<Slug> {
  var rest = galley
  loop {
    room = style.height - pages[pages.size - 1].size
    var height = min(room, rest.size.ceil_div(count))
    while height < room and columns(rest, count, height).1 < rest.size { height += 1 }
    (filled, used) = columns(rest, count, height)

    pitch = if style.leading is :single { 1 } else { 2 }
    var rows: List<Text> = List.filled(pitch * height, "")
    for column, lines in filled {
      for at, line in lines {
        if line.is_empty() { continue }
        row = pitch * at + if style.leading is :alternate { column % 2 } else { 0 }
        rows[row] = rows[row].pad_end(column * (measure + style.gutter)) + line
      }
    }

    pages[pages.size - 1].append(rows)
    rest = rest[used..]
    if rest.is_empty() or stops_at_foot { return rest }
    pages.push([])
  }
}

// The rows of each column, and how many slugs they took. A rule goes over a column's footnotes.
fn columns(galley: [Slug], count: Int, height: Int) -> (List<List<Text>>, Int) {
  var filled = List<List<Text>>(), next = 0
  for _ in 0..count {
    if galley.get(next)?.rows == [""] { next += 1 }
    var rows = List<Text>(), foot = List<Text>()
    while galley.get(next) is some(slug) {
      rule: List<Text> = if foot.is_empty() and slug.notes.size > 0 { ["______"] } else { [] }
      if rows.size + slug.rows.size + foot.size + rule.size + slug.notes.size > height { break }
      rows.extend(slug.rows)
      foot.append(rule + slug.notes)
      next += 1
    }

    if foot.size > 0 { rows.grow_to(height - foot.size, "") }
    filled.push(rows + foot)
  }

  (filled, next)
}
