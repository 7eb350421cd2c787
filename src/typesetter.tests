// Sets made-up stories in columns, as a newsletter would. It shares no code with the program.
import random { Rng }

const word_pool = """
  the the the a a of of and to to in in is was for on with that will have from our new all
  hall roof green fair school garden church library evening morning tickets children volunteers
  committee village neighbours repairs meeting opened planted painted welcome together afterwards
  """

const headlines: List<Text> = [
  "SUMMER FAIR RETURNS",
  "Letters",
  "A Good Year for Roses",
  "Library opens late on winter evenings again",
]

// `paragraphs` are what a reader should get back, with "# " before each headline.
pub data Issue { text: Text, paragraphs: List<Text>, word_list: Text }

// What an issue may have, besides stories in straight columns.
pub data Extras {
  wander: Int = 0,  // 1 if lines stray by a place from their column's edge, and 2 if to either side
}

data Style { width: Int, height: Int, gutter: Int, is_justified: Bool, indent: Int }

pub fn issue(seed: Int, extras: Extras = Extras {}) -> Issue {
  var rng = random.new(seed), extra_rng = random.new(seed + 1_000_000)
  stray_share = 0.1 + 0.8 * extra_rng.float()
  style = Style {
    width: rng.between(72, 120),
    height: rng.between(24, 50),
    gutter: rng.between(3, 6) + extras.wander / 2,
    is_justified: rng.chance(0.5),
    indent: 2 * rng.below(2),
  }

  var pages: List<List<Text>> = [[]], paragraphs = List<Text>()
  for headline in rng.sample(headlines, rng.between(1, 4)) {
    count = rng.between(1, 3)
    measure = (style.width - style.gutter * (count - 1)) / count
    paragraphs.push("# {headline}")
    var galley = List<Text>()
    for _ in 0..rng.between(5, 12) {
      words = made_up_paragraph(edit rng)
      paragraphs.push(words.join(" "))
      if style.indent == 0 and galley.size > 0 { galley.push("") }
      for line in set_paragraph(words, measure, style) {
        strays = extra_rng.chance(stray_share)
        shift = if strays { extra_rng.below(2) * extras.wander } else { min(extras.wander, 1) }
        galley.push(" ".repeat(shift) + line)
      }
    }

    if pages[pages.size - 1].size > style.height - 12 { pages.push([]) }
    margin = if rng.chance(0.5) { (style.width - headline.size) / 2 } else { 0 }
    pages[pages.size - 1].append(["", " ".repeat(margin) + headline, ""])
    pour(edit pages, galley, count, measure, style)
  }

  sheets = List.filled_by(pages.size, index => {
    "The Gazette        Page {index + 1}\n\n{pages[index].join("\n")}\n\n    - {index + 1} -\n"
  })

  Issue { text: sheets.join("\u{c}"), paragraphs, word_list: word_pool }
}

fn made_up_paragraph(edit rng: Rng) -> List<Text> {
  pool = word_pool.words().list()
  var words = List<Text>()
  for _ in 0..rng.between(2, 4) {
    words.push("We")
    for _ in 0..rng.between(6, 14) { words.push(pool[rng.below(pool.size)]) }
    words[words.size - 1] += "."
  }

  words
}

fn set_paragraph(words: [Text], measure: Int, style: Style) -> List<Text> {
  var lines = List<Text>(), line = List<Text>(), indent = style.indent
  for word in words {
    room = measure - indent - line.sum(placed => placed.size + 1)
    var rest = word[..]
    if word.size > room {
      if room >= 4 and word.size - room >= 3 {
        line.push("{word[..room - 1]}-")
        rest = word[room - 1..]
      }

      set = if style.is_justified {
        justified(line, measure - indent, lines.size)
      } else {
        line.join(" ")
      }

      lines.push(" ".repeat(indent) + set)
      line.clear()
      indent = 0
    }

    line.push(rest)
  }

  lines + [" ".repeat(indent) + line.join(" ")]
}

// The wider gaps go to the left and to the right by turns, as in nroff.
fn justified(words: [Text], measure: Int, turn: Int) -> Text {
  gaps = words.size - 1
  blanks = measure - words.sum(word => word.size)
  var line = copy words[0]
  for at in 0..gaps {
    is_wider = (if turn % 2 == 0 { at } else { gaps - 1 - at }) < blanks % gaps
    line += " ".repeat(blanks / gaps + if is_wider { 1 } else { 0 }) + words[at + 1]
  }

  line
}

// Fills columns with a story's lines, page after page, and balances the last ones.
fn pour(edit pages: List<List<Text>>, galley: [Text], count: Int, measure: Int, style: Style) {
  var next = 0
  loop {
    height = min(style.height - pages[pages.size - 1].size, (galley.size - next).ceil_div(count))
    var rows: List<Text> = List.filled(height, "")
    for column in 0..count {
      if galley.get(next) == "" { next += 1 }
      for row, line in galley[next..].first_items(height) {
        rows[row] = rows[row].pad_end(column * (measure + style.gutter)) + line
      }

      next = min(next + height, galley.size)
    }

    pages[pages.size - 1].append(rows)
    if next == galley.size { return }
    pages.push([])
  }
}
