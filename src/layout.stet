// Divides a page into blocks, along its blank channels.
import ./block { Block }
import ./channels { Guides }
import ./dividers
import ./insets
import ./jumps
import ./short_headlines
import ./sidebars { Inset }
import ./source { Line }
import ./wording

// Divides the part of a page that's between its header and its footer. Boxes come last.
pub fn divide_page(take lines: List<Line>, guides: Guides) -> List<Block> {
  boxed = sidebars.take_boxed(edit lines, guides.boxes)
  divide_around(lines, boxed, guides)
    .flat_map(found => sidebars.separate_ruled(found, guides.rules))
}

// `lines` no longer has the words that were lifted.
fn divide_around(lines: [Line], lifted: [Inset], guides: Guides) -> List<Block> {
  var blocks = divide(lines, guides)
  for edit member in blocks {
    rect = member.rect()
    for inset in lifted {
      if inset.rect.shares_rows(rect) and inset.rect.span.overlaps(rect.span) {
        member.holes.push(inset.rect)
      }
    }
  }

  blocks + lifted.flat_map(inset => sidebars.marked(divide(inset.lines, guides)))
}

// The blocks come from the top down, and from left to right where they're side by side.
fn divide(lines: [Line], guides: Guides) -> List<Block> {
  // A channel mustn't run past a headline, and two modules look for those that don't cross it. The
  // first goes by a line's words, takes one channel at a time, and only cuts it, so the line gets
  // its role later from `headings.separate`. The second goes by the columns above and below a loud
  // line, whatever its words. That line then cuts every channel, and is a headline at once.
  found = short_headlines.cut(lines, channels.find(lines, guides), guides)
  headlines = dividers.find(lines, found, guides)
  parts = found.flat_map(run => run.without(dividers.between(headlines, run.first, run.end)))

  candidates = channels.ranked(lines, parts, guides)
  bands = channels.choose(lines, candidates, guides)
  if bands.is_empty() and headlines.is_empty() { return block.whole(lines, :body) }

  obstacles = insets.find(lines, candidates, bands)
  if obstacles.size > 0 {
    var rest = copy lines
    lifted = sidebars.take_all(edit rest, obstacles)
    holes = (guides.insets + obstacles).sorted_by(rect => rect.top)
    return divide_around(rest, lifted, Guides { ..guides, insets: holes })
  }

  over_columns = Guides { ..guides, is_over_columns: true }
  in_column = Guides { ..guides, is_over_columns: false }
  var blocks = List<Block>(), done = 0
  for band in bands {
    blocks.append(divide_wide(lines[..band.first], done, headlines, over_columns))
    (left, right) = source.cut_at(lines[band.first..band.end], band.column)
    blocks.append(side_by_side(divide(left, in_column), divide(right, in_column)))
    done = band.end
  }

  blocks + divide_wide(lines, done, headlines, guides)
}

// Divides the lines from `first` on, which no gutter was chosen for. Each of the `headlines` among
// them is a block by itself.
fn divide_wide(lines: [Line], first: Int, headlines: [Int], guides: Guides) -> List<Block> {
  var blocks = List<Block>(), done = first
  for at in dividers.between(headlines, first, lines.size) {
    blocks.append(divide(lines[done..at], guides))
    blocks.push(dividers.block_of(lines[at]))
    done = at + 1
  }

  blocks + divide(lines[done..], guides)
}

fn side_by_side(take left: List<Block>, take right: List<Block>) -> List<Block> {
  if sidebars.is_margin_column(left, right) {
    left = sidebars.marked(left)
  } else if sidebars.is_margin_column(right, left) {
    right = sidebars.marked(right)
  }

  if left.any(member => member.is_in_column) {
    for edit member in left {
      if not member.is_in_column { member.spans_gutter = true }
    }
  }

  var blocks = left + right
  for edit member in blocks { member.is_in_column = true }
  blocks
}

// Where the columns of a page's last story begin.
pub fn last_columns(blocks: [Block]) -> List<Int> {
  last = blocks.last_where(found => found.role is :body)?.rect() else return []
  blocks.filter_map(found => {
    is_beside = found.is_in_column and found.role is :body and found.rect().shares_rows(last)
    if is_beside { found.column.left } else { none }
  })
}

// The rows and columns at which a story's columns would start again: at the top of the page, and
// under "Continued from page 1". `earlier` has the `last_columns` of each page before this one.
// A story of one row may show its own.
pub fn carried_columns(lines: [Line], earlier: [List<Int>]) -> List<(Int, Int)> {
  var carried = List<(Int, Int)>()
  for at, line in lines {
    carried.append(lone_row_columns(lines, at).map(column => (line.row, column)))
    page = if at == 0 {
      earlier.size
    } else {
      some(:back(origin)) = jumps.parse(lines[at - 1]) else continue
      Int(origin)
    }

    columns = earlier.get(page - 1) else continue
    carried.append(columns.map(column => (line.row, column)))
  }

  carried
}

// One row of columns can be read straight across, unless a word is broken between two of them.
// These are where its columns start, if it's such a row and the next line could be a headline.
fn lone_row_columns(lines: [Line], at: Int) -> List<Int> {
  line = lines[at]
  next = lines.get(at + 1) else return []
  if source.touches_previous(lines, at) or source.touches_previous(lines, at + 1) { return [] }
  if wording.has_wide_gap(next) or (at > 0 and wording.has_wide_gap(lines[at - 1])) { return [] }

  starts = wording.wide_gaps(line).map(gap => gap.right)
  is_broken = starts.any(start => wording.is_broken(line.words[line.count_before(start) - 1].text))
  if is_broken { starts } else { [] }
}
