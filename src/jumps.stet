// Recognizes the lines that send a reader to the rest of a story: "Continued on page 4", and there,
// "Continued from page 1".
import ./block { Block, Labeled }
import ./source { Line, Word, touches_previous }
import ./vocabulary
import ./wording

const continued: List<Text> = ["continued", "continues", "cont", "contd", "cont'd", "cont’d"]
const punctuation = ascii_set(".,:;()[]<>-*")

// The pages are numbered as they were printed, which needn't be as they come in the file.
pub type Jump = onward(page: u32) | back(page: u32)

pub fn parse(line: Line) -> Jump? {
  [.., word, preposition, noun, number] = line.words else return none
  page = try u32.of(try bare(number.text).parse_digits(10))
  if not continued.has(bare(word.text)) or number.text.ends_with(",") { return none }
  if bare(noun.text) != "page" and bare(noun.text) != "p" { return none }

  // The rest of a story may be headed "Hall, continued from page 1", but a sentence may also end
  // with these words.
  before = title_in(line)
  has_title =
    before.last() is some(last) and (last.text.ends_with(",") or word.text.starts_with("("))
  match bare(preposition.text) {
    "on" if before.is_empty() => :onward(page)
    "from" if before.is_empty() or has_title => :back(page)
    else => none
  }
}

// What comes before the four words of a jump.
fn title_in(line: Line) -> [Word] { line.words[..line.words.size - 4] }

fn bare(word: Str) -> Text { word.trim_chars(punctuation).lower_ascii() }

// Makes a block of each jump line in a block.
pub fn separate(block: Block) -> List<Block> {
  if block.role is not :body { return [block] }

  var parts = List<Block>(), done = 0
  for at, line in block.lines {
    if parse(line) is not none and not is_in_sentence(block, at) {
      if at > done { parts.push(block.part(done, at, :body)) }
      parts.push(block.part(at, at + 1, :jump))
      done = at + 1
    }
  }

  if done < block.lines.size { parts.push(block.part(done, block.lines.size, :body)) }
  parts
}

// In lower case, at the margin and straight after other text, the words are just part of that text.
fn is_in_sentence(block: Block, at: Int) -> Bool {
  line = block.lines[at]
  touches_previous(block.lines, at)
    and line.first_word()[0] is 'a'..='z'
    and line.span().left == block.column.left
}

// Where a jump line's story goes or comes from. Pages are counted in the file, and blocks are
// given by their indexes.
pub type Link = leaves(page: Int) | resumes(departure: Int) | unmatched

// The link of each jump line among a document's blocks.
pub fn links(blocks: [Labeled]) -> Map<Int, Link> {
  found = jumps_in(blocks)
  offset = page_offset(found)
  var waiting = Map<(Int, Int), List<JumpLine>>(), linked = Map<Int, Link>()
  for line in found {
    match line.jump {
      :onward(target) => {
        waiting.get_or_insert((line.page, target - offset), []).push(line)
        linked[line.index] = :leaves(target - offset)
      }
      :back(origin) => {
        edit candidates = waiting.get_or_insert((origin - offset, line.page), [])
        departure = take_best_match(edit candidates, line.title)
        linked[line.index] = if departure is some(index) { :resumes(index) } else { :unmatched }
      }
    }
  }

  linked
}

// `title` has the words by which its story is known.
data JumpLine { index: Int, page: Int, jump: Jump, title: Set<Text> }

// The block of the line that has the most words of `title`, or else of the first.
fn take_best_match(edit candidates: List<JumpLine>, title: Set<Text>) -> Int? {
  at = try candidates.find_min_by(line => -title.count(word => line.title.has(word)))
  candidates.remove(at).index
}

// A story that leaves is known by the headings since the last jump. One that resumes is known by
// the start of its jump line, and by a heading just over that.
fn jumps_in(blocks: [Labeled]) -> List<JumpLine> {
  var found = List<JumpLine>(), since = 0
  for index, entry in blocks {
    line = entry.block.first_line()
    if entry.block.role is :jump and parse(line) is some(jump) {
      title = match jump {
        :onward(_) => heading_words(blocks[since..index])
        :back(_) => heading_words(blocks[..index].last_items(1)) + title_in(line)
      }

      found.push(JumpLine { index, page: entry.label.page, jump, title: telling_words(title) })
      since = index
    }
  }

  found
}

fn heading_words(blocks: [Labeled]) -> List<Word> {
  var words = List<Word>()
  for entry in blocks {
    if entry.block.role is :headline | :subheading {
      for line in entry.block.lines { words.extend(line.words) }
    }
  }

  words
}

fn telling_words(words: [Word]) -> Set<Text> {
  keys = words.flat_map(word => vocabulary.keys(word.text))
  Set.of(keys.filter(key => not wording.is_connective(key)))
}

// How far the printed page numbers are ahead of the file's: the amount that matches the most jumps.
fn page_offset(found: [JumpLine]) -> Int {
  // Whatever the offset, a line's own page and the page that it names add up to the same number at
  // both ends of a jump.
  var departures = Map<Int, Set<Int>>(), votes = Map.of_pairs([(0, 0)])
  for line in found {
    match line.jump {
      :onward(target) => departures.get_or_insert(line.page + target, Set()).add(line.page)
      :back(origin) => {
        pages = departures.get(line.page + origin) else continue
        for page in pages { votes.increment(origin - page) }
      }
    }
  }

  votes.keys().max_by(offset => (votes[offset], -offset.abs())) else panic("0 is a key")
}

// A heading just over "Continued from page 1" only repeats its story's title, so it goes with that
// line, provided that the story's start was found.
pub fn mark_titles(edit blocks: List<Labeled>, linked: Map<Int, Link>) {
  for index, link in linked {
    if link is :resumes(_) and blocks[index - 1].block.role is :headline | :subheading {
      blocks[index - 1].block.role = :jump
    }
  }
}
