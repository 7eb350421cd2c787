// These tests look only at what's printed, for whole documents.
import random
import sim
import ./helpers { fault_in, paragraphs_of, removed_from }
import ./typesetter { Extras, Issue }

// Where a column ends with a sentence and a full line, nothing shows whether its paragraph ended.
// So this compares the words and the headlines exactly, but not the breaks between paragraphs.
test "typeset stories come back word for word" {
  issue = typesetter.issue(each(0..150))
  expect paragraphs_of(issue.text, issue.word_list).join(" ") == issue.paragraphs.join(" ")
  expect removed_from(issue.text).size == 2 * (issue.text.count("\u{c}") + 1)
}

test "nearly all typeset paragraphs come back whole" {
  var whole = 0, total = 0
  for seed in 0..40 {
    issue = typesetter.issue(seed)
    restored = paragraphs_of(issue.text, issue.word_list)
    whole += issue.paragraphs.count(paragraph => restored.has(paragraph))
    total += issue.paragraphs.size
  }

  expect 100 * whole >= 95 * total
}

// Expects each paragraph whole on one line, in its place, with the sidebars and footnotes apart.
fn expect_restored(issue: Issue) {
  printed = paragraphs_of(issue.text, issue.word_list)
  stories = printed.split_where(line => line.starts_with("===="))[0]
  expect stories.join(" ") == issue.paragraphs.join(" ")
  expect issue.paragraphs.filter(whole => not stories.any(line => line.contains(whole))) == []
  expect asides(printed, "Sidebars") == issue.sidebars.sorted()
  expect asides(printed, "Footnotes") == issue.footnotes.sorted()
  expect fault_in(issue.text, issue.word_list) == none
}

// What's printed under a title, without the numbers, and sorted.
fn asides(printed: [Text], title: Str) -> List<Text> {
  at = printed.find("==== {title} ====") else return []
  section = printed[at + 1..].split_where(line => line.starts_with("===="))[0]
  section.map(line => "{line.cut(' ').1 else ""}").sorted()
}

test "no paragraph is torn, even where a column's edge wanders by a place" {
  expect_restored(typesetter.issue(each(0..50), Extras { wander: each(0, 1) }))
}

// A line may then be two places from the one above it, which is as far as an indent. In about one
// issue in 150, a short story shows too little of its edge to tell them apart, and is torn.
test "no paragraph is torn where a column's edge wanders to both sides" {
  expect_restored(typesetter.issue(each(0..40), Extras { wander: 2 }))
}

test "no paragraph is torn, however its lines are spaced and wherever its names fall" {
  extras = Extras { has_names: true, leading: each(typesetter.Leading.all) }
  expect_restored(typesetter.issue(each(0..40), extras))
}

test "no sidebar is left in a paragraph" {
  expect_restored(typesetter.issue(each(0..70), Extras { has_sidebars: true }))
}

test "no footnote is left in a paragraph" {
  expect_restored(typesetter.issue(each(0..70), Extras { has_footnotes: true }))
}

// The later seeds were once misread, each in its own way.
test "sidebars and footnotes are set apart together" {
  seed = each(0, 1, 2, 18, 44, 63, 68, 72, 150, 201, 285, 289, 337, 476, 574, 910, 922)
  expect_restored(typesetter.issue(seed, Extras {
    wander: each(0, 1),
    has_sidebars: true,
    has_footnotes: true,
  }))
}

test "a story that's continued on a later page comes back whole" {
  expect_restored(typesetter.issue(each(0..70), Extras { has_jumps: true }))
}

test "wandering edges, sidebars, footnotes and jumps are sorted out together" {
  extras = Extras { wander: 1, has_sidebars: true, has_footnotes: true, has_jumps: true }
  expect_restored(typesetter.issue(each(0..70), extras))
}

test "the report on any text passes the proofreader" (document: Text) {
  expect fault_in(document) == none
}

// Each of these sets off one of the layout rules.
const scraps: List<Text> = [
  "\n",
  "\n\n",
  "\u{c}",
  "\t",
  "\r",
  "    ",
  "-\n",
  "|",
  " | ",
  "\n--------\n",
  "日本",
  "\u{301}",
  "\u{200b}",
  "\n+--------+\n| Tea at |\n+--------+\n",
  "\n\nBIG NEWS\n\n",
  "¹",
  "\n\n¹ See it\n",
  "* ",
  "\n1. ",
  "\nContinued on page 2\n",
  "\nContinued from page 1\n",
  "\n\n7\u{c}",
  "    £4.50\n",
  "    ****\n",
  " (50% & more?!) ",
]

test "the report on a damaged newsletter passes the proofreader" (seed: u32) {
  var rng = random.new(seed), document = ""
  extras = Extras {
    wander: rng.below(3),
    has_sidebars: rng.chance(0.5),
    has_footnotes: rng.chance(0.5),
    has_jumps: true,
  }

  document += typesetter.issue(seed, extras).text.first_bytes(4000)
  for _ in 0..rng.below(30) {
    at = document.first_bytes(rng.below(document.size + 1)).size
    document.insert(at, scraps[rng.below(scraps.size)])
  }

  expect fault_in(document) == none
}

type Piece = word | capital | figure | symbols | broken | sentence_end | gap | line_end | scrap(u8)

// No two words are alike, so there's never evidence for removing a hyphen.
test "each word is printed once, with its hyphen" (pieces: List<Piece>) {
  var document = "", words = List<Text>()
  for index, piece in pieces {
    name = "{index.to_radix(2, 1).replace("0", "o").replace("1", "i")}z"
    word = match piece {
      :word => "q{name}"
      :capital => "Q{name}"
      :figure => "£{index}.00%"
      :symbols => "**<{index}>=#"
      :broken => "q{name}-"
      :sentence_end => "q{name}."
      :gap | :line_end | :scrap(_) => ""
    }

    if not word.is_empty() { words.push(word) }
    document += word + match piece {
      :word | :capital | :figure | :symbols | :sentence_end => " "
      :gap => "   "
      :broken | :line_end => "\n"
      :scrap(number) => scraps[number % scraps.size] + " "
    }
  }

  expect fault_in(document) == none
  text = (paragraphs_of(document) + removed_from(document)).join("\n")
  for word in words { expect text.count(word) == 1 }
}

type Cell = name | price | stars(Score) | dash | symbol
type Score = Int where 1 <= it <= 10

test "every entry of a table is printed once" (rows: List<(Cell, Cell)>, is_in_prose: Bool) {
  var document = "The venue     Cost          Score\n"
  for index, (left, right) in rows {
    entries = [left, right].map(cell => match cell {
      :name => "Wednesday"
      :price => "£{index}.50"
      :stars(count) => "*".repeat(count)
      :dash => "---"
      :symbol => "✓"
    })

    document += "{"Hall {index}".pad_end(14)}{entries[0].pad_end(14)}{entries[1]}\n"
  }

  if is_in_prose {
    document = "Here is what we found at each of them.\n{document}That is all."
  }

  printed = (paragraphs_of(document) + removed_from(document)).join(" ")
  var words = printed.words().list()
  for word in document.words() {
    at = words.find(word)
    expect at is not none
    words.swap_remove(at else return)
  }

  expect fault_in(document) == none
}

// Each of these was once misread, in a story's last line or two at the top of a page.
test "the columns of the page before are kept if they've moved by a place, and beat a river" {
  (seed, wander) = each((998, 0), (517, 1), (807, 1), (25, 1), (780, 2))
  issue = typesetter.issue(seed, Extras { wander })
  expect paragraphs_of(issue.text, issue.word_list).join(" ") == issue.paragraphs.join(" ")
}

fn bytes_to_restore(document: Str) -> Int {
  sim.bytes_allocated(() => { _ = paragraphs_of(document) })
}

// Eight times the text may cost twelve times as much, where its square would be 64.
fn expect_steady_cost(stretch: Str) {
  expect bytes_to_restore(stretch.repeat(400)) <= 12 * bytes_to_restore(stretch.repeat(50))
}

const boxed_tea = "+--------+\n| Tea at |\n| four.  |\n+--------+\n"

test "a long page of headlines and boxes takes memory in step with its size" {
  expect_steady_cost("\nBIG NEWS\n\nThe hall is mended at last.\n{boxed_tea}")
}

const two_columns = "the hall is mended at long    cake that the Scouts have\n"

const around_inset = """
  Friday, when                             will be a band
  the vicar is     "The best hall in       to play to us
  to cut the red   all of the county"      in the evening
  pair of shears                           dance as well,

  """

test "a long page of columns with any other feature takes memory in step with its size" {
  feature = each(scraps + [boxed_tea, around_inset])
  expect_steady_cost(two_columns.repeat(3) + feature + each("\nBIG NEWS\n\n", ""))
}
