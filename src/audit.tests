import ./helpers { reading_of }

const document = "HALL\n\nIt is mended\nat last.\n\nIt opens soon.\n\n- 1 -"

type Damage = lose_word | double_word | respell_word | lose_passage

test "the audit refuses a word that's lost, doubled or changed" {
  pages = source.read_pages(document)
  var passages = reading.restore(pages).passages
  expect has_every_word_once(pages, passages)

  line = passages[1].paragraphs[0].lines[0]
  match each(Damage.all) {
    :lose_word => passages[1].paragraphs[0].lines[0] = Line { ..line, words: line.words[1..] }
    :double_word => passages[1].paragraphs[0].lines.push(line)
    :respell_word => passages[1].paragraphs[0].lines[0].words[0].text = "He"
    :lose_passage => passages.pop()
  }

  expect not has_every_word_once(pages, passages)
}

test "the audit refuses lines out of order, and a block that's unread, read twice or misnumbered" {
  restored = reading_of(document)
  var blocks = copy restored.blocks, passages = copy restored.passages
  expect keeps_blocks_in_order(blocks, passages)

  match each(0..8) {
    0 => passages[1].paragraphs[0].lines.swap(0, 1)
    1 => passages[1].paragraphs.swap(0, 1)
    2 => passages.pop()
    3 => passages.push(restored.passages[0])
    4 => blocks[1].label = blocks[0].label
    5 => passages[0].labels = [Label { page: 9, number: 1 }]
    6 => {
      passages[0].labels = [blocks[1].label]
      passages[1].labels = [blocks[0].label]
    }
    else => {
      blocks[1].block.lines.swap(0, 1)
      passages[1].paragraphs[0].lines.swap(0, 1)
    }
  }

  expect not keeps_blocks_in_order(blocks, passages)
}

test "the audit refuses a block that's printed in another role than the map's" {
  restored = reading_of(document, fixes: "1.2 splits at line 6")
  var blocks = copy restored.blocks
  expect keeps_blocks_in_order(blocks, restored.passages)

  blocks[each(0..4)].block.role = :sidebar
  expect not keeps_blocks_in_order(blocks, restored.passages)
}

test "the audit refuses a number that's lost, doubled or out of order" {
  restored = reading_of(document, fixes: "1.2 splits at line 6")
  var numbers = numbering.missing_numbers(restored)
  expect shows_every_number_once(restored.passages, numbers)

  // These are the ids of "It", "is", the second "It" and the footer's first word.
  (upper, next, lower, footer) = (1, 2, 6, 9)
  match each(0..4) {
    0 => numbers.swap_remove(lower)
    1 => numbers[next] = Label { page: 1, number: 2 }
    2 => numbers[footer] = Label { page: 1, number: 3 }
    else => {
      numbers[upper] = Label { page: 1, number: 4 }
      numbers[lower] = Label { page: 1, number: 2 }
    }
  }

  expect not shows_every_number_once(restored.passages, numbers)
}
