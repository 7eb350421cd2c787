fn places(text: Str) -> List<Text> {
  read_pages(text).flat_map(page => page.lines.flat_map(line => line.words.map(word => {
    "{word.text} {page.number}:{line.row}:{word.span.left}-{word.span.right}"
  })))
}

test "a word knows its page, row and columns" {
  expect places("ab  c\r\n\n d\u{c}e\n") == ["ab 1:0:0-2", "c 1:0:4-5", "d 1:2:1-2", "e 2:0:0-1"]
}

test "tabs, wide characters and accents take the room that they do on screen" {
  expect places("a\tb") == ["a 1:0:0-1", "b 1:0:8-9"]
  expect places("日本 e\u{301}\u{a0}x") == ["日本 1:0:0-4", "e\u{301} 1:0:5-6", "x 1:0:7-8"]
}

test "a byte order mark isn't part of the first word" {
  expect places("\u{feff}a") == ["a 1:0:0-1"]
}

test "a last form feed starts no page, and a blank page keeps its number" {
  expect read_pages("a\n\u{c}").size == 1
  expect places("a\u{c}\u{c}b") == ["a 1:0:0-1", "b 3:0:0-1"]
}

test "pages can have a fixed length" {
  expect read_pages("a\nb\nc\n\u{c}d", 2).map(page => page.lines.size) == [2, 1, 1]
}

type Ending = lf | cr | cr_lf | cr_cr_lf
type Row = blank | word | two_words | form_feed
type Length = Int where 1 <= it <= 5

test "pages are the same, however each line is ended" (rows: List<(Row, Ending)>, length: Length?) {
  var plain = "", mixed = ""
  for (row, ending) in rows {
    text = match row {
      :blank => ""
      :word => "a"
      :two_words => " b\tc "
      :form_feed => "\u{c}"
    }

    // A CR that's straight before another line end may be part of it.
    is_after_cr = (mixed + text).ends_with("\r")
    plain += text + "\n"
    mixed += text + match ending {
      _ if is_after_cr => "\r"
      :lf => "\n"
      :cr => "\r"
      :cr_lf => "\r\n"
      :cr_cr_lf => "\r\r\n"
    }
  }

  page_length = length.map(count => PageLength(count))
  expect read_pages(mixed, page_length) == read_pages(plain, page_length)
}
