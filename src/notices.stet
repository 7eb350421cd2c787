// Recognizes the short notices that end with an address or a telephone number, and no full stop.
import unicode
import ./source { Line }
import ./wording

const min_telephone_digits = 6
const number_signs = ascii_set("+()-")
const exclamations = ascii_set("?!")

// Besides the connectives, these may be in lower case in a title.
const minor_words: List<Text> = ["as", "but", "from", "in", "into", "on", "over", "up", "via"]

// Whether some lines end with a way to get in touch, and aren't in capitals or title case up to it.
pub fn is_notice(lines: [Line]) -> Bool {
  words = lines.flat_map(line => line.words.map(word => word.text.trim_chars(exclamations)))
  size = contact_size(words)
  size > 0 and not is_styled(words[..words.size - size])
}

// How many of the last words are an address or a telephone number, or 0.
fn contact_size(words: [Str]) -> Int {
  if words.last() is some(last) and is_address(last) { return 1 }

  figures = words[1 + (words.find_last_where(word => not is_figure(word)) else -1)..]
  groups = figures.flat_map(word => word.split_in(number_signs))
  is_date = groups.any(is_year) and groups.all(group => is_year(group) or group.size <= 2)
  if groups.sum(group => group.size) >= min_telephone_digits and not is_date {
    figures.size
  } else {
    0
  }
}

// A web or e-mail address has a dot inside it, as in "ashby.org". "St.Mary" and "a.m" don't count.
fn is_address(word: Str) -> Bool {
  is_marked = word.has('@') or word.contains("://") or word.lower_ascii().contains("www.")
  for at in 1..word.size - 2 {
    if word[at] == '.' and word[at - 1] != '.' {
      if is_marked or word.bytes[at + 1..at + 3].all(b => b is 'a'..='z') { return true }
    }
  }

  false
}

fn is_figure(word: Str) -> Bool { word.bytes.all(b => b.is_digit() or number_signs.has(b)) }

fn is_year(digits: Str) -> Bool { digits.size == 4 and digits[0] is '1' | '2' }

// This asks more of title case than a heading does, or "Call us on" and "Tel:" would have it.
fn is_styled(words: [Str]) -> Bool {
  capitalized = words.count(word => wording.initial(word) is some(c) and unicode.is_upper(c))
  has_lower_case = words.any(word => word.char_list().any(unicode.is_lower))
  needed = if has_lower_case { 2 } else { 1 }
  capitalized >= needed and words.all(word => {
    not (wording.initial(word) is some(c) and unicode.is_lower(c))
      or wording.is_connective(word)
      or minor_words.any(minor => minor == word)
  })
}
