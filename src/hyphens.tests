import ./helpers { paragraphs_of }

// The last word of a line that ends with `head`, and goes on with `tail`.
fn mended(head: Str, tail: Str, elsewhere: Str = "", listed: Str = "") -> Text {
  first = paragraphs_of("we see {head}\n{tail}\n\nNote. {elsewhere}.", listed)[0]
  first.trim_prefix("we see ")
}

test "a hyphen goes if the joined word is in the document or the list" {
  expect mended("commit-", "tee.", elsewhere: "the (Committee)") == "committee."
  expect mended("commit-", "tee.", listed: "other\r\nCOMMITTEE\r\n") == "committee."
  expect mended("“commit\u{2010}", "tee's”.", elsewhere: "committee") == "“committee's”."
  expect mended("well-estab-", "lished.", elsewhere: "established") == "well-established."
  expect mended("ré-", "ﬂexe.", elsewhere: "RE\u{301}FLEXE") == "réﬂexe."
  expect mended("com-", "mit-\ntee.", elsewhere: "committee") == "committee."
}

test "a hyphen stays if the joined word isn't known" {
  hyphen = each("-", "\u{2010}", "\u{ad}")
  expect mended("commit{hyphen}", "tee.", elsewhere: "committees commit tee")
    == "commit{hyphen}tee."
  expect mended("com-", "mit-\ntee.", elsewhere: "commit") == "com-mit-tee."
}

test "the pieces of broken words are no evidence" {
  expect mended("commit-", "tee.", elsewhere: "commit-\ntee") == "commit-tee."
  expect mended("co-", "ver.", elsewhere: "dis-\ncover") == "co-ver."
  expect mended("co-", "ver.", elsewhere: "cover-\ning") == "co-ver."
}

test "a hyphen that means something stays" {
  expect mended("re-", "cover.", elsewhere: "recover or re-cover") == "re-cover."
  expect mended("10-", "20.", elsewhere: "1020") == "10-20."
  expect mended("pre-", "and post-war.") == "pre- and post-war."
  expect mended("some--", "thing.", elsewhere: "something") == "some-- thing."
  expect mended("some -", "thing.", elsewhere: "something") == "some - thing."
  expect mended("some-thing", "else.", elsewhere: "something") == "some-thing else."
}

test "a word is mended across columns and pages" {
  document = """
    The committee has      tee will meet in the
    said that a commit-    village, at the vil-
    \u{c}lage hall.
    """

  expect paragraphs_of(document)
    == ["The committee has said that a committee will meet in the village, at the village hall."]
}

test "a word that ends in and or or isn't split in two" {
  expect mended("direct-", "or") == "direct-or"
  expect mended("direct-", "or of the play.") == "direct-or of the play."
  expect mended("thous-", "and - or more.") == "thous-and - or more."
  expect mended("direct-", "or of-\nfice.") == "direct-or of-fice."
  expect mended("direct-", "or co-wrote it.", listed: "director") == "director co-wrote it."
  expect mended("pho-", "to of us.") == "pho-to of us."
  expect mended("two-", "or three-year.") == "two- or three-year."
}

test "a word that's only like the joined one is no evidence" {
  other = each(
    "résumé",
    "resumes",
    "presume",
    "resume2",
    "re sume",
    "re'sume",
    "éresume",
    "resume\u{301}",
  )
  expect mended("re-", "sume.", elsewhere: other, listed: other) == "re-sume."
}

test "a word in a header, a sidebar or a footnote is evidence for mending" {
  document = each(
    "Committee     Page 1\n\nOur commit-\ntee met.",
    "Our commit-\ntee met at long last.\n+-----------+\n| committee |\n+-----------+",
    "Our commit-\ntee met.¹\n\n¹ The committee.",
  )

  expect paragraphs_of(document)[0].starts_with("Our committee met")
}

test "part of a word is no evidence, before a soft hyphen or a break that's never joined" {
  expect mended("re-", "sign.", elsewhere: "resign\u{ad}ation") == "re-sign."
  expect mended("commit-", "tee.", elsewhere: "com\u{ad}mittee") == "committee."
  expect paragraphs_of("We re-\nsign today.\n\nThey took his resign-")[0] == "We re-sign today."
}

test "a character that can't be seen doesn't change what a word is evidence for" {
  word = "resignation"
  at = each(1..word.size)
  hidden = word[..at] + each("\u{ad}", "\u{200c}", "\u{200d}", "\u{2060}") + word[at..]
  (elsewhere, listed) = if each(true, false) { (hidden[..], "") } else { ("", hidden[..]) }
  expect mended("resig-", "nation.", elsewhere, listed) == "resignation."
  expect mended("re-", "sign.", elsewhere, listed) == "re-sign."
  expect mended("na-", "tion.", elsewhere, listed) == "na-tion."
}

test "a hyphen may hang before to" {
  expect mended("5-", "to 10-year-olds.") == "5- to 10-year-olds."
}

test "a phrase with a hanging hyphen reads the same, wherever its line ends" {
  words = each(
    "all 5- to 10-year-olds",
    "a two- to three-hour walk",
    "our pre- and post-war homes",
    "first- or second-class mail",
    "short-, mid- and long-term plans",
  )
    .words()
    .list()

  at = each(1..words.size)
  expect mended(words[..at].join(" "), "{words[at..].join(" ")}.") == "{words.join(" ")}."
}
