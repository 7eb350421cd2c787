// Gathers the words of a document and of the user's lists, as evidence for mending broken words.
import unicode
import ./hyphens
import ./reading { Passage }
import ./spelling_rules
import ./vocabulary { Vocabulary }
import ./wording

// The pieces of broken words are left out, or they could vouch for each other.
pub fn gather_vocabulary(passages: [Passage], word_list: Str) -> Vocabulary {
  claim every known: Text {
    result.words.has(known) == spelling_rules.is_vouched_for(known, passages, word_list)
  }

  var whole_words = Set.of(unicode.words(word_list))
  for at, passage in passages {
    invariant every word: Str {
      whole_words.has(word) == spelling_rules.is_evidence(word, passages[..at], word_list)
    }

    add_whole_words(edit whole_words, passage)
  }

  words = whole_words.keys()
  prove every word: Str {
    words.has(word) == spelling_rules.is_evidence(word, passages, word_list)
  }

  gathered = Vocabulary.new(words)
  prove every known in gathered.words { spelling_rules.is_vouched_for(known, passages, word_list) }
  gathered
}

fn add_whole_words(edit whole_words: Set<Str>, passage: Passage) {
  from passage
  claim every word: Str {
    whole_words.has(word)
      == ((old whole_words).has(word) or any paragraph in passage.paragraphs {
        spelling_rules.is_whole_in(word, hyphens.spellings(paragraph))
      })
  }

  for paragraph in passage.paragraphs {
    spelled = hyphens.spellings(paragraph)
    spec before = whole_words
    for index, spelling in spelled {
      invariant every word: Str {
        whole_words.has(word)
          == (before.has(word) or spelling_rules.is_whole_in(word, spelled[..index]))
      }

      if spelling.heads.is_empty() and not wording.ends_with_hyphen(spelling.tail.text) {
        whole_words.add(spelling.tail.text)
      }
    }
  }
}
