// Why dropping other words, or adding some in front, leaves a title's volume as it was.
part of titles

proof fn prefix_keeps_volume(prefix: [Text], texts: [Text], words: [Word]) {
  claim if keeps_volume(texts, words) { keeps_volume(prefix + texts, words) }

  prove every from in 0..=words.size {
    every to in from..=words.size {
      every start in 0..=texts.size {
        if shows_at(texts, start, words[from..to]) {
          shows_at(prefix + texts, prefix.size + start, words[from..to])
        }
      }
    }
  }
}

proof fn filter_keeps_volume(texts: [Text], words: [Word], is_kept: fn(Word) -> Bool) {
  require shows_at(texts, 0, words.filter(is_kept))
  require every word in words {
    if word.part is :volume { is_kept(word) }
  }

  claim keeps_volume(texts, words)

  prove every from in 0..=words.size {
    every to in from..=words.size {
      if every word in words[from..to] { word.part is :volume } {
        shows_at(texts, words[..from].filter(is_kept).size, words[from..to])
      }
    }
  } by {
    filter_keeps_run(words, from, to, is_kept)
  }
}

proof fn filter_keeps_run(words: [Word], from: Int, to: Int, is_kept: fn(Word) -> Bool) {
  require 0 <= from <= to <= words.size, every word in words[from..to] { is_kept(word) }
  claim words.filter(is_kept)
    == words[..from].filter(is_kept) + words[from..to] + words[to..].filter(is_kept)

  filter_join(words[..from], words[from..to], is_kept)
}
