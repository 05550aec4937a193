// Fits a listing's title to a limit, by abbreviating and dropping whole words.
part proofs/titles

import ./lengths { Limit, is_within }

// What a word in a title tells the buyer.
pub type Part = name | subtitle | volume | author | signed | first_printing | publisher | year

// `short` is the word's abbreviation, or the word itself if it has none.
pub data Word { part: Part, full: Text, short: Text }

// All that a title would say if there were room. `name` is the book's own title, and `warning` ends
// the title whatever else has to go.
pub data Draft { name: List<Word>, rest: List<Word>, warning: Text }

pub data Title { words: List<Text>, warning: Text }

pub fn Title.text(self) -> Text {
  claim result.ends_with(@warning)

  @words.join(" ") + @warning
}

const ellipsis = "…"

// A part is first shown with its words abbreviated, and may be spelled out later.
type Upgrade = show(Part) | spell_out(Part)

const essentials: List<Upgrade> = [:show(:name), :show(:volume)]

// The most important comes first. One that doesn't fit is passed over, and the next is tried.
const upgrades: List<Upgrade> = [
  :show(:author),
  :show(:signed),
  :spell_out(:name),
  :show(:first_printing),
  :spell_out(:volume),
  :spell_out(:author),
  :show(:subtitle),
  :show(:publisher),
  :show(:year),
  :spell_out(:first_printing),
  :spell_out(:subtitle),
  :spell_out(:publisher),
]

pub spec fn is_whole_word(text: Str, draft: Draft) -> Bool {
  text == "…" or is_form_of(text, draft.name) or is_form_of(text, draft.rest)
}

spec fn is_form_of(text: Str, words: [Word]) -> Bool {
  any word in words { text == word.full or text == word.short }
}

// The texts from `start` on are these words, one after another, each in either form.
pub spec fn shows_at(texts: [Text], start: Int, words: [Word]) -> Bool {
  0 <= start <= texts.size - words.size and every at, word in words {
    texts[start + at] == word.full or texts[start + at] == word.short
  }
}

// Any run of words that gives the volume is there, unbroken.
pub spec fn keeps_volume(texts: [Text], words: [Word]) -> Bool {
  every from in 0..=words.size {
    every to in from..=words.size {
      if every word in words[from..to] { word.part is :volume } {
        any start in 0..=texts.size { shows_at(texts, start, words[from..to]) }
      }
    }
  }
}

pub spec fn keeps_essentials(title: Title, draft: Draft) -> Bool {
  keeps_volume(title.words, draft.rest)
    and if draft.name.first() is some(first) and first.part is :name {
      shows_at(title.words, 0, [first])
    }
}

// Returns none if there's no room even for the first word, the volume and the warning.
pub fn fit(draft: Draft, limit: Limit) -> Title? {
  claim if result is some(title) {
    is_within(title.text(), limit) and title.warning == draft.warning
  }

  claim if result is some(title) {
    every word in title.words { is_whole_word(word, draft) }
  }

  claim if result is some(title) { keeps_essentials(title, draft) }
  claim if is_within(draft.in_full().text(), limit) { result == draft.in_full() }
  claim if is_within(draft.title_with(essentials).text(), limit) { result is not none }

  if limit.allows(draft.in_full().text()) { return draft.in_full() }

  var granted = essentials, best = draft.title_with(essentials)
  if not limit.allows(best.text()) { return fit_start_of_name(draft, limit) }

  for upgrade in upgrades {
    invariant essentials.is_prefix_of(granted) and keeps_essentials(best, draft)

    granted.push(upgrade)
    longer = draft.title_with(granted)
    if limit.allows(longer.text()) { best = longer } else { _ = granted.pop() }
  }

  best
}

// The last resort, which drops words from the end of the book's own title.
fn fit_start_of_name(draft: Draft, limit: Limit) -> Title? {
  claim if result is some(title) { keeps_essentials(title, draft) }

  var best: Title? = none
  for count in 1..draft.name.size {
    words = shown(draft.name[..count], essentials) + [ellipsis] + shown(draft.rest, essentials)
    proof prefix_keeps_volume(
      shown(draft.name[..count], essentials) + [ellipsis],
      shown(draft.rest, essentials),
      draft.rest,
    )
    longer = Title { words, warning: draft.warning }
    if not limit.allows(longer.text()) { break }
    best = longer
  }

  best
}

fn Draft.in_full(self) -> Title {
  claim keeps_essentials(result, self) by {
    prove every from in 0..=@rest.size {
      every to in from..=@rest.size { shows_at(result.words, @name.size + from, @rest[from..to]) }
    }
  }

  Title { words: (@name + @rest).map(word => word.full), warning: @warning }
}

fn Draft.title_with(self, granted: [Upgrade]) -> Title {
  claim if essentials.is_prefix_of(granted) { keeps_essentials(result, self) }

  proof prefix_keeps_volume(shown(@name, granted), shown(@rest, granted), @rest)
  Title { words: shown(@name, granted) + shown(@rest, granted), warning: @warning }
}

fn shown(words: [Word], granted: [Upgrade]) -> List<Text> {
  claim every text in result { is_form_of(text, words) }
  claim if words.first() is some(first) and granted.has(:show(first.part)) {
    shows_at(result, 0, [first])
  }

  claim if granted.has(:show(:volume)) { keeps_volume(result, words) } by {
    filter_keeps_volume(result, words, word => granted.has(:show(word.part)))
  }

  words
    .filter(word => granted.has(:show(word.part)))
    .map(word => if granted.has(:spell_out(word.part)) { word.full } else { word.short })
}
