// Text as people type it, tidied once as it's read.
import unicode

// One or more visible words with single spaces between them. Letters are composed, so an İ that was
// typed as an I and a dot is the same as any other.
pub type Line { pub readonly value: Text }

pub Line is Equal

pub Line is Shown {
  fn text(self) -> Text { @value }
}

pub Line is FromText {
  misfit = "can't be blank"

  fn read(text: Str) -> Line? {
    // A change of direction would go on into the warning or the faults that follow the text.
    undirected = unicode.split_where(text, c => is_direction_mark(c)).join("")

    // Software that isn't aware of Turkish lowers İ to an i with a second dot.
    composed = unicode.nfc(undirected).replace("i\u{307}", "i")
    words = unicode
      .split_where(composed, c => c.is_space() or is_control(c))
      .filter(word => word.chars.any(c => not unicode.is_default_ignorable(c)))
    if words.is_empty() { none } else { Line { value: words.join(" ") } }
  }
}

fn is_control(c: Char) -> Bool { c is '\u{0}'..='\u{1f}' | '\u{7f}'..='\u{9f}' }

fn is_direction_mark(c: Char) -> Bool {
  c is '\u{61c}' | '\u{200e}' | '\u{200f}' | '\u{202a}'..='\u{202e}' | '\u{2066}'..='\u{2069}'
}
