// Length limits. Most Turkish letters with marks take two bytes, so the unit matters.
import ./details { Positive }

pub type Unit = characters | bytes
pub data Limit { max: Positive, unit: Unit }

pub spec fn is_within(text: [u8], limit: Limit) -> Bool {
  if limit.unit is :bytes { text.size <= limit.max } else { text.char_count() <= limit.max }
}

pub fn Limit.allows(self, text: Str) -> Bool {
  claim result == is_within(text, self)

  length = match @unit {
    :characters => text.char_count()
    :bytes => text.size
  }

  length <= @max
}
