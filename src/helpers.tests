// Helpers that several modules' tests share.
import ./line { Line }

pub fn line(text: Str) -> Line { Line.read(text) else panic("a test's line isn't blank") }
