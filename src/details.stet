// What's known of an edition, and how copies and sets inherit it.
import json { Json }
import ./line { Line }

pub type Positive = Int where it >= 1

pub data Details is Json {
  title: Line? = none,
  subtitle: Line? = none,
  authors: List<Line>? = none,
  translator: Line? = none,
  publisher: Line? = none,
  year: Positive? = none,
  printing: Positive? = none,
  isbn: Line? = none,
  language: Line? = none,
  binding: Line? = none,
  pages: Positive? = none,
  category: Line? = none,
  volume_count: Positive? = none,
}

// The ways in which a set's volumes may not match, in the order in which a buyer is told of them.
pub table Mismatch | sentence: Str {
  publisher        | "Ciltlerin yayınevi farklı."
  translator       | "Ciltlerin çevirmeni farklı."
  language         | "Ciltlerin dili farklı."
}

// Fills in from `parent` whatever isn't given here, apart from the printing of another year.
pub fn Details.inherit(self, parent: Details) -> Details {
  is_other_year = @year is not none and parent.year is not none and @year != parent.year
  Details {
    title: @title else parent.title,
    subtitle: @subtitle else parent.subtitle,
    authors: @authors else parent.authors,
    translator: @translator else parent.translator,
    publisher: @publisher else parent.publisher,
    year: @year else parent.year,
    printing: if is_other_year { @printing } else { @printing else parent.printing },
    isbn: @isbn else parent.isbn,
    language: @language else parent.language,
    binding: @binding else parent.binding,
    pages: @pages else parent.pages,
    category: @category else parent.category,
    volume_count: @volume_count else parent.volume_count,
  }
}

// What a set can take from its volumes: whatever they all agree on, apart from a count of pages. So
// one first printing among reprints doesn't make the set a first printing.
pub fn in_common(volumes: [Details]) -> Details {
  claim if result.printing is not none {
    volumes.size > 0 and every volume in volumes { volume.printing == result.printing }
  }

  claim if volumes.size > 0 and every volume in volumes { volume.year == volumes[0].year } {
    result.year == volumes[0].year
  }

  Details {
    title: agreed(volumes.map(volume => volume.title)),
    subtitle: agreed(volumes.map(volume => volume.subtitle)),
    authors: agreed(volumes.map(volume => volume.authors)),
    translator: agreed(volumes.map(volume => volume.translator)),
    publisher: agreed(volumes.map(volume => volume.publisher)),
    year: agreed(volumes.map(volume => volume.year)),
    printing: agreed(volumes.map(volume => volume.printing)),
    isbn: agreed(volumes.map(volume => volume.isbn)),
    language: agreed(volumes.map(volume => volume.language)),
    binding: agreed(volumes.map(volume => volume.binding)),
    category: agreed(volumes.map(volume => volume.category)),
    volume_count: agreed(volumes.map(volume => volume.volume_count)),
  }
}

// A volume that lacks a detail is passed over.
pub fn mismatches(volumes: [Details]) -> List<Mismatch> {
  claim every kind: Mismatch { result.has(kind) or agree_on(volumes, kind) }

  Mismatch.all.filter(kind => differ_in(volumes, kind))
}

fn differ_in(volumes: [Details], kind: Mismatch) -> Bool {
  claim result or agree_on(volumes, kind)

  stated = volumes.filter_map(volume => volume.text_of(kind))
  stated.any(text => text != stated[0])
}

pub spec fn agree_on(volumes: [Details], kind: Mismatch) -> Bool {
  every one in volumes {
    every other in volumes {
      one.text_of(kind) is none
        or other.text_of(kind) is none
        or one.text_of(kind) == other.text_of(kind)
    }
  }
}

pub fn Details.text_of(self, kind: Mismatch) -> Line? {
  match kind {
    :publisher => @publisher
    :translator => @translator
    :language => @language
  }
}

fn agreed<T: Equal + Copy>(values: [T?]) -> T? {
  first = try values.first()
  if values.all(value => value == first) { first } else { none }
}
