// What the stock has for sale, before any outlet's rules: each copy alone, and each set.
part offers/rules, offers/building, proofs/offers

import ./details { Details, Mismatch, Positive }
import ./grades { Grade }
import ./line { Line }
import ./prices { Price }
import ./sales { Sales }
import ./stock { Book, BookSet, Id, Stock }
import ./volumes { Run }

// A copy or a set that's described well enough to sell.
pub data Offer {
  id: Id,
  title: Line,
  details: Details,
  price: Price,
  books: List<Book>,
  volume_count: Positive,
  mismatches: List<Mismatch> = [],
} where books.size > 0

// Why no outlet can be given a copy or a set.
pub type Problem =
  | unknown_edition(Id)
  | unknown_set(Id)
  | no_title
  | no_price
  | only_in_set(Id)
  | volume_count_too_low(Int)
  | volume_count_unstated
  | more_volumes_in_set(Int)
  | volumes_unstated
  | no_such_volume(Int)
  | repeated_volume(Int)
  | unexplained_defect
  | empty_set
  | flawed_copy(Id)
  | sold_copy(Id)
  | several_sellers
  | no_common_volume_count
  | different_works(Id, Id)

// Enough for a seller to recognize a copy or a set, even one that's badly described.
pub data Label { id: Id, seller: Line?, title: Line? }

pub type Outcome = ready(Offer) | flawed(Problem) | sold

pub data Item { label: Label, outcome: Outcome }
  where if outcome is :ready(offer) { offer.id == label.id } else { true }

pub data Items { sets: List<Item>, copies: List<Item> }

// What tells one work from another, since the stock has no id for one.
data Work { title: Line?, authors: List<Line> }

pub fn Problem.message(self) -> Text {
  match self {
    :unknown_edition(id) => "there's no edition {id}"
    :unknown_set(id) => "there's no set {id}"
    :no_title => "it has no title"
    :no_price => "it has no price"
    :only_in_set(id) => "its set {id} isn't listed, and it has no price of its own"
    :volume_count_too_low(count) => "its volume_count is below the {count} of its edition or set"
    :volume_count_unstated => "it names its volume, but it and its edition have no volume_count"
    :more_volumes_in_set(count) => "another copy in its set gives the work {count} volumes or more"
    :volumes_unstated => "the work has several volumes, and the copy doesn't say which it is"
    :no_such_volume(volume) => "volume {volume} is beyond the work's volume_count"
    :repeated_volume(volume) => "it has volume {volume} twice"
    :unexplained_defect => "a defect of the kind other needs a detail"
    :empty_set => "no copy belongs to it"
    :flawed_copy(id) => "its copy {id} is held back"
    :sold_copy(id) => "its copy {id} is sold"
    :several_sellers => "its copies have different sellers"
    :no_common_volume_count => "it and its copies need the same volume_count, of 2 or more"
    :different_works(first, other) =>
      "its copies {first} and {other} differ in their authors or in their editions' titles"
  }
}

pub fn Offer.seller(self) -> Line { @books[0].seller }

// A set is only as good as its worst volume.
pub fn Offer.grade(self) -> Grade {
  claim every book in @books { result.quality <= book.grade.quality }
  claim any book in @books { result == book.grade }

  worst = @books.min_by(book => book.grade.quality) else panic("an offer has a copy")
  worst.grade
}

// Only a one-volume work is assumed to be all there.
pub fn Offer.volumes(self) -> List<Positive> {
  claim every volume in 1..=@volume_count { result.has(volume) == not @is_without(volume) }

  if @volume_count == 1 { [1] } else { @books.flat_map(book => book.volumes) }
}

// The work has several volumes, and none of the offer's copies is this one.
pub spec fn Offer.is_without(self, volume: Int) -> Bool {
  @volume_count > 1
    and 1 <= volume <= @volume_count
    and every book in @books { not book.volumes.has(volume) }
}

pub spec fn Offer.is_short_of_volumes(self) -> Bool {
  any volume: Int { @is_without(volume) }
}

pub spec fn Offer.is_short_of_pages(self) -> Bool {
  any book in @books {
    any defect in book.defects { defect.kind is :missing_pages }
  }
}

pub fn Offer.missing_volumes(self) -> List<Run> {
  claim every volume: Int { volumes.includes(result, volume) == @is_without(volume) }
  claim result.is_empty() == not @is_short_of_volumes()

  gaps = volumes.missing(@volumes(), @volume_count)
  prove if gaps.size > 0 {
    volumes.includes(gaps, gaps[0].first) and @is_without(gaps[0].first)
  }

  gaps
}

pub fn Offer.lacks_pages(self) -> Bool {
  claim result == @is_short_of_pages()

  @books.any(book => book.defects.any(defect => defect.kind is :missing_pages))
}
