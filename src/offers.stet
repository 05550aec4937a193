// What the stock has for sale, before any outlet's rules: each copy alone, and each set.
import ./details { Details, Mismatch, Positive }
import ./grades { Grade }
import ./line { Line }
import ./prices { Price }
import ./sales { Sales }
import ./stock { Book, BookSet, Id, Stock }
import ./volumes { Run }

// A copy or a set that's described well enough to sell.
pub data Offer {
  id: Id,
  title: Line,
  details: Details,
  price: Price,
  books: List<Book>,
  volume_count: Positive,
  mismatches: List<Mismatch> = [],
} where books.size > 0

// Why no outlet can be given a copy or a set.
pub type Problem =
  | unknown_edition(Id)
  | unknown_set(Id)
  | no_title
  | no_price
  | only_in_set(Id)
  | volume_count_too_low(Int)
  | volume_count_unstated
  | more_volumes_in_set(Int)
  | volumes_unstated
  | no_such_volume(Int)
  | repeated_volume(Int)
  | unexplained_defect
  | empty_set
  | flawed_copy(Id)
  | sold_copy(Id)
  | several_sellers
  | not_one_work
  | different_works(Id, Id)

// Enough for a seller to recognize a copy or a set, even one that's badly described.
pub data Label { id: Id, seller: Line?, title: Line? }

pub type Outcome = ready(Offer) | flawed(Problem) | sold

pub data Item { label: Label, outcome: Outcome }
  where if outcome is :ready(offer) { offer.id == label.id } else { true }

pub data Items { sets: List<Item>, copies: List<Item> }

// What tells one work from another, since the stock has no id for one.
data Work { title: Line?, authors: List<Line> }

// The highest volume_count that a set's copies give, and the highest volume that they name.
data Extent { volume_count: Int, last_volume: Int }

pub fn Problem.message(self) -> Text {
  match self {
    :unknown_edition(id) => "there's no edition {id}"
    :unknown_set(id) => "there's no set {id}"
    :no_title => "it has no title"
    :no_price => "it has no price"
    :only_in_set(id) => "its set {id} isn't listed, and it has no price of its own"
    :volume_count_too_low(count) => "its volume_count is below the {count} of its edition or set"
    :volume_count_unstated => "it names its volume, but it and its edition have no volume_count"
    :more_volumes_in_set(count) => "another copy in its set gives the work {count} volumes or more"
    :volumes_unstated => "the work has several volumes, and the copy doesn't say which it is"
    :no_such_volume(volume) => "volume {volume} is beyond the work's volume_count"
    :repeated_volume(volume) => "it has volume {volume} twice"
    :unexplained_defect => "a defect of the kind other needs a detail"
    :empty_set => "no copy belongs to it"
    :flawed_copy(id) => "its copy {id} is held back"
    :sold_copy(id) => "its copy {id} is sold"
    :several_sellers => "its copies have different sellers"
    :not_one_work => "it and its copies need the same volume_count, of 2 or more"
    :different_works(first, other) =>
      "its copies {first} and {other} differ in their authors or in their editions' titles"
  }
}

pub fn Offer.seller(self) -> Line { @books[0].seller }

// A set is only as good as its worst volume.
pub fn Offer.grade(self) -> Grade {
  claim every book in @books { result.quality <= book.grade.quality }
  claim any book in @books { result == book.grade }

  worst = @books.min_by(book => book.grade.quality) else panic("an offer has a copy")
  worst.grade
}

// Only a one-volume work is assumed to be all there.
pub fn Offer.volumes(self) -> List<Positive> {
  claim every volume in 1..=@volume_count { result.has(volume) == not @is_without(volume) }

  if @volume_count == 1 { [1] } else { @books.flat_map(book => book.volumes) }
}

// The work has several volumes, and none of the offer's copies is this one.
pub spec fn Offer.is_without(self, volume: Int) -> Bool {
  @volume_count > 1
    and 1 <= volume <= @volume_count
    and every book in @books { not book.volumes.has(volume) }
}

pub spec fn Offer.is_short_of_volumes(self) -> Bool {
  any volume: Int { @is_without(volume) }
}

pub spec fn Offer.is_short_of_pages(self) -> Bool {
  any book in @books {
    any defect in book.defects { defect.kind is :missing_pages }
  }
}

pub fn Offer.missing_volumes(self) -> List<Run> {
  claim every volume: Int { volumes.includes(result, volume) == @is_without(volume) }
  claim result.is_empty() == not @is_short_of_volumes()

  gaps = volumes.missing(@volumes(), @volume_count)
  prove if gaps.size > 0 {
    volumes.includes(gaps, gaps[0].first) and @is_without(gaps[0].first)
  }

  gaps
}

pub fn Offer.lacks_pages(self) -> Bool {
  claim result == @is_short_of_pages()

  @books.any(book => book.defects.any(defect => defect.kind is :missing_pages))
}

// The copy, its edition or its set says that the work has this many volumes.
pub spec fn is_stated_count(count: Int, book: Book, stock: Stock) -> Bool {
  states_count(book.details.value, count)
    or (any edition in stock.editions {
      edition.id == book.edition and states_count(edition.details.value, count)
    })
    or (any set in stock.sets {
      book.set == set.id and states_count(set.details.value, count)
    })
}

spec fn states_count(known: Details, count: Int) -> Bool {
  known.volume_count is some(stated) and stated == count
}

// A work has the highest count of volumes that's stated for it, and no copy has a volume beyond
// that. Only a copy that names no volume can do without a stated count.
pub spec fn is_volume_count(count: Int, book: Book, stock: Stock) -> Bool {
  (is_stated_count(count, book, stock) or count == 1 and book.volumes.is_empty())
    and (every volume in book.volumes { volume <= count })
    and has_no_count_above(count, book, stock)
}

spec fn has_no_count_above(count: Int, book: Book, stock: Stock) -> Bool {
  every other: Int {
    if is_stated_count(other, book, stock) { other <= count }
  }
}

// The other copy gives the work no more volumes than the offer does. If the offer passes for the
// whole work, the other copy has no further volume either.
spec fn Offer.allows_for(self, other: Book, stock: Stock) -> Bool {
  has_no_count_above(@volume_count, other, stock)
    and (@is_short_of_volumes() or every volume in other.volumes { volume <= @volume_count })
}

spec fn is_part_of(book: Book, work: Work, stock: Stock) -> Bool {
  any edition in stock.editions {
    edition.id == book.edition
      and work.title == (edition.details.value.title else book.details.value.title)
      and work.authors == (book.details.value.authors else edition.details.value.authors else [])
  }
}

spec fn is_of_year(book: Book, year: Int, stock: Stock) -> Bool {
  any edition in stock.editions {
    edition.id == book.edition
      and (book.details.value.year else edition.details.value.year) is some(known)
      and known == year
  }
}

// The seller gave the copy this printing, or else an edition did that isn't of another year.
spec fn is_of_printing(book: Book, printing: Positive, stock: Stock) -> Bool {
  own = book.details.value
  if own.printing is some(given) { return given == printing }
  any edition in stock.editions {
    edition.id == book.edition
      and edition.details.value.printing == printing
      and if edition.details.value.year is some(year) { is_of_year(book, year, stock) }
  }
}

// The seller gave the set this printing, or else all its copies have it, and they aren't all of one
// year that's not the set's.
spec fn is_printing_of_set(printing: Positive, own: Details, books: [Book], stock: Stock) -> Bool {
  if own.printing is some(given) { return given == printing }
  (every book in books { is_of_printing(book, printing, stock) }) and every year: Int {
    if own.year is some(given) and given != year {
      any book in books { not is_of_year(book, year, stock) }
    }
  }
}

// What the rules for printings and mismatches need to know of a copy's details, as inherited.
spec fn are_inherited(known: Details, book: Book, stock: Stock) -> Bool {
  (if known.printing is some(printing) { is_of_printing(book, printing, stock) })
    and every year: Int {
      if is_of_year(book, year, stock) { known.year is some(given) and given == year }
    }
    and every kind: Mismatch {
      every text: Line {
        if has_detail(book, kind, text, stock) { known.text_of(kind) == text }
      }
    }
}

// The copy has this publisher, translator or language, of its own or from its edition.
spec fn has_detail(book: Book, kind: Mismatch, text: Line, stock: Stock) -> Bool {
  any edition in stock.editions {
    own = book.details.value
    parent = edition.details.value
    edition.id == book.edition
      and text == match kind {
        :publisher => own.publisher else parent.publisher
        :translator => own.translator else parent.translator
        :language => own.language else parent.language
      }
  }
}

// No two of the copies differ in this detail.
spec fn all_match(books: [Book], kind: Mismatch, stock: Stock) -> Bool {
  every book in books {
    every other in books {
      every text: Line {
        every other_text: Line {
          if has_detail(book, kind, text, stock) and has_detail(other, kind, other_text, stock) {
            text == other_text
          }
        }
      }
    }
  }
}

spec fn Offer.has_all_mismatches(self, stock: Stock) -> Bool {
  every kind: Mismatch { @mismatches.has(kind) or all_match(@books, kind, stock) }
}

// The offer is of just this copy, with the grade, defects and volumes that its seller gave. Nothing
// else in its set shows that it lacks more.
pub spec fn Offer.is_of_copy(self, book: Book, stock: Stock) -> Bool {
  @id == book.id
    and identical(@books, [book])
    and book.price == @price
    and is_volume_count(@volume_count, book, stock)
    and (if @details.printing is some(printing) { is_of_printing(book, printing, stock) })
    and every other in stock.copies {
      if book.set is not none and other.set == book.set { @allows_for(other, stock) }
    }
}

// The offer is of all the copies that name this set and no others, each once and as its seller gave
// it. They're volumes of one work.
pub spec fn Offer.is_of_set(self, set: BookSet, stock: Stock) -> Bool {
  @id == set.id
    and is_permutation(@books, stock.copies.filter(book => book.set == set.id))
    and @price == set.price
    and @is_one_work(stock)
    and @has_printing_of(set, stock)
    and @has_all_mismatches(stock)
}

spec fn Offer.has_printing_of(self, set: BookSet, stock: Stock) -> Bool {
  if @details.printing is some(printing) {
    is_printing_of_set(printing, set.details.value, @books, stock)
  }
}

pub spec fn Offer.is_one_work(self, stock: Stock) -> Bool {
  any work: Work {
    every book in @books {
      is_part_of(book, work, stock) and is_volume_count(@volume_count, book, stock)
    }
  }
}

pub spec fn Offer.is_unsold(self, sold: Sales) -> Bool {
  every book in @books { not sold.sells_copy(book) }
}

// Each copy and each set has one item, in the stock's order, which says whether it's sold.
pub spec fn Items.are_of(self, stock: Stock, sold: Sales) -> Bool {
  @copies.size == stock.copies.size
    and @sets.size == stock.sets.size
    and (every at, item in @copies {
      item.label.id == stock.copies[at].id
        and (item.outcome is :sold) == sold.sells_copy(stock.copies[at])
        and if item.outcome is :ready(offer) { offer.is_of_copy(stock.copies[at], stock) }
    })
    and every at, item in @sets {
      item.label.id == stock.sets[at].id
        and (item.outcome is :sold) == sold.sells_set(stock.sets[at], stock)
        and if item.outcome is :ready(offer) {
          offer.is_of_set(stock.sets[at], stock) and offer.is_unsold(sold)
        }
    }
}

pub fn items(stock: Stock, sold: Sales) -> Items {
  proved require stock.has_distinct_ids()
  claim result.are_of(stock, sold)

  index = Index {
    editions: Map.of(stock.editions, edition => (edition.id, edition.details.value)),
    sets: Map.of(stock.sets, set => (set.id, set.details.value)),
  }

  prove index.is_of(stock)
  members = stock.copies.group_by(book => book.set)
  prove every set in stock.sets {
    identical(members.get(set.id) else [], stock.copies.filter(book => book.set == set.id))
  }

  // Sold copies count too, since they still show how many volumes the work has.
  extents = Map.of(stock.sets, set => (set.id, index.extent_of(members.get(set.id) else [])))
  prove are_extents_of(extents, stock)

  Items {
    sets: stock.sets.map(set => index.set_item(set, members.get(set.id) else [], sold)),
    copies: stock.copies.map(book => index.copy_item(book, extents, sold)),
  }
}

type Index { editions: Map<Id, Details>, sets: Map<Id, Details> }

spec fn Index.is_of(self, stock: Stock) -> Bool {
  (every edition in stock.editions { @editions.get(edition.id) == edition.details.value })
    and (every id, _ in @editions {
      any edition in stock.editions { edition.id == id }
    })
    and every set in stock.sets { @sets.get(set.id) == set.details.value }
}

fn Index.details_of(self, book: Book) -> Details {
  claim every stock: Stock {
    if @is_of(stock) { are_inherited(result, book, stock) }
  }

  if @editions.get(book.edition) is some(edition) {
    book.details.value.inherit(edition)
  } else {
    book.details.value
  }
}

fn Index.details_of_set(self, set: BookSet, books: [Book]) -> Details {
  claim every stock: Stock {
    if @is_of(stock) and result.printing is some(printing) {
      is_printing_of_set(printing, set.details.value, books, stock)
    }
  }

  set.details.value.inherit(details.in_common(books.map(book => @details_of(book))))
}

fn Index.mismatches_of(self, books: [Book]) -> List<Mismatch> {
  claim every stock: Stock {
    every kind: Mismatch {
      if @is_of(stock) { result.has(kind) or all_match(books, kind, stock) }
    }
  }

  details.mismatches(books.map(book => @details_of(book)))
}

// The edition's title comes first, since the copy's own may be that of one volume.
fn Index.work_of(self, book: Book) -> Work {
  known = @details_of(book)
  Work {
    title: @editions.get(book.edition)?.title else known.title,
    authors: known.authors else [],
  }
}

spec fn Extent.covers(self, book: Book, stock: Stock) -> Bool {
  has_no_count_above(@volume_count, book, stock)
    and every volume in book.volumes { volume <= @last_volume }
}

spec fn are_extents_of(extents: Map<Id, Extent>, stock: Stock) -> Bool {
  every book in stock.copies {
    if book.set is some(id) and extents.get(id) is some(extent) { extent.covers(book, stock) }
  }
}

fn Index.extent_of(self, books: [Book]) -> Extent {
  claim every stock: Stock {
    if @is_of(stock) {
      every book in books { result.covers(book, stock) }
    }
  }

  Extent {
    volume_count: books.map(book => @highest_count(book)).max() else 1,
    last_volume: books.flat_map(book => book.volumes).max() else 1,
  }
}

fn Index.highest_count(self, book: Book) -> Positive {
  claim every stock: Stock {
    if @is_of(stock) { has_no_count_above(result, book, stock) }
  }

  own = book.details.value.volume_count else 1
  of_edition = @editions.get(book.edition)?.volume_count else 1
  of_set = if book.set is some(id) { @sets.get(id)?.volume_count else 1 } else { 1 }
  max(own, max(of_edition, of_set))
}

fn Index.copy_item(self, book: Book, extents: Map<Id, Extent>, sold: Sales) -> Item {
  claim result.label.id == book.id
  claim (result.outcome is :sold) == sold.sells_copy(book)
  claim every stock: Stock {
    if @is_of(stock) and are_extents_of(extents, stock) and result.outcome is :ready(offer) {
      offer.is_of_copy(book, stock)
    }
  }

  known = @details_of(book)
  label = Label { id: book.id, seller: book.seller, title: known.title }
  if sold.has_copy(book) { return Item { label, outcome: :sold } }

  offer = @offer_alone(book, known, extents) catch problem {
    return Item { label, outcome: :flawed(problem) }
  }

  Item { label, outcome: :ready(offer) }
}

fn Index.set_item(self, set: BookSet, books: [Book], sold: Sales) -> Item {
  claim result.label.id == set.id
  claim (result.outcome is :sold) == sold.has_set(set, books)
  claim if result.outcome is :ready(offer) { offer.is_unsold(sold) }
  claim if result.outcome is :ready(offer) {
    is_permutation(offer.books, books) and offer.price == set.price and every stock: Stock {
      if @is_of(stock) {
        offer.is_one_work(stock)
          and offer.has_printing_of(set, stock)
          and offer.has_all_mismatches(stock)
      }
    }
  }

  known = @details_of_set(set, books)
  label = Label { id: set.id, seller: books.first()?.seller, title: known.title }
  if sold.has_set(set, books) { return Item { label, outcome: :sold } }
  if books.first_where(book => sold.has_copy(book)) is some(gone) {
    return Item { label, outcome: :flawed(:sold_copy(gone.id)) }
  }

  offer = @offer_together(set, books, known) catch problem {
    return Item { label, outcome: :flawed(problem) }
  }

  Item { label, outcome: :ready(offer) }
}

// A copy in a set is only for sale alone if its seller gave it a price.
fn Index.offer_alone(self, book: Book, known: Details, extents: Map<Id, Extent>) -> Offer {
  @check_copy(book)
  title = known.title else fail Problem.no_title
  price = book.price
    else fail if book.set is some(id) { Problem.only_in_set(id) } else { Problem.no_price }
  offer = Offer {
    id: book.id,
    title,
    details: known,
    price,
    books: [book],
    volume_count: known.volume_count else 1,
  }

  if book.set is some(id) { check_against_set(offer, extents[id]) }
  offer
}

fn check_against_set(offer: Offer, set: Extent) {
  claim every stock: Stock {
    every other: Book {
      if succeeds and set.covers(other, stock) { offer.allows_for(other, stock) }
    }
  }

  if set.volume_count > offer.volume_count { fail Problem.more_volumes_in_set(set.volume_count) }

  // A volume beyond the count may just be mistyped, so it only stops a copy that has no warning.
  if set.last_volume > offer.volume_count and offer.missing_volumes().is_empty() {
    fail Problem.more_volumes_in_set(set.last_volume)
  }
}

fn Index.offer_together(self, set: BookSet, books: [Book], known: Details) -> Offer {
  claim if succeeds {
    result.id == set.id and result.price == set.price and is_permutation(result.books, books)
  }

  claim if succeeds { result.details == known }

  claim every stock: Stock {
    if succeeds and @is_of(stock) {
      result.is_one_work(stock) and result.has_all_mismatches(stock)
    }
  }

  if books.is_empty() { fail Problem.empty_set }

  for book in books {
    @check_copy(book) catch _ { fail Problem.flawed_copy(book.id) }
  }

  if books.any(book => book.seller != books[0].seller) { fail Problem.several_sellers }

  volume_count = known.volume_count else fail Problem.not_one_work
  if volume_count < 2 or books.any(book => @details_of(book).volume_count != volume_count) {
    fail Problem.not_one_work
  }

  // A volume of another work would fill the place of one that's missing.
  work = @work_of(books[0])
  if books.first_where(book => @work_of(book) != work) is some(other) {
    fail Problem.different_works(books[0].id, other.id)
  }

  check_no_repeats(books.flat_map(book => book.volumes))
  title = known.title else fail Problem.no_title
  mismatches = @mismatches_of(books)
  in_order = books.sorted_by(book => book.volumes.min() else panic("a checked copy has a volume"))
  prove every stock: Stock {
    every book in in_order {
      if @is_of(stock) {
        is_part_of(book, work, stock) and is_volume_count(volume_count, book, stock)
      }
    }
  }

  Offer {
    id: set.id,
    title,
    details: known,
    price: set.price,
    books: in_order,
    volume_count,
    mismatches,
  }
}

fn Index.check_copy(self, book: Book) {
  claim every stock: Stock {
    if succeeds and @is_of(stock) {
      is_part_of(book, @work_of(book), stock)
        and is_volume_count(@details_of(book).volume_count else 1, book, stock)
    }
  }

  if not @editions.has(book.edition) { fail Problem.unknown_edition(book.edition) }
  if book.set is some(id) and not @sets.has(id) { fail Problem.unknown_set(id) }
  if book.defects.any(defect => defect.kind is :other and defect.detail is none) {
    fail Problem.unexplained_defect
  }

  // With a lower count, a part of the work would pass for the whole.
  stated = @details_of(book).volume_count
  volume_count = @highest_count(book)
  if (stated else 1) < volume_count { fail Problem.volume_count_too_low(volume_count) }

  if book.volumes.is_empty() and volume_count > 1 { fail Problem.volumes_unstated }
  if book.volumes.first_where(volume => volume > volume_count) is some(volume) {
    fail Problem.no_such_volume(volume)
  }

  if stated is none and not book.volumes.is_empty() { fail Problem.volume_count_unstated }
  check_no_repeats(book.volumes)
}

fn check_no_repeats(numbers: [Positive]) {
  ascending = numbers.sorted()
  for at in 1..ascending.size {
    if ascending[at] == ascending[at - 1] { fail Problem.repeated_volume(ascending[at]) }
  }
}
