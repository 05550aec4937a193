// An offer as one outlet shows it.
import json { Json }
import ./abbreviations
import ./bans
import ./descriptions
import ./details { Details }
import ./given_names
import ./grades
import ./lengths { Limit, is_within }
import ./line { Line }
import ./offers { Offer }
import ./outlets { Field, Outlet }
import ./prices { Price }
import ./stock { Id }
import ./title_words

pub type Filled = Text where not it.is_empty(), "can't be empty"

// A row of a feed. `copies` has the ids of the copies that a buyer gets. No field is a Line, since
// an old feed has to read back as it was written, without being tidied again.
pub data Listing {
  id: Id,
  seller: Filled,
  title: Filled,
  author: Text?,
  translator: Text?,
  publisher: Text?,
  year: Int?,
  printing: Int?,
  isbn: Text?,
  language: Text?,
  binding: Text?,
  pages: Int?,
  category: Filled,
  grade: Filled,
  price: Price,
  description: Text,
  copies: List<Id>,
}

pub Listing is Json

// Why one outlet can't be given an offer.
pub type Refusal =
  | below_scale(grades.Grade)
  | no_category(Line?)
  | title_too_long
  | faults_too_long
  | faults_banned(word: Text)
  | field_unknown(Field)
  | field_too_long(Field)

pub fn Refusal.message(self) -> Text {
  match self {
    :below_scale(grade) => "the outlet has no grade as low as {grade.name}"
    :no_category(some(category)) => "the outlet has no category for {category}"
    :no_category(none) => "it has no category"
    :title_too_long =>
      "its title can't fit without cutting a word or dropping the volume or a warning"
    :faults_too_long => "its faults don't all fit in the description"
    :faults_banned(word) => "its faults have the word {word}, which the outlet bans"
    :field_unknown(field) => "the outlet requires {field.name}, which isn't given"
    :field_too_long(field) => "the outlet requires {field.name}, which doesn't fit"
  }
}

// The label is on the outlet's scale, and promises no more than any of the copies can keep.
spec fn is_fairly_graded(listing: Listing, offer: Offer, outlet: Outlet) -> Bool {
  any step in outlet.grades {
    step.label.value == listing.grade
      and every book in offer.books { step.at_least.quality <= book.grade.quality }
  }
}

// The listing is of this offer, doesn't flatter it, has a title that fits in whole words, and
// discloses its faults in a description that has no banned word.
pub spec fn is_faithful(listing: Listing, offer: Offer, outlet: Outlet) -> Bool {
  listing.id == offer.id
    and listing.copies == offer.books.map(book => book.id)
    and listing.price == offer.price
    and listing.printing == offer.details.printing
    and is_fairly_graded(listing, offer, outlet)
    and is_within(listing.title, Limit { max: outlet.limits.title, unit: outlet.limits.unit })
    and title_words.is_title_of(listing.title, offer)
    and descriptions.discloses(listing.description, offer)
    and not outlet.banned_words.are_in(listing.description)
}

pub fn list(offer: Offer, outlet: Outlet) -> Listing {
  claim if succeeds { is_faithful(result, offer, outlet) }

  limits = outlet.limits
  known = offer.details
  grade =
    grades.translate(offer.grade(), outlet.grades) else fail Refusal.below_scale(offer.grade())
  category = outlet.category_for(known.category) else fail Refusal.no_category(known.category)
  title =
    title_words.fit(offer, outlet.title_case, limits.of_title()) else fail Refusal.title_too_long
  description = descriptions.fit(offer, limits.of(limits.description), outlet.banned_words)
    else fail why_undisclosed(offer, outlet)

  translators: List<Line> = if known.translator is some(name) { [name] } else { [] }
  listing = Listing {
    id: offer.id,
    seller: offer.seller().value,
    title,
    author: fit_names(known.authors else [], limits.of(limits.author)),
    translator: fit_names(translators, limits.of(limits.translator)),
    publisher: fit_publisher(known.publisher, limits.of(limits.publisher)),
    year: known.year,
    printing: known.printing,
    isbn: known.isbn?.value,
    language: known.language?.value,
    binding: known.binding?.value,
    pages: known.pages,
    category: category.value,
    grade: grade.label.value,
    price: offer.price,
    description,
    copies: offer.books.map(book => book.id),
  }

  for field in outlet.required {
    if not is_known(field, known) { fail Refusal.field_unknown(field) }
    if is_left_out(field, listing) { fail Refusal.field_too_long(field) }
  }

  listing
}

fn why_undisclosed(offer: Offer, outlet: Outlet) -> Refusal {
  match bans.first_in(descriptions.disclosure(offer), outlet.banned_words) {
    some(word) => :faults_banned(word)
    none => :faults_too_long
  }
}

fn is_known(field: Field, known: Details) -> Bool {
  match field {
    :author => known.authors is some(authors) and not authors.is_empty()
    :translator => known.translator is not none
    :publisher => known.publisher is not none
    :year => known.year is not none
    :printing => known.printing is not none
    :isbn => known.isbn is not none
    :language => known.language is not none
    :binding => known.binding is not none
    :pages => known.pages is not none
  }
}

fn is_left_out(field: Field, listing: Listing) -> Bool {
  match field {
    :author => listing.author is none
    :translator => listing.translator is none
    :publisher => listing.publisher is none
    :year | :printing | :isbn | :language | :binding | :pages => false  // These have no limits.
  }
}

fn fit_names(names: [Line], limit: Limit?) -> Text? {
  if names.is_empty() { return none }

  short = names.map(name => given_names.short_forms(name.value).map(forms => forms.1).join(" "))
  full_or_short(names.map(name => name.value).join(", "), short.join(", "), limit)
}

fn fit_publisher(publisher: Line?, limit: Limit?) -> Text? {
  name = (try publisher).value
  full_or_short(name, name.words().map(word => abbreviations.of_word(word)).join(" "), limit)
}

fn full_or_short(full: Str, short: Str, limit: Limit?) -> Text? {
  given = limit else return full
  if given.allows(full) { full } else if given.allows(short) { short } else { none }
}
