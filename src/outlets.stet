// The outlets file, which has each outlet's categories, grades, required fields and limits.
import json { Json }
import ./bans { Banned }
import ./details { Positive }
import ./grades { OutletGrade }
import ./lengths { Limit, Unit }
import ./line { Line }
import ./turkish { Case }

// This names the feed's file, so two names mustn't differ only in a way that a disk ignores.
pub type Name = Text where is_name(it), "has to be small letters from a to z, digits, - and _"

fn is_name(text: Str) -> Bool {
  not text.is_empty() and text.bytes.all(c => c is 'a'..='z' | '0'..='9' | '-' | '_')
}

pub type Format = csv | json

// The fields that a listing only has if they're known.
pub type Field =
  | author
  | translator
  | publisher
  | year
  | printing
  | isbn
  | language
  | binding
  | pages

pub data Limits {
  unit: Unit = :characters,
  title: Positive,
  description: Positive? = none,
  author: Positive? = none,
  translator: Positive? = none,
  publisher: Positive? = none,
}

pub data Outlet is Json {
  name: Name,
  format: Format,
  grades: List<OutletGrade>,
  categories: Map<Text, Line> = Map(),
  default_category: Line? = none,
  required: List<Field> = [],
  limits: Limits,
  title_case: Case = :as_written,
  takes_sets: Bool = true,
  banned_words: Banned = Banned {},
}

pub type Invalid =
  | no_outlets
  | repeated_name(Text)
  | ambiguous_grades(outlet: Text)
  | repeated_category(outlet: Text, category: Text)

Invalid is Shown {
  fn text(self) -> LogLine {
    match self {
      :no_outlets => "there are no outlets"
      :repeated_name(name) => "two outlets are named {name}"
      :ambiguous_grades(outlet) => "two grades of {outlet} have the same label or the same at_least"
      :repeated_category(outlet, category) => "{outlet} has the category {category} twice"
    }
  }
}

pub fn Limits.of(self, max: Positive?) -> Limit? { Limit { max: try max, unit: @unit } }

pub fn Limits.of_title(self) -> Limit { Limit { max: @title, unit: @unit } }

// "Edebiyat/Roman" goes where "Edebiyat" does, unless the outlet has a place for it.
pub fn Outlet.category_for(self, category: Line?) -> Line? {
  known = category else return @default_category
  key = category_key(known.value)
  var path: Str = key
  loop {
    if @categories.get(path) is some(own) { return own }
    (parent, some(_)) = path.cut_last('/') else return @default_category
    path = parent
  }
}

fn category_key(category: Str) -> Text {
  category.split('/').map(name => turkish.lower(Line.read(name)?.value else "")).join("/")
}

// Each label makes just one promise.
pub spec fn Outlet.has_distinct_labels(self) -> Bool { @grades.all_distinct(grade => grade.label) }

pub fn read(source: [u8]) -> List<Outlet> {
  claim if succeeds {
    every outlet in result { outlet.has_distinct_labels() }
  }

  var outlets = json.decode_strict<List<Outlet>>(source), names = Set<Text>()
  if outlets.is_empty() { fail Invalid.no_outlets }

  for edit outlet in outlets {
    if names.has(outlet.name) { fail Invalid.repeated_name(outlet.name) }
    names.add(outlet.name)
    check_grades(outlet)
    outlet.categories = categories_by_key(outlet)
  }

  outlets
}

// A label that made two promises, or a choice between two labels, could improve a grade.
fn check_grades(outlet: Outlet) {
  claim if succeeds { outlet.has_distinct_labels() }

  for at, grade in outlet.grades {
    if outlet.grades[..at].any(
      other => other.label == grade.label or other.at_least == grade.at_least
    ) {
      fail Invalid.ambiguous_grades(outlet.name)
    }
  }
}

fn categories_by_key(outlet: Outlet) -> Map<Text, Line> {
  var by_key = Map<Text, Line>()
  for category, own in outlet.categories {
    key = category_key(category)
    if by_key.has(key) { fail Invalid.repeated_category(outlet.name, category) }
    by_key[key] = own
  }

  by_key
}
