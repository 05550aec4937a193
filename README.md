# sahaf

Writes secondhand book listings for several outlets, from one description of each copy. It fits titles to each outlet's limit, and translates condition grades without hiding a copy's faults.

    stet build
    tmp/main example/stock.json example/outlets.json --out tmp/listings

| It writes | Which is |
|-|-|
| feeds/NAME.csv or feeds/NAME.json | an outlet's feed, in Turkish |
| catalog.html | a catalog to print from a browser, by title in Turkish alphabetical order |
| held-back.csv | each copy and set that an outlet doesn't get, and why, with semicolons for a Turkish spreadsheet |

It exits with 0 even if copies are held back, with 2 if an input is refused, in which case nothing is written, and with 3 if an output can't be written.

## The stock
See [example/stock.json](example/stock.json). It has three lists, and every entry has an `id` of one word.

- **`editions`** have any of these details: `title`, `subtitle`, `authors` (a list), `translator`, `publisher`, `year`, `printing`, `isbn`, `language`, `binding`, `pages`, `category` (such as `Edebiyat/Roman`) and `volume_count`.
- **`copies`** have a `seller`, an `edition` and a `grade`: `new`, `like_new`, `very_good`, `good`, `fair` or `poor`. A copy inherits its edition's details, and may override any, but it's held back if its `volume_count` is lower than its edition's or its set's. It may also have:
  - `price`, in lira. A copy in a set is only ever offered alone if it has one.
  - `volumes`, such as `[2]`, which it needs if the work has several, and `set`.
  - `defects`, each with a `kind` and perhaps a `detail`. The kinds are `missing_pages`, `torn_pages`, `loose_binding`, `water_damage`, `stains`, `foxing`, `underlining`, `writing`, `library_stamp`, `cover_wear`, `missing_jacket` and `other`, which needs its detail.
  - `signatures`, each `by` the `author`, `translator` or `illustrator`, and perhaps inscribed `to` someone.
  - `note`. It's left out where there's no room, so faults belong in `defects`.
- **`sets`** have a `price`. A set's copies are volumes of one work: they have the same authors and `volume_count`, and their editions have the same title. A set inherits the details that all its copies agree on, and may override any but `volume_count`. Its grade is its worst copy's.

## The outlets
See [example/outlets.json](example/outlets.json). Each outlet has:

- `name`, and `format`: `csv` or `json`.
- `grades`: each `label`, with the grade that it promises `at_least`. A copy gets the best label whose promise it keeps.
- `limits`: on the `title`, and perhaps the `description`, `author`, `translator` and `publisher`. Their `unit` is `characters`, the default, or `bytes`.
- `categories`, from the marketplace's to its own, or a `default_category`, or both. A category that isn't there goes where its parent does.
- Optionally, `required`: any of `author`, `translator`, `publisher`, `year`, `printing`, `isbn`, `language`, `binding` and `pages`.
- Optionally, `title_case` (`as_written`, `upper` or `title`) and `"takes_sets": false`.

## How a title is fitted
A title always has its volume, and ends with a warning such as `(EKSİK SAYFA)` if pages or volumes are missing. Room that's left after the book's own title goes to the author, the author's signature, a first printing, the subtitle, the publisher and the year, in that order. Each of those is abbreviated before it's dropped. Only as a last resort does the book's own title lose words from its end, and then it shows `…`.

    Saatleri Ayarlama Enstitüsü - Ahmet Hamdi Tanpınar - İmzalı - 1. Baskı - Remzi Kitabevi - 1961
    Saatleri Ayarlama Enst. - A. H. Tanpınar - İmzalı

## What's proved, and what's tested
Proved, for every feed as it's planned:
- A listing's grade is on the outlet's scale, and promises no more than any of its copies has.
- A title is within its limit. Fitting it only ever keeps whole words, their abbreviations and `…`.
- A title ends with the warning whenever pages or volumes are missing. A description starts with a sentence for the missing volumes and one for each defect. The volumes found missing are exactly those that aren't there.
- No copy is offered both alone and in a set, and every copy is either offered or held back.

It's also proved that changing one letter's case keeps a dotted İ or i dotted, and a dotless I or ı dotless.

Only tested: reading the files, inheriting details, and gathering the copies and volumes that make up each offer; splitting a title into words, the case of whole titles, and which words are preferred; the wording of sentences; categories and required fields; that a copy which can be listed is listed; the catalog and its order; and writing the files. A script checks the rules again on the files written for some 16,000 random copies. A run on 325,000 copies and three outlets took 12 seconds and 1.8 GB.
