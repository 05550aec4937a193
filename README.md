# sahaf

Writes secondhand book listings for several outlets, from one description of each copy. It fits titles to each outlet's limit, and translates condition grades without hiding a copy's faults.

    stet build
    tmp/main example/stock.json example/outlets.json --out tmp/listings

| It writes | Which is |
|-|-|
| feeds/NAME.csv or feeds/NAME.json | an outlet's feed, in Turkish |
| catalog.html | a catalog to print from a browser, by title in Turkish alphabetical order |
| held-back.csv | each copy and set that an outlet doesn't get, and why, with semicolons for a Turkish spreadsheet |
| changes/NAME.csv or changes/NAME.json | with `--since`, what to withdraw, update and add at an outlet |

It exits with 0 even if copies are held back, with 2 if an input is refused, in which case nothing is written, and with 3 if one of its files can't be written. If only its summary can't be printed, it exits with 101, or 141 for a closed pipe.

## A seller's daily round
On the first day, write the feeds and upload them whole:

    tmp/main example/stock.json example/outlets.json --out tmp/mon

When a copy or a set sells, leave it in the stock, and add its id to a file of sales. Then write to a new folder, and name the one that you last uploaded:

    echo K5 >> tmp/sold.txt
    tmp/main example/stock.json example/outlets.json --sold tmp/sold.txt --since tmp/mon --out tmp/tue

K5 was a volume of the set T1, so pazar has to withdraw T1, and can add its volume K4 alone:

    pazar: 4 listings; 1 copy and 1 set held back; 1 to withdraw, 0 to update, 1 to add
    vitrin: 2 listings; 3 copies and 1 set held back; 0 to withdraw, 0 to update, 0 to add
    1 copy sold

Apply each file in tmp/tue/changes at its outlet, from the top down. Once they're all applied, the next run is `--since tmp/tue`. If you applied none, it's still `--since tmp/mon`, with a new `--out` or with tmp/tue deleted. Either option also works alone. A repeated `--since` or `--out` stops the run.

Two mistakes get no warning. If you forget `--sold`, every sold copy goes back on sale. And if an old feed is missing or shortened, or `--since` is older than your last upload, withdrawals are lost.

**`--sold FILE`** has every sale so far, in UTF-8, with one id on a line. Repeat it for several files, which count as if their lines were in one.
- Selling a set sells all its copies. What's sold is in no feed, nor in the catalog or held-back.csv.
- With `--since`, the run stops if a line names a set, and an outlet's old feed lists that set with a copy that's in the stock and unsold. Say that you took K4 out of T1, but T1 sold before you uploaded again. Add K4 to the sales or, if you still have it, record K5 and K6 in place of T1. **Without `--since`, a set's sale goes by today's stock alone,** so K4 would go on sale.
- A set with only some copies sold is held back, and its other copies are offered alone if they have prices.
- A copy that's sold more than once, by its own id or its set's, is named on standard error.
- An id that isn't in the stock stops the run. If you clear out a sold volume along with its line, its set goes back on sale without it, so reprice the set first.

**`--since FOLDER`** is only read. A file of changes is in its feed's form, with a first field `action`.
- `withdraw` rows come first, and give the old listing. Then `update` and `add` rows give the new one. A listing whose `copies` differ is withdrawn and added.
- An old feed may be in either format. If an outlet has none, everything is added.
- The run stops if FOLDER has no feeds folder or is the `--out` folder. So it does if an outlet has old feeds in both formats, or one that can't be read, isn't in a feed's form, or has an id or a copy twice.
- The run also stops if `--out` already has a feeds folder, which may be the only record of what an outlet has. If you uploaded that folder, use it as `--since`, and otherwise delete it. Without `--since`, a run replaces its files.
- An old feed that belongs to no outlet is named on standard error, and its listings are yours to withdraw. A file in changes/ that the run didn't write is named too, so don't upload it.

## The stock
See [example/stock.json](example/stock.json). It has three lists, and every entry has an `id` of one word. A copy's `edition` and `set` match an id however their accents were typed, but not in another case. A feed gives each id as its own entry spells it.

- **`editions`** have any of these details: `title`, `subtitle`, `authors` (a list), `translator`, `publisher`, `year`, `printing`, `isbn`, `language`, `binding`, `pages`, `category` (such as `Edebiyat/Roman`) and `volume_count`.
- **`copies`** have a `seller`, an `edition` and a `grade`: `new`, `like_new`, `very_good`, `good`, `fair` or `poor`. A copy inherits its edition's details, and may override any, but it's held back if its `volume_count` is lower than its edition's or its set's. If its own `year` differs from its edition's, it doesn't inherit the `printing`, which is then unknown unless it gives one. It may also have:
  - `price`, in lira, such as `18500` or `18.50`. A copy's or a set's price with more than two digits after the point, such as `18.500`, stops the run. A copy in a set is only ever offered alone if it has one.
  - `volumes`, such as `[2]`, which it needs if the work has several, and `set`. A copy that names its volumes needs a `volume_count`, of its own or from its edition.
  - `defects`, each with a `kind` and perhaps a `detail`. The kinds are `missing_pages`, `torn_pages`, `loose_binding`, `water_damage`, `stains`, `foxing`, `underlining`, `writing`, `library_stamp`, `cover_wear`, `missing_jacket` and `other`, which needs its detail.
  - `signatures`, each `by` the `author`, `translator` or `illustrator`, and perhaps inscribed `to` someone.
  - `note`. It's left out where there's no room, so faults belong in `defects`.
- **`sets`** have a `price`. A set's copies are volumes of one work: they have the same authors and `volume_count`, and their editions have the same title. A set inherits the details that all its copies agree on, apart from `pages`, and may override any but `volume_count`. If they agree on a `year` and the set's own differs, it doesn't inherit their `printing`. Its grade is its worst copy's.

If two of a set's copies have different publishers, translators or languages, as inherited, its faults end with `Ciltlerin yayınevi farklı.`, `Ciltlerin çevirmeni farklı.` and `Ciltlerin dili farklı.`, whichever apply. The catalog shows them, and an outlet with no room for them doesn't get the set. The set's own details can't remove them, and they don't change its title or grade. This has limits:
- Texts are compared exactly, once their spaces and accents are tidied, so "Can" and "Can Yayınları" count as two publishers.
- A copy that lacks the detail is passed over, so a mix that the seller didn't enter goes unmentioned.
- Nothing else is compared. Volumes of different years, printings or bindings make a plain set.

## The outlets
See [example/outlets.json](example/outlets.json). Each outlet has:

- `name`, and `format`: `csv` or `json`.
- `grades`: each `label`, with the grade that it promises `at_least`. A copy gets the best label whose promise it keeps.
- `limits`: on the `title`, and perhaps the `description`, `author`, `translator` and `publisher`. Their `unit` is `characters`, the default, or `bytes`.
- `categories`, from the marketplace's to its own, or a `default_category`, or both. A category that isn't there goes where its parent does.
- Optionally, `required`: any of `author`, `translator`, `publisher`, `year`, `printing`, `isbn`, `language`, `binding` and `pages`.
- Optionally, `title_case` (`as_written`, `upper` or `title`) and `"takes_sets": false`.
- Optionally, `banned_words`, such as `["WhatsApp", "kargo"]`. An entry that isn't exactly one word stops the run.

## Banned words
Each sentence that has one of an outlet's `banned_words` is left out of that outlet's descriptions, whether you or the program wrote the word. A seller's note counts as one sentence. The others may use the room, and a description may end up empty. Titles, the other fields and the catalog keep the word.

- A word is a whole run of letters and digits, so "kargo" is found in "Kargo'ya" and "kargo/posta".
- Words match in any case, by Turkish rules, and however their accents were typed. So "indirim" matches "İNDİRİM".
- **Each suffixed form or other spelling needs its own entry.** "kargo" doesn't ban "kargosu", nor "indirim" "INDIRIM", nor "ödeme" "odeme".
- **A fault is never left out.** If its sentence has a banned word, the copy or set is held back from that outlet, and held-back.csv names the word. If it's in a defect's `detail`, reword that. The program's own words count too, so banning "eksik" holds back everything with missing pages, volumes or jacket.

## How a title is fitted
A title always has its volume, and ends with a warning such as `(EKSİK SAYFA)` if pages or volumes are missing. Room that's left after the book's own title goes to the author, the author's signature, a first printing, the subtitle, the publisher and the year, in that order. Each of those is abbreviated before it's dropped. Only as a last resort does the book's own title lose words from its end, and then it shows `…`.

    Saatleri Ayarlama Enstitüsü - Ahmet Hamdi Tanpınar - İmzalı - 1. Baskı - Remzi Kitabevi - 1961
    Saatleri Ayarlama Enst. - A. H. Tanpınar - İmzalı

"C.", "Tk." and "Bs." are only used in the volume and the printing that the program adds, so "Cilt Bakımı" stays whole.

An author's or translator's given names may become initials, in the title and in their own field, but the surname stays whole. That's a person's last word that has no full stop, isn't a single letter, and isn't "fils" or "père" in any case by Turkish rules. So "Halil İnalcık v.d." can become "H. İnalcık v.d.", and "Tanpınar A. H." is whole or left out. Nothing else tells a surname, so "Ahmet Mithat Efendi" still becomes "A. M. Efendi".

An author or translator is shown whole or not at all, in the title and in its own field, if its last word is Kurumu, Bakanlığı, Başkanlığı, Müdürlüğü, Üniversitesi, Enstitüsü, Belediyesi, Vakfı or Derneği, in any case by Turkish rules. Nothing else tells an institution from a person. So "Türk Hava Yolları" can still become "T. H. Yolları", and "Türk Dil Kurumu (haz.)" can become "T. D. Kurumu (haz.)". Only the last word of the whole text counts, even if it names several translators.

Title case lowers capitals only in a text that's all capitals. There, three or more letters after a hyphen start with a capital, and a word of just I, V, X and L stays as a Roman numeral: "Türkçe-İngilizce", "Kitab-ül Hiyel", "Belleten XLII". It goes by the letters and not their meaning, so it has limits:
- After a hyphen, a long suffix gets a capital, as in "1950-Ler", and a short word doesn't, as in "Kuzey-su". A dash isn't a hyphen.
- C, D and M don't count, so "XCII" becomes "Xcıı". Nor is a numeral checked, so "ILI" stays in capitals.

## What's proved, and what's tested
The proofs start from the stock, the outlets, the sales and the old feeds as they've been read. They end at the rows that the command hands over to be written as CSV, JSON or HTML. `Feed.is_true_to`, in [src/feeds.stet](src/feeds.stet), is the place to start reading them.

The rules below leave out two things, which are only tested:
- **That what can be listed is listed.** Holding a copy back, or leaving it out of the catalog as not fit for sale, never breaks a proved rule.
- **That a listing inherits the right title, authors and other details.** The rules for titles take those as given.

Proved, for every feed:
- **Nothing vanishes or is offered twice.** Each unsold copy is in just one listing, alone or in a set, or else is held back once. Each unsold set is listed once or held back once.
- **What's sold isn't offered.** A sold copy is in no listing, alone or in a set, and isn't held back. Nor is a sold set.
- **A listing has the seller's copies and price.** It's of one copy, or of all the copies that name a set and no others. The rules below go by the `grade`, `defects` and `volumes` that the seller gave them, so they don't cover a fault that's only in a `note`.
- **No grade is improved.** A listing's grade is on the outlet's scale, and promises no more than any of its copies has.
- **Missing volumes are counted from the highest `volume_count`** that the copy, its edition or its set gives. If there's none, and the copy names no volume, it's taken to be the whole work.
- **A copy that's offered alone agrees with the rest of its set,** sold or not. None of them gives the work more volumes. If it's offered as the whole work, none of them is a further volume. Copies outside its set aren't consulted.
- **A listed set's copies have the same authors, and their editions the same title.** Nothing else tells works apart.
- **Every fault is disclosed.** A title ends with the warning whenever pages or volumes are missing. A description names the missing volumes, and each defect with its detail and, among several copies, its volume. It also says if a set's copies differ in publisher, translator or language. That the faults come first, and that none is made up, is only tested.
- **No description has a word that its outlet bans.** Which characters make up a word, and that words match in any case and however their accents were typed, are only tested.
- **No copy takes its `printing` from an edition of another year.** It has the one that its seller gave it, or its edition's, or none.
- **A set inherits a `printing` only if all its copies have it,** and not if they're all of one year and the set gives another. So a set that says 1987 can still inherit the printing of volumes from 1955 and 1956.
- **A title fits its limit in whole words.** Each word is whole, or is its entry in the list of abbreviations, an author's initial or `…`. The title starts with the first word of the book's own, or its abbreviation, and gives its volumes, which it calls a "Takım" only if none is missing. "İmzalı" is added only if the author signed one of its copies, and "1. Baskı" only if its `printing`, as inherited, is 1.
- **A change of case keeps every letter.** A dotted İ or i stays dotted, and a dotless I or ı stays dotless.

Proved, for the function that writes a description (`ban_spares_the_rest`, in [src/descriptions.stet](src/descriptions.stet)): banning words that a description doesn't have leaves it exactly as it was. That a feed then gets that very text is only tested.

Proved, for the catalog's list of entries: it has each set that's for sale once, each copy that's for sale outside those sets once, and nothing else. No entry has a sold copy. The list is sorted by title, but that the order is the Turkish alphabet's is only tested. So is all that the page shows, including its grades, faults and prices.

Proved, for each outlet's changes (`lead_safely`, in [src/changes.stet](src/changes.stet), and `Sales.sells_sets_as_listed`, in [src/sales.stet](src/sales.stet)), provided that the old feed is what the outlet really has:
- **They end at the new feed.** Applied to the old feed, they give exactly the new one's listings, and touch none that's unchanged.
- **They're safe row by row.** No row puts up a copy that another listing is offering at that step. A withdrawal gives a listing that's there, an update replaces one with the same copies, and an addition's id is free.
- **They don't put a sold set's volume on sale.** If a line of the sales names a set, each copy that the old feed lists in it is sold or no longer in the stock, however the ids' accents were typed. Otherwise no changes are written. That the run is refused only then is only tested.

Only tested:
- reading the files, which includes refusing a price with a third digit after the point or a banned word that isn't one word, tidying their text, and writing the feeds, held-back.csv and the catalog's page;
- that retyping the accents in a copy's `set` or `edition` changes no listing;
- that every line of every file of sales counts;
- reading the sales and the old feeds, finding an outlet's old feed, writing the changes, and their exact order;
- the summary, the warnings and the refusals, that the `--since` folder is left as it was, and that a run with `--since` never overwrites a feed;
- a listing's seller, and that a printing is inherited where it should be;
- the reason that's given for holding something back;
- the order of the faults, that a set whose volumes match isn't said to be mixed, and all else that a description says, such as the printing;
- that a set has one seller, and no offer has a volume twice;
- which words and sentences are preferred when room is short, that a title's words keep their order and `…` marks those that it lost, and that a surname never becomes an initial;
- that "C.", "Tk." and "Bs." don't replace a seller's own words, and that an institution is shown whole or not at all;
- that a ban leaves titles, the other fields and the catalog as they were;
- which letters get capitals, and the catalog's ties;
- categories, required fields, and the limits of a listing's fields other than its title.

A script checks the rules again on the files written for some 16,000 random copies, on a second day's sales and changes, and on a third day's banned words. A run on 325,000 copies and three outlets took 12 to 21 seconds and 1.9 GB, with or without `--sold` and `--since`. With 5,000 banned words at each outlet, it took 20 to 24 seconds.
