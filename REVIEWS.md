# Reviews

## 2027-01-08, of 2144f5a

### What was tried
All of it on the built program:
- Odd prices, repeated and misspelled fields, the highest volume number, real authors' names, title case, the catalog's order, and sets whose volumes disagree.
- Files that are cut short, empty, linked or piped, the program's output as its input, one output folder inside another, repeated options, and 30 pairs of runs at once into one folder.
- 300 random stocks of awkward text, with random limits, taken from JSON to CSV and back by `--since`, and then with banned words. No limit was passed, no banned word got through, no other description changed, and the changes led to the new feed.
- 200,000 copies in 100,000 sets, with sales, an old feed and 50,000 banned words, which took 7 seconds.

Nothing broke SPEC.md's rules on grades, missing pages and volumes, title limits, the I's dot or offering a copy twice.

### Bugs, worst first
1. **With two `--sold` files, the first is ignored, and its copies go back on sale.**

       echo K1 > tmp/a.txt; echo K3 > tmp/b.txt
       tmp/main example/stock.json example/outlets.json --sold tmp/a.txt --out tmp/mon
       tmp/main example/stock.json example/outlets.json --sold tmp/a.txt --sold tmp/b.txt --since tmp/mon --out tmp/tue

   - Right: count both files, or refuse the run. README.md describes one file, but the program was told that K1 is sold, and by rule 11 in NOTES.md it mustn't be offered.
   - Seen: exit 0, `1 copy sold`, and no warning. K1 is in both feeds and the catalog, and both files of changes say to `add` it.

2. **A surname can become an initial, so that no name is left.** Give an edition one of these authors, and an outlet an `author` limit one below its length. A tight title shows the same.

   | Author | Right | Seen |
   |-|-|-|
   | Halil İnalcık v.d. | H. İnalcık v.d., as with "vd." | H. İ. v.d. |
   | Mehmet Kaplan haz. | M. Kaplan haz., as with "(haz.)" | M. K. haz. |
   | Alexandre Dumas fils | A. Dumas fils, as with "Jr." | A. D. fils |
   | Tanpınar A. H. | whole, or left out | T. A. H. |
   | Tarık Dursun K. | T. Dursun K., or left out | T. D. K. |

   NOTES.md says that only given names become initials, and README.md that a surname never does. A buyer can't find or recognize these authors.

3. **Title case garbles some titles that are all capitals.** These are at an outlet with `"title_case": "title"`.

   | Title | Right | Seen | Why |
   |-|-|-|-|
   | BÜTÜN ŞİİRLERİ-I | Bütün Şiirleri-I | Bütün Şiirleri-ı | README.md says that a word of just I, V, X and L stays a numeral, as "-II" does here. |
   | CİLT-I-II | Cilt-I-II | Cilt-ı-II | The same. |
   | TÜRKÇE/İNGİLİZCE SÖZLÜK | Türkçe/İngilizce Sözlük | Türkçe/ingilizce Sözlük | A word loses its capital, which the owner called a bug after a hyphen. So it does in "Nutuk(söylev)" and "Atatürk,inönü,bayar". |
   | DĪVĀN-I HİKMET | Dīvān-ı Hikmet | DĪVĀN-ı Hikmet | NOTES.md spares only numerals and words without vowels. "ВОЙНА И МИР" stays in capitals too. |

### For the owner to decide
Each of these was seen. They follow the written rules, but could hurt a seller or a buyer.

A sold copy can stay on sale, with no warning:
- **A day's command is run again after its changes were applied.** In README.md's round, `--since tmp/mon --out tmp/tue` adds K4. Sell K4 and repeat that command, and it overwrites the record of what was uploaded. Neither that run nor the next day's withdraws K4 from pazar.
- **`--sold` is forgotten.** With `--since` alone, the changes add every sold copy again.
- **An old feed is missing, or is a CSV that's cut short** at the end of a row or inside its last cell. The lost listings aren't withdrawn, even if they're sold, and the unsold ones are added a second time.

Banned words:
- **A banned word in a fault holds the copy back,** where the ticket leaves out the sentence. This is the open question in NOTES.md.
- **A fault that's only in a note goes with the note.** With "kargo" banned, a copy whose note is "Son 10 sayfa eksik. Kargo bedava." is listed with no word of its missing pages. The seller isn't told that the note was dropped.
- **Banning "Instagram" lets "instagram" through,** by the ticket's Turkish rules. "kargo" with an invisible soft hyphen inside gets through too.

A listing can mislead:
- **"1. Baskı".** A set that says 1987, of first printings from 1955 and 1956, has both "1. Baskı" and "1987" in its title. A copy that overrides only its `publisher` keeps its edition's "1. Baskı", year and ISBN.
- **"2 Cilt Takım".** Volume 1 of "Bütün Eserleri: Şiirler" and volume 2 of "Bütün Eserleri: Oyunlar" make a plain complete set, with neither subtitle shown. So do a 1955 hardback and a 1999 paperback.
- **"İmzalı".** A set has it when only one volume is signed, and a short description doesn't say which.
- **A volume passes for the whole work** if it names no volume and its edition has no `volume_count`, even when another copy of that edition is volume 2 of 4.
- **A copy that's graded `new` keeps the outlet's top grade,** even with missing pages, though its title has the warning.

Smaller:
- If one volume's `set` is mistyped, the set is listed without it, marked as short but at its full price.
- A set whose volumes have titles of their own is held back with "it has no title", though their edition has one.
- "Türk Hava Yolları" becomes "T. H. Yolları", and "XCII" "Xcıı", as README.md says. "Ahmet Mithat Efendi" becomes "A. M. Efendi", and "Gabriel García Márquez" "G. G. Márquez".
- The catalog files "ʿAli" under A, but "ʻAli", with the other common sign for an ayn, after Z.

## 2027-01-08, second review, of cb2f3bb

### What was tried
The code is as the first review saw it, so its bugs stand. This one looked elsewhere, on the built program:
- Inheritance, categories, required fields and grade scales, against a model written from README.md, on 400 random stocks with 14,893 listings. Only a set's `pages` differed (bug 3).
- Some 41,000 Unicode characters, each in a title, an author, a seller and a note. They were written as CSV and JSON and read back by `--since`, with no panic, no title over its limit and no false change.
- The reasons in held-back.csv, ids that look like numbers or formulas, values of the wrong type, and title case on text that has small letters.
- Odd folder names, files of sales in other forms, old feeds that were edited or renamed, a file that can't be written, and 30 runs killed while writing. None left a half-written file under its real name.
- 300 outlets, 200,000 copies of one title, and a note of 2 MB, each in under 5 seconds. One set of 2,000 volumes took 0.3 seconds, and one of 20,000 took 42.

The catalog was read as HTML, but not seen in a browser.

### Bugs, worst first
None of these improves a grade, hides a fault or offers a copy twice. For the first three, start from this stock, with example/outlets.json. As it stands, pazar lists the set whole, under "Kitap > Roman".

    {"editions": [{"id": "e", "title": "Sefiller", "volume_count": 2, "pages": 1724, "category": "Edebiyat/Roman"}],
     "sets": [{"id": "Ş1", "price": 900}],
     "copies": [{"id": "K1", "seller": "Ada", "edition": "e", "grade": "good", "set": "Ş1", "volumes": [1]},
                {"id": "K2", "seller": "Ada", "edition": "e", "grade": "good", "set": "Ş1", "volumes": [2]}]}

1. **A copy isn't in its set if the id's accent was typed another way.** Give K2 `"set": "S\u03271"`, which is Ş1 with its cedilla apart, as in text pasted from a Mac's file names.
   - Right: the whole set. By NOTES.md, the two spellings are one id, both in the stock and in a sale, and a set has all the copies that name it (rule 5).
   - Seen: the set is listed at its full 900 lira as "SEFİLLER 1. CİLT (EKSİK CİLT)". K2 is held back with "there's no set Ş1", which looks just like the id that's there. Selling Ş1 leaves K2 unsold. An `edition` that's typed so gives "there's no edition …".

2. **A set loses its category if its volumes write it in different cases.** Give K2 `"category": "edebiyat/roman"`.
   - Right: "Kitap > Roman". NOTES.md says that categories match in any case, and each volume alone would go there.
   - Seen: "Kitap > Diğer", with no warning. An outlet with no `default_category` holds the set back with "it has no category".

3. **A set never inherits `pages`.** Give pazar `"required": ["pages"]`.
   - Right: the set is listed with 1724 pages, since README.md says that a set inherits the details that all its copies agree on. The code leaves `pages` out on purpose, so the owner may prefer to change README.md.
   - Seen: it's held back with "the outlet requires pages, which isn't given", though both copies have it. One copy with `"volumes": [1, 2]` is listed with 1724 pages, and so is volume 1 alone.

4. **Title case gives a capital to a particle or a conjunction that touches punctuation,** even in a title that was written rightly. NOTES.md says that these are lowered in any text, unless they come first. At an outlet with `"title_case": "title"`, each of these should stay as it is:

   | Title | Seen |
   |-|-|
   | Aşk mı, Para mı? | Aşk Mı, Para mı? |
   | Sen de, Ben de | Sen De, Ben de |
   | Olur mu! | Olur Mu! |
   | “Sen de mi?” | “Sen de Mi?” |
   | Dönüşüm (ve Diğer Öyküler) | Dönüşüm (Ve Diğer Öyküler) |

5. **The author Metin And is never abbreviated.** Give "Oyun ve Bügü" that author, and an outlet an `author` limit of 8 and a `title` limit of 22.
   - Right: "M. And" and "Oyun ve Bügü - M. And". README.md and NOTES.md say that an author is abbreviated before being left out.
   - Seen: no author in the field or the title. If `author` is required, the copy is held back.

### For the owner to decide
Each of these was seen. They follow the written rules, but could hurt a seller or a buyer.

A set's sale goes by today's stock, and not by the listing that was sold:
- **A sold copy can go on sale.** Upload the example's feeds, take K4 out of T1 in the stock, and then record T1 as sold, since an outlet still had it. With `--sold` and `--since`, pazar's changes withdraw T1 with the copies `K4 K5 K6`, and then add K4. There's no warning.
- **An unsold copy can vanish.** A volume that's added to T1 after T1 was sold counts as sold, so it's neither listed nor held back.

A listing can mislead:
- **Volumes 3 and 4 of four are titled "2/4 Cilt",** which can be read as volume 2 of 4. Only the description says which are missing.
- **A volume that's only named in the book's own title can be dropped.** At a limit of 35, "Türk Edebiyatı Tarihi Üzerine İncelemeler 2. Cilt" with no `volume_count` becomes "Türk Edeb. Tarihi Üzerine …".
- **A short description can read "Eksik sayfa. 382 sayfa.",** as if 382 pages were missing, when the sentences between those two don't fit.
- **Title case turns "Kayıp Kıta Mu" into "Kayıp Kıta mu",** and "Do Re Mi" into "Do Re mi".

Smaller:
- An outlet with `"takes_sets": false` still gets one copy with `"volumes": [1, 2]`, titled "2 Cilt Takım".
- An outlet's category "Edebiyat/", with a slash at its end, is accepted, but "Edebiyat/Roman" goes past it to the default.
- A copy with no `volume_count` of its own or from its edition can be held back with "volume 2 is beyond the work's volume_count", or "its volume_count is below the 2 of its edition or set". Neither says that the count is missing.
- The catalog files "Əli və Nino" after Z, and "ﬁlozof" too if its "fi" is a ligature, as in text pasted from a PDF. "Șiir", with a comma in place of the cedilla, goes under S.
