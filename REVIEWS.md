# Reviews

## 2027-01-08, of 2144f5a

### What was tried
All of it on the built program:
- Odd prices, repeated and misspelled fields, the highest volume number, real authors' names, title case, the catalog's order, and sets whose volumes disagree.
- Files that are cut short, empty, linked or piped, the program's output as its input, one output folder inside another, repeated options, and 30 pairs of runs at once into one folder.
- 300 random stocks of awkward text, with random limits, taken from JSON to CSV and back by `--since`, and then with banned words. No limit was passed, no banned word got through, no other description changed, and the changes led to the new feed.
- 200,000 copies in 100,000 sets, with sales, an old feed and 50,000 banned words, which took 7 seconds.

Nothing broke SPEC.md's rules on grades, missing pages and volumes, title limits, the I's dot or offering a copy twice.

### Bugs, worst first
1. **With two `--sold` files, the first is ignored, and its copies go back on sale.**

       echo K1 > tmp/a.txt; echo K3 > tmp/b.txt
       tmp/main example/stock.json example/outlets.json --sold tmp/a.txt --out tmp/mon
       tmp/main example/stock.json example/outlets.json --sold tmp/a.txt --sold tmp/b.txt --since tmp/mon --out tmp/tue

   - Right: count both files, or refuse the run. README.md describes one file, but the program was told that K1 is sold, and by rule 11 in NOTES.md it mustn't be offered.
   - Seen: exit 0, `1 copy sold`, and no warning. K1 is in both feeds and the catalog, and both files of changes say to `add` it.

2. **A surname can become an initial, so that no name is left.** Give an edition one of these authors, and an outlet an `author` limit one below its length. A tight title shows the same.

   | Author | Right | Seen |
   |-|-|-|
   | Halil İnalcık v.d. | H. İnalcık v.d., as with "vd." | H. İ. v.d. |
   | Mehmet Kaplan haz. | M. Kaplan haz., as with "(haz.)" | M. K. haz. |
   | Alexandre Dumas fils | A. Dumas fils, as with "Jr." | A. D. fils |
   | Tanpınar A. H. | whole, or left out | T. A. H. |
   | Tarık Dursun K. | T. Dursun K., or left out | T. D. K. |

   NOTES.md says that only given names become initials, and README.md that a surname never does. A buyer can't find or recognize these authors.

3. **Title case garbles some titles that are all capitals.** These are at an outlet with `"title_case": "title"`.

   | Title | Right | Seen | Why |
   |-|-|-|-|
   | BÜTÜN ŞİİRLERİ-I | Bütün Şiirleri-I | Bütün Şiirleri-ı | README.md says that a word of just I, V, X and L stays a numeral, as "-II" does here. |
   | CİLT-I-II | Cilt-I-II | Cilt-ı-II | The same. |
   | TÜRKÇE/İNGİLİZCE SÖZLÜK | Türkçe/İngilizce Sözlük | Türkçe/ingilizce Sözlük | A word loses its capital, which the owner called a bug after a hyphen. So it does in "Nutuk(söylev)" and "Atatürk,inönü,bayar". |
   | DĪVĀN-I HİKMET | Dīvān-ı Hikmet | DĪVĀN-ı Hikmet | NOTES.md spares only numerals and words without vowels. "ВОЙНА И МИР" stays in capitals too. |

### For the owner to decide
Each of these was seen. They follow the written rules, but could hurt a seller or a buyer.

A sold copy can stay on sale, with no warning:
- **A day's command is run again after its changes were applied.** In README.md's round, `--since tmp/mon --out tmp/tue` adds K4. Sell K4 and repeat that command, and it overwrites the record of what was uploaded. Neither that run nor the next day's withdraws K4 from pazar.
- **`--sold` is forgotten.** With `--since` alone, the changes add every sold copy again.
- **An old feed is missing, or is a CSV that's cut short** at the end of a row or inside its last cell. The lost listings aren't withdrawn, even if they're sold, and the unsold ones are added a second time.

Banned words:
- **A banned word in a fault holds the copy back,** where the ticket leaves out the sentence. This is the open question in NOTES.md.
- **A fault that's only in a note goes with the note.** With "kargo" banned, a copy whose note is "Son 10 sayfa eksik. Kargo bedava." is listed with no word of its missing pages. The seller isn't told that the note was dropped.
- **Banning "Instagram" lets "instagram" through,** by the ticket's Turkish rules. "kargo" with an invisible soft hyphen inside gets through too.

A listing can mislead:
- **"1. Baskı".** A set that says 1987, of first printings from 1955 and 1956, has both "1. Baskı" and "1987" in its title. A copy that overrides only its `publisher` keeps its edition's "1. Baskı", year and ISBN.
- **"2 Cilt Takım".** Volume 1 of "Bütün Eserleri: Şiirler" and volume 2 of "Bütün Eserleri: Oyunlar" make a plain complete set, with neither subtitle shown. So do a 1955 hardback and a 1999 paperback.
- **"İmzalı".** A set has it when only one volume is signed, and a short description doesn't say which.
- **A volume passes for the whole work** if it names no volume and its edition has no `volume_count`, even when another copy of that edition is volume 2 of 4.
- **A copy that's graded `new` keeps the outlet's top grade,** even with missing pages, though its title has the warning.

Smaller:
- If one volume's `set` is mistyped, the set is listed without it, marked as short but at its full price.
- A set whose volumes have titles of their own is held back with "it has no title", though their edition has one.
- "Türk Hava Yolları" becomes "T. H. Yolları", and "XCII" "Xcıı", as README.md says. "Ahmet Mithat Efendi" becomes "A. M. Efendi", and "Gabriel García Márquez" "G. G. Márquez".
- The catalog files "ʿAli" under A, but "ʻAli", with the other common sign for an ayn, after Z.
