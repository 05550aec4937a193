# Notes

## Rules that must always hold
1. No outlet shows my copy in a better grade than I gave it, or my set in a better grade than its worst volume.
2. A buyer is always told of missing pages, missing volumes and every other defect, and when a set's volumes differ in publisher, translator or language. If there's no room to say so, or that takes a word that the outlet bans, the copy or set isn't listed there.
3. A title is never longer than the outlet allows, no word in it is cut, and it keeps its first word and its volume.
4. A change of case never turns a dotted İ or i into a dotless I or ı, or the other way round.
5. For each outlet, every unsold copy and set is in just one place: in the feed, or in the list of what's held back, with a reason. So no copy is offered both alone and in a set, and a set has all the copies that name it.
6. The catalog is in Turkish alphabetical order, and has each thing for sale once.
7. No book is offered at a price that was written with more than two digits after the point.
8. No copy takes its printing from an edition of another year.
9. No sale that I give the program is ignored, and no feed or catalog offers a copy that I've sold, alone or in a set.
10. Applying an outlet's changes to its old feed, row by row, gives exactly the new feed's listings, touches none that's unchanged, and offers no copy twice at any step.
11. No description in a feed has a word that its outlet bans, and a ban changes no description that didn't have its word.
12. A run with `--since` never overwrites a feed.
13. Retyping the accents in a copy's `set` or `edition` changes no listing.

## Other rules

### Inputs
- The run stops at an unknown field, since a misspelled one could hide a fault, at a value of the wrong form, and at a repeated `--since` or `--out`.
- A price with more than two digits after the point is of the wrong form, even if they're zeros, it's in quotes or an exponent follows.
- An id is one word, with no invisible character. One that's used twice stops the run, as does one that a copy and a set share.
- Ids match however their accents were typed, but not in another case. A feed spells each as its own entry does.
- Other text is put in Unicode's composed form, with single spaces. Marks that change its direction are dropped, and so are words that show nothing. A character is a code point.
- An outlet can't have two grades with the same label or the same `at_least`.
- A copy that's well formed but makes no sense, such as one with an unknown edition, is only held back. So is its set, and neither is in the catalog.

### Copies and sets
- A copy is held back from an outlet that has no grade low enough for it, or no category. Categories match in any case, by Turkish rules. Defects don't lower a grade.
- A copy that names its volumes needs a `volume_count`, of its own or from its edition. It's held back if its count is lower than its edition's or its set's.
- A copy isn't offered alone if another in its set, sold or not, has a higher `volume_count`, nor as a whole work if another names a further volume. Copies outside its set aren't consulted.
- A set is one work, and never a bundle. Its copies have one seller, the same authors, the same `volume_count` and no volume twice. Their editions have exactly the same title, so "İnce Memed" and "İNCE MEMED" are two works. A copy's own title counts only if its edition has none.
- A set inherits the details that all its copies agree on exactly, and may override any but `volume_count`. It never inherits `pages`, nor a category that its volumes write in different cases.
- A set that says 1987, of first printings from 1955 and 1956, is titled "1. Baskı - 1987", since its volumes have no one year for its own to differ from.
- A mixed set's faults end with "Ciltlerin yayınevi farklı.", "Ciltlerin çevirmeni farklı." and "Ciltlerin dili farklı.", whichever apply. The catalog shows them too, the set's own details can't remove them, and they don't change its title or grade. Texts are compared exactly, so "Can" and "Can Yayınları" differ. A copy that lacks the detail is passed over, and years, printings and bindings aren't compared.
- Each outlet, and the catalog, gets a set in place of its copies if it can. Otherwise it gets those that have prices, each marked as missing the other volumes.

### Titles
- Room that's left after the book's own title goes to the author, the author's signature, a first printing, the subtitle, the publisher and the year, in that order. Each is abbreviated before it's dropped. Only as a last resort does the book's own title lose words from its end, and then it shows `…`.
- "C.", "Tk." and "Bs." are only used in the volume and the printing that the program adds, so "Cilt Bakımı" stays whole.
- A set's title says "İmzalı" if its author signed any volume. The description says which, if it has that sentence.
- Foreign words get Turkish case, so an outlet that wants capitals gets "OLİVER TWİST".
- Title case lowers conjunctions and particles such as "ve" and "mi", unless they come first. It lowers other capitals only in a text that's all capitals, where it follows the next two rules.
- A word of just I, V, X and L stays in capitals as a numeral, so "XLII" and "ILI" do, but "XCII" becomes "Xcıı". A word without a Turkish vowel stays too, unless it's an honorific such as "Dr." or "Hz.". That leaves "DĪVĀN" and Cyrillic in capitals.
- After a hyphen, but not a dash, three or more letters start with a capital: "Türkçe-İngilizce" and "Kitab-ül Hiyel", but also "1950-Ler" and "Kuzey-su".
- Title case slips at punctuation, as in "Aşk Mı, Para mı?", "Türkçe/ingilizce" and "Şiirleri-ı".

### Names
- An author, translator or publisher that's too long for its field is abbreviated. If it still doesn't fit, it's left out, or the copy is held back if the field is required.
- In a title or a field, only given names become initials. One with punctuation, such as "Jean-Paul", stays whole, and so do a surname and the words after it.
- A surname is a person's last word that has no full stop, isn't a single letter, and isn't "fils" or "père" in any case by Turkish rules. So "Halil İnalcık v.d." can become "H. İnalcık v.d.", and "Ahmet Mithat Efendi" "A. M. Efendi", while "Tanpınar A. H." is whole or left out.
- A comma, semicolon, slash, "&" or dash ends a person, even without spaces. So do a bracket and words such as "ve" and "and", which is why "Metin And" is never abbreviated. A hyphen between initials doesn't, so "Louis J.-M. Daguerre" is one person, and so is "Tarık Dursun K.-A. Kadir".
- A numeral of I, V and X keeps the word before it whole, as in "Henry VIII". An L doesn't, so "Samuel L Jackson" can become "S. L Jackson".
- An author or translator is an institution, and is shown whole or not at all, if the text's last word is Kurumu, Bakanlığı, Başkanlığı, Müdürlüğü, Üniversitesi, Enstitüsü, Belediyesi, Vakfı or Derneği. Case and punctuation around that word are ignored. Nothing else counts, so "Türk Hava Yolları", "Türk Dil Kurumu (haz.)" and "Türk Dil Kurumu, Azra Erhat" can get initials.

### Descriptions and banned words
- After the faults, a description has whichever whole sentences fit and have no banned word: signatures, the full title, the authors, the edition's details, and then the seller's note, which counts as one sentence. Room that a ban frees is given out in that order too, so a sentence that now fits can push out a later one. A description may end up empty.
- A ban covers the program's own words, so banning "eksik" holds back everything with missing pages, volumes or jacket. It doesn't cover titles, the other fields or the catalog.
- A word is a whole run of letters and digits, with their accents, so "kargo" is found in "Kargo'ya" and "kargo/posta". An apostrophe of any shape ends one, and so does an invisible character, such as a soft hyphen.
- Words match in any case, by Turkish rules, and however their accents were typed. So "indirim" bans "İNDİRİM" but not "INDIRIM", and "ödeme" doesn't ban "odeme".
- An entry of `banned_words` that isn't exactly one word, without even a space around it, stops the run.
- If faults have a banned word, held-back.csv names the first, as it's written there, even if they also lack room.

### Sales
- A file of sales is UTF-8, and a carriage return alone doesn't end a line. Several files count as if their lines were in one, even if a file is given twice. An id that isn't in the stock stops the run.
- Selling a set sells all its copies, and a set that has copies is sold when they all are.
- A partly sold set is held back everywhere, and isn't in the catalog. Where sets are taken, the reason names its first sold copy in the stock's order, whatever else is wrong. If that copy is cleared out of the stock and the sales, the set goes back on sale without it, at the same price.
- Copies that were sold more than once, by their own ids or their sets', are named on standard error, once each and in the stock's order. The run succeeds.
- With `--sold`, the summary ends with the count, even if it's `0 copies sold`. All its counts have commas between thousands.
- With `--since`, the run stops if a line names a set that an outlet's old feed lists with a copy that's in the stock and unsold. The message names the first such copy of the first such outlet, and says how to mend the sales. Without `--since`, a set's sale goes by today's stock alone, so a copy that has left the set goes on sale.

### Changes
- `--since` works without `--sold`, and its folder is only read. An old feed may be in either format, and if an outlet has none, everything is added.
- A file of changes is in its feed's form, with a first field `action`. `withdraw` rows give the old listings, in the old feed's order. Then `update` rows and `add` rows give the new ones, in the new feed's. A listing whose `copies` differ, even just in their order, is withdrawn and added.
- The run stops if the folder has no feeds folder, or if an outlet has old feeds in both formats, or one that can't be read or has an id or a copy twice.
- An old feed has to have a feed's fields and no others, in a feed's order if it's CSV, and each listing needs a copy. Its texts are compared exactly as they were written, and its numbers by value.

### The output
- A feed has sets first, and then single copies, in the stock's order. It's for programs, so its cells aren't altered to stop a spreadsheet's formulas. held-back.csv's are, and it has semicolons, for a Turkish spreadsheet.
- The catalog sorts word by word, with numbers first and by value, even as "20.000" or in Ottoman digits. It ignores case, apostrophes and accents that don't make a Turkish letter, and files Œ as OE and ß as SS. Ties go by author, volume, subtitle and id.
- Each file is replaced whole. If a run is cut short, some may still be the last run's.
- A run is refused if it would overwrite an input. `--out` may be inside the `--since` folder, but can't be that folder, or put a file among its feeds.
- With `--since`, an `--out` that has a feeds folder is refused, even if that's empty or was left by a run that failed. Of two such runs at once, just one writes.
- A feed or an old feed that belongs to no outlet, and a file in changes/ that the run didn't write, are named on standard error, unless their names start with a dot. They're neither used nor deleted, so such a feed's listings are the seller's to withdraw.
- If only the summary can't be printed, the exit code is 101, or 141 for a closed pipe.
