# Notes

## Open questions
None.

## Rules that must always hold
1. No outlet shows my copy in a better grade than I gave it, or my set in a better grade than its worst volume.
2. A buyer is always told of missing pages, missing volumes and every other defect. If there's no room to say so, or that takes a word that the outlet bans, the copy isn't listed there.
3. A title is never longer than the outlet allows, no word in it is cut, and it keeps its first word and its volume.
4. A change of case never turns a dotted İ or i into a dotless I or ı, or the other way round.
5. No feed offers my copy twice, as it would if it were both alone and in a set. A set has all the copies that name it.
6. No unsold copy or set vanishes: for each outlet, it's either in the feed or in the list of what's held back, with a reason, and never both.
7. The catalog is in Turkish alphabetical order, and has each thing for sale once.
8. No book is offered at a price that was written with more than two digits after the point.
9. No copy takes its printing from an edition of another year.
10. A buyer is always told when a set's volumes differ in publisher, translator or language. If there's no room to say so, or that takes a word that the outlet bans, the set isn't listed there.
11. No feed or catalog offers a copy that I've sold, alone or in a set.
12. Applying an outlet's changes to its old feed gives exactly the new feed's listings, and touches none that's unchanged.
13. If the changes are applied row by row, no copy is offered twice at any step.
14. No description in a feed has a word that its outlet bans.
15. Banning words doesn't change a description that had none of them.
16. No sale that I give the program is ignored.
17. A run with `--since` never overwrites a feed.
18. Retyping the accents in a copy's `set` or `edition` changes no listing.

## Other rules
- An unknown field, a value of the wrong form or an id that's used twice stops the whole run, since a misspelled field could hide a fault. Copies and sets can't share an id. An id can't have a space or an invisible character, and two that differ only in how an accent was typed count as one used twice.
- A price with more than two digits after the point is of the wrong form, even if they're zeros, it's in quotes or an exponent follows.
- A copy that's well formed but makes no sense, such as one with an unknown edition, is only held back. So is its set. Neither is in the catalog.
- A set is one work, and never a bundle. Its copies have the same authors, and editions with exactly the same title, so "İnce Memed" and "İNCE MEMED" are two works. A copy's own title counts only if its edition has none.
- A set's copies have one seller and the same `volume_count`, and no volume twice.
- A set with its own `year` still inherits the printing of volumes that are of several years. So a set that says 1987, of first printings from 1955 and 1956, is titled "1. Baskı - 1987".
- Where a set can be listed, it's preferred to its copies. Where it can't, its copies that have prices are offered alone. The catalog does the same.
- One outlet may have a set while another has its priced volumes.
- A volume that's sold alone is marked as missing the others.
- A copy isn't sold alone if another in its set has a higher `volume_count`. Nor is it sold as a whole work if another in its set names a further volume.
- A copy's `volume_count` binds only its own set. So if an edition has no count, a copy that names no volume is listed as whole, even if one outside its set says that it's volume 2 of 4.
- Defects are disclosed, but don't lower the seller's grade.
- A copy is held back from an outlet that has no grade low enough for it, or no category.
- An outlet can't have two grades with the same label, or with the same `at_least`.
- Categories match an outlet's in any case, by Turkish rules. But a set doesn't inherit a category that its volumes write in different cases.
- An author, translator or publisher that's too long for its field is abbreviated. If it still doesn't fit, it's left out, or the copy is held back if the field is required.
- Only given names become initials. A word stays whole if it ends a person's name, as it does before a comma, "ve" or "(haz.)", or if it has punctuation, as "Jean-Paul" does.
- Each person in a text has their own surname, and the words after it stay whole too. A comma, semicolon, slash, "&" or dash ends a person, even without spaces, and so do "ve", a bracket and the like. A hyphen between initials doesn't, so "Louis J.-M. Daguerre" is one person, and so is "Tarık Dursun K.-A. Kadir".
- "Metin And" is never abbreviated, since "And" is read as the English word that joins two names.
- In a name, only a numeral of I, V and X keeps the word before it whole, as in "Henry VIII". An L doesn't, so "Samuel L Jackson" can become "S. L Jackson".
- Only a text's last word makes it an institution, so the translators "Türk Dil Kurumu, Azra Erhat" can become "T. D. Kurumu, A. Erhat".
- Punctuation around an institution's last word is ignored, so "Türk Dil Kurumu." stays whole too.
- After the faults, a description has whichever whole sentences fit and have no banned word: signatures, the full title, the authors, the edition's details, and then the seller's note. Room that a ban frees is given out in that order too, so a sentence that now fits can push out a later one.
- An accent belongs to the word that it follows, even if Unicode has no single character for the pair. An apostrophe of any shape ends a word, and so does an invisible character, such as a soft hyphen.
- An entry of `banned_words` can't have anything around its word, even a space.
- If faults both lack room and have a banned word, the reason that's given is the word. It's the first one in them, as it's written there.
- A set's title says "İmzalı" if its author signed any volume, and the description says which if that sentence fits and has no banned word.
- Foreign words get Turkish case, so an outlet that wants capitals gets "OLİVER TWİST".
- Title case lowers capitals only in a text that's all capitals, and then spares Roman numerals of I, V, X and L, and words without vowels, apart from honorifics such as "Dr." and "Hz.". It lowers conjunctions and particles such as "ve" and "mi" in any text, unless they come first.
- Title case slips at punctuation, as in "Aşk Mı, Para mı?", "Türkçe/ingilizce" and "Şiirleri-ı". Only Turkish vowels count, so "DĪVĀN" and Cyrillic words stay in capitals.
- Text is put in Unicode's composed form, with single spaces. Marks that change its direction are dropped, and so are words that show nothing. A character is a code point.
- The catalog sorts word by word, with numbers first and by value, even as "20.000" or in Ottoman digits. It ignores case, apostrophes and accents that don't make a Turkish letter, and files Œ as OE and ß as SS. Ties go by author, volume, subtitle and id.
- A feed has sets first, and then single copies, in the stock's order. It's for programs, so its cells aren't altered to stop a spreadsheet's formulas, as held-back.csv's are.
- Each output file is replaced whole. If a run is cut short, some may still be the last run's.
- A feed whose outlet is gone is pointed out, but not deleted.
- Selling a set sells all its copies, and a set whose copies are all sold is sold. A set with no copies is only sold if a line names it. What's sold is neither listed nor held back.
- If sold sets were uploaded with several copies that are now unsold, the refusal names one: the first in the old feed of the first outlet that has any. Those ids match however their accents were typed. An old feed of no outlet isn't consulted.
- A partly sold set is held back everywhere, and isn't in the catalog. Where sets are taken, the reason names its first sold copy in the stock's order, whatever else is wrong.
- A sold copy still counts in the rules about how many volumes its set's work has.
- A sale's id matches however its accents were typed, but not in another case. A file of sales is UTF-8, and a carriage return alone doesn't end a line.
- A file of sales that's given twice counts twice, so its copies are named as sold more than once.
- Copies that were sold more than once are named once each, in the stock's order, and the run succeeds.
- With `--sold`, the summary always ends with the count, even if it's `0 copies sold`. Without it, there's no such line. All its counts have commas between thousands.
- Changes are withdrawals in the old feed's order, then updates and then additions in the new feed's. A listing whose `copies` differ, even just in their order, is withdrawn and added.
- An old feed has to have a feed's fields and no others, in a feed's order if it's CSV, and each listing needs a copy. Its texts are compared exactly as they were written, and its numbers by value.
- An old feed of no outlet, and a file in changes/ that the run didn't write, are pointed out but not deleted. As among the feeds, a name that starts with a dot is passed over.
- With `--since`, even an empty feeds folder in `--out` is refused, and so is one that's left by a run that failed or was cut short. Of two such runs at once, just one writes.
- `--out` may be a folder inside the `--since` folder, but the run is refused if any of its files would land among the old feeds.
