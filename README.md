# sahaf

sahaf is a command for sellers of secondhand books in Turkey who list them at several outlets. You describe each copy once, and it writes a feed in Turkish for every outlet. It fits each title to the outlet's limit, and translates your grade to the outlet's scale without hiding a copy's faults.

## Try it
Run these commands from this folder:

    stet build
    tmp/main example/stock.json example/outlets.json --out tmp/mon

The program prints a line for each outlet:

    pazar: 4 listings; 0 copies and 0 sets held back
    vitrin: 2 listings; 4 copies and 1 set held back

In tmp/mon, the folder feeds/ now has a file to upload to each outlet. catalog.html is a catalog to print from a browser, in Turkish alphabetical order. held-back.csv says which copies and sets an outlet doesn't get, and why.

The exit code is 0 even if copies are held back. It's 2 if an input is refused, in which case nothing is written, and 3 if a file can't be written.

## The stock
[example/stock.json](example/stock.json) has three lists, `editions`, `copies` and `sets`, and every entry has an `id`. Here is one of its editions, and a copy of it:

    {"id": "calikusu", "title": "Çalıkuşu", "authors": ["Reşat Nuri Güntekin"],
     "publisher": "İnkılâp Kitabevi", "year": 1982, "binding": "Ciltli", "category": "Edebiyat/Roman"}

    {"id": "K2", "seller": "Ada Sahaf", "edition": "calikusu", "grade": "fair", "price": 60, "year": 1987,
     "defects": [{"kind": "missing_pages", "detail": "33-48"}]}

An edition may also have a `subtitle`, `translator`, `printing`, `isbn`, `language`, `pages` and `volume_count`. A copy inherits its edition's details and may override them, as K2 does its year.

- A copy's `grade` is `new`, `like_new`, `very_good`, `good`, `fair` or `poor`, and its `price` is in lira, such as `18500` or `18.50`.
- A defect's `kind` is `missing_pages`, `torn_pages`, `loose_binding`, `water_damage`, `stains`, `foxing`, `underlining`, `writing`, `library_stamp`, `cover_wear`, `missing_jacket` or `other`. Only `other` needs a `detail`.
- A copy may have `signatures`. Each is `by` the `author`, `translator` or `illustrator`, and may be inscribed `to` someone.
- A copy may have a `note`. A note can be left out of a listing, so faults belong in `defects`.
- If the work has several volumes, a copy says which it has, as in `"volumes": [2]`. To sell volumes together, add a set such as `{"id": "T1", "price": 750}`, and give each of them `"set": "T1"`.

## The outlets
[example/outlets.json](example/outlets.json) is a list of outlets, and this is its first:

    {"name": "pazar", "format": "csv",
     "grades": [{"label": "Sıfır Gibi", "at_least": "like_new"}, {"label": "İyi", "at_least": "good"},
                {"label": "Yıpranmış", "at_least": "poor"}],
     "categories": {"Edebiyat/Roman": "Kitap > Roman"}, "default_category": "Kitap > Diğer",
     "limits": {"title": 60, "description": 300}, "title_case": "upper"}

A copy gets the best label whose promise it keeps. So pazar lists K2 as "Yıpranmış", under a title that's shortened to fit and still has its warning:

    ÇALIKUŞU - REŞAT NURİ GÜNTEKİN - İNKILÂP KİT. (EKSİK SAYFA)

- The `format` is `csv` or `json`, and the optional `title_case` is `as_written`, `upper` or `title`.
- A category that isn't in `categories` goes where its parent does, or else to the `default_category`. Either field may be left out.
- The `title` needs a limit, and the `description`, `author`, `translator` and `publisher` may have one. Limits count characters, unless they include `"unit": "bytes"`.
- `required` may list any of `author`, `translator`, `publisher`, `year`, `printing`, `isbn`, `language`, `binding` and `pages`.
- With `"takes_sets": false`, the outlet only gets a set's volumes that have prices of their own.
- With `"banned_words": ["kargo"]`, each sentence that has that word is left out of the outlet's descriptions. A form such as "kargosu" needs its own entry.

## The daily round
On the first day, upload the feeds whole. When a copy or a set sells, leave it in the stock, and add its id as a line in a file of sales. Then write to a new folder, and name the one that you last uploaded:

    echo K5 >> tmp/sold.txt
    tmp/main example/stock.json example/outlets.json --sold tmp/sold.txt --since tmp/mon --out tmp/tue

K5 was a volume of the set T1, so pazar has to withdraw T1, and can add its volume K4 alone:

    pazar: 4 listings; 1 copy and 1 set held back; 1 to withdraw, 0 to update, 1 to add
    vitrin: 2 listings; 3 copies and 1 set held back; 0 to withdraw, 0 to update, 0 to add
    1 copy sold

Apply each file in tmp/tue/changes at its outlet, from the top down, and use `--since tmp/tue` next time. If you applied none of them, keep `--since tmp/mon`, and either delete tmp/tue or choose another `--out`.

The program can't warn you of these mistakes:
- **If you forget `--sold`, sold copies go back on sale.** Give it every sale so far on every run. You can repeat the option for several files.
- **If an old feed is missing or shortened, withdrawals are lost.** What it no longer lists stays at the outlet even if it's sold, so keep the uploaded folder as it was written.
- **If `--since` is older than your last upload, withdrawals are lost too,** since the program doesn't know what was added after it.

[NOTES.md](NOTES.md) has the finer rules, such as what a set inherits and how a name is shortened.

## What's proved, and what's only tested
The proofs start from the inputs as they've been read, and end at the rows that are handed over to be written. They don't say that what could be listed is listed, or that a listing inherits the right title, authors and other details.

These rules are proved for every feed:
- **Nothing vanishes or is offered twice.** Each unsold copy is in just one listing, alone or in a set, or else is held back once. Each unsold set is listed once or held back once. What's sold is neither listed nor held back.
- **A listing has the seller's copies and price.** A listed set has just the copies that name it. They have the same authors, and their editions have the same title.
- **No grade is improved.** A listing's label is on the outlet's scale, and promises no more than its worst copy has.
- **Every fault is disclosed,** unless it's only in a note. The title warns of missing pages or volumes. The description names the missing volumes and each defect, and says if a set's copies differ in publisher, translator or language.
- **A part doesn't pass for the whole work.** Missing volumes are counted from the highest `volume_count` that the copy, its edition or its set gives, and a copy that's offered alone agrees with the rest of its set. With no count, a copy that names no volume is taken to be whole.
- **A title fits its limit in whole words,** listed abbreviations, initials and `…`. It starts with the book's first word or its abbreviation, and gives its volumes. It only adds "Takım" if no volume is missing, "İmzalı" if the author signed a copy, and "1. Baskı" if the printing is 1.
- **A change of case keeps every letter,** so no I gains or loses its dot.
- **No copy takes its printing from an edition of another year.** A set only inherits a printing that all its copies have, and not if they're all of one year and it gives another.
- **No description has a word that its outlet bans.** The function that writes a description is also proved to give the same text under a ban on words that the text doesn't have.

It's proved that the catalog's list of entries has each set that's for sale once, each copy for sale outside those sets once, and nothing that's sold, and that it's sorted by title.

If the old feed is what the outlet really has, it's proved that the changes lead to exactly the new feed, touch no listing that's unchanged, and never offer a copy twice along the way. No changes are written if the sales name a set that the old feed lists with a copy that's in the stock and unsold.

Everything else is only tested. That includes:
- reading and writing the files, counting every line of the sales, and matching ids however their accents were typed;
- the refusals, warnings and summary, and that a run with `--since` never overwrites a feed;
- what counts as a word for a ban, and that bans match in any case;
- that the catalog's order is the Turkish alphabet's, and all that its page shows;
- which words are kept when room is short, their order and capitals, and that a surname never becomes an initial;
- that faults come first and none is made up, and all else that a description says;
- that a set has one seller and no volume twice, and the reason that's given for holding something back;
- a listing's seller, category and required fields, and the limits of fields other than its title.

## Working on it
Run `stet prove --thorough` and `stet test --thorough --scripts` to check a change. Start reading at `run` in [src/main.stet](src/main.stet). The proved rules are `Feed.is_true_to` in [src/feeds.stet](src/feeds.stet) and `lead_safely` in [src/changes.stet](src/changes.stet), and the claims above `run` tie them to what's written.

Each module's tests are beside it, and those of the whole command are in src/end_to_end/, by subject. test/large_stock.py checks three days' files for some 16,000 random copies. A run on 325,000 copies and three outlets takes about 20 seconds and 1.9 GB.
