#!/usr/bin/env python3
# Runs the built program on a large random stock for three days, and checks the rules on the files that it writes:
# 1. The feeds, the list of what's held back and the catalog are written from nothing.
# 2. Some things are sold, some prices and sets change, and the changes have to lead to the new feeds.
# 3. The outlets ban some words.
# Nothing here is shared with the program. The first argument can set the number of editions.
import collections, csv, html, json, os, random, re, subprocess, sys

GRADES = ["poor", "fair", "good", "very_good", "like_new", "new"]
GRADE_NAMES = ["Yıpranmış", "Orta", "İyi", "Çok İyi", "Yeni Gibi", "Yeni"]
ALPHABET = "abcçdefgğhıijklmnoöpqrsştuüvwxyzавйно"
WORDS = ("Işık İnce Çile Ilık İlk Ödül Oyun Şiir Sır Üzüm Uzak Dağ Cam Gün Kırmızı Ansiklopedisi "
         "Kâğıt Kağnı İzmir'in İzmirli Tarih-i Tarihçe Émile Walden Война “Çile” 9. 72. 1984 007 Cilt Takım").split()
LABELS = {"A": "like_new", "B": "good", "C": "fair"}
LONG_FORMS = {"ANS.": "ANSİKLOPEDİSİ", "C.": "CİLT", "TK.": "TAKIM"}
MISMATCHES = {"publisher": "Ciltlerin yayınevi farklı.", "translator": "Ciltlerin çevirmeni farklı.",
              "language": "Ciltlerin dili farklı."}

# Some of the sellers' words and the program's, of which "leke" is a fault's.
BANNED = {"ışık", "izmir", "kâğıt", "1987", "baskı", "leke"}


def upper(text):
    return text.replace("i", "İ").upper()


def lower(text):
    return text.replace("İ", "i").replace("I", "ı").lower()


def filing(title):
    words = re.findall(r"\w+", lower(title).translate(str.maketrans("âé", "ae", "'")))
    return [(0, int(word)) if word.isdigit() else (1, [ALPHABET.index(letter) for letter in word]) for word in words]


class Stock:
    """The editions, copies and sets, each by id, and what the rules make of a copy's or a set's id."""

    def __init__(self, editions, copies, sets):
        self.editions, self.copies, self.sets = editions, copies, sets
        self.members = {id: [] for id in sets}
        for book in copies.values():
            if "set" in book:
                self.members[book["set"]].append(book)

    def books_of(self, id):
        return [self.copies[id]] if id in self.copies else self.members[id]

    def edition_of(self, id):
        return self.editions[self.books_of(id)[0]["edition"]]

    def is_for_sale(self, id):
        books, edition = self.books_of(id), self.edition_of(id)
        count = edition["volume_count"]
        return (all(book.get("volume_count", count) == count for book in books)
                and all(self.editions[book["edition"]]["title"] == edition["title"] for book in books)
                and (id in self.sets or "price" in self.copies[id]))

    def on_offer(self, is_wanted=lambda book: True):
        """The ids of the sets for sale whose copies are all wanted, and then of such copies outside those sets."""
        def is_offered(id):
            return self.is_for_sale(id) and all(map(is_wanted, self.books_of(id)))

        offered_sets = dict.fromkeys(filter(is_offered, self.sets))
        singles = [id for id, book in self.copies.items() if book.get("set") not in offered_sets and is_offered(id)]
        return [*offered_sets, *singles]

    def volume_label(self, id):
        books, count = self.books_of(id), self.edition_of(id)["volume_count"]
        if count == 1:
            return ""
        if len(books) == 1:
            return f"{books[0]['volumes'][0]}. Cilt"
        return f"{count} Cilt Takım" if len(books) == count else f"{len(books)}/{count} Cilt"

    def missing_volumes(self, id):
        count = self.edition_of(id)["volume_count"]
        return set(range(1, count + 1)) - {book["volumes"][0] for book in self.books_of(id)}

    def defect_kinds(self, id):
        return [defect["kind"] for book in self.books_of(id) for defect in book["defects"]]


# The inputs

def random_stock(rng, edition_count):
    editions, copies, sets = {}, {}, {}
    for number in range(edition_count):
        count = rng.choice([1, 1, 2, 5])
        edition = {"id": f"e{number}", "title": " ".join(rng.choices(WORDS, k=rng.randint(1, 9))),
                   "authors": ["İlhan Irmak"], "year": 1950, "printing": 2, "publisher": "Can", "volume_count": count}
        editions[edition["id"]] = edition
        present = rng.sample(range(1, count + 1), rng.randint(1, count))
        if count > 1:
            sets[f"s{number}"] = {"id": f"s{number}", "price": 500}
        for volume in present:
            kinds = rng.sample(["missing_pages", "foxing", "stains"], rng.choice([0, 0, 1, 2]))
            book = {"id": f"k{number}-{volume}", "seller": "Ada", "edition": edition["id"],
                    "grade": rng.choice(GRADES), "volumes": [volume], "defects": [{"kind": k} for k in kinds]}
            if count > 1 and (volume == present[0] or rng.random() < 0.9):
                book["set"] = f"s{number}"
            if rng.random() < 0.8:
                book["price"] = 100
            for detail in MISMATCHES:
                if rng.random() < 0.1:
                    book[detail] = rng.choice(["Can", "Cem"])
            if rng.random() < 0.1:
                book["year"] = rng.choice([1950, 1987])
            # Some copies would pass for more of the work than they are.
            if rng.random() < 0.02:
                book["volume_count"] = volume
            if rng.random() < 0.02:
                book["edition"] = f"other-{book['id']}"
                editions[book["edition"]] = {**edition, "id": book["edition"], "title": "Savaş ve Barış"}
            copies[book["id"]] = book
    return Stock(editions, copies, sets)


def changed_overnight(rng, stock):
    """A new stock in which some copies have another price, and some have left their sets."""
    copies = {id: dict(book) for id, book in stock.copies.items()}
    for id, book in copies.items():
        if rng.random() < 0.05:
            book["price"] = 80
        if "set" in book and id != stock.members[book["set"]][0]["id"] and rng.random() < 0.05:
            del book["set"]
    return Stock(stock.editions, copies, stock.sets)


def make_outlets(wide_format, narrow_format):
    return [
        {"name": name, "format": form, "title_case": case, "takes_sets": takes_sets, "default_category": "Kitap",
         "grades": [{"label": label, "at_least": grade} for label, grade in LABELS.items()],
         "limits": {"unit": unit, "title": title, "description": description}}
        for name, form, case, takes_sets, unit, title, description in [
            ("wide", wide_format, "upper", True, "characters", 80, 500),
            ("narrow", narrow_format, "title", True, "bytes", 42, 70),
            ("singles", "csv", "as_written", False, "characters", 35, 100),
        ]
    ]


# Running the program, and reading what it wrote

def write(path, text):
    with open(path, "w", encoding="utf-8") as file:
        file.write(text)


def read(path):
    with open(path, encoding="utf-8", newline="") as file:
        return file.read()


def run(stock, outlets, options, exit_code=0):
    write("stock.json", json.dumps({"editions": [*stock.editions.values()], "copies": [*stock.copies.values()],
                                    "sets": [*stock.sets.values()]}))
    write("outlets.json", json.dumps(outlets))
    result = subprocess.run([os.environ["PROGRAM"], "stock.json", "outlets.json", *options.split()],
                            capture_output=True, text=True)
    assert result.returncode == exit_code, result
    return result


def read_rows(folder, outlet):
    """An outlet's feed or changes, which read the same in either format. Only a description may be empty."""
    text = read(f"{folder}/{outlet['name']}.{outlet['format']}")
    if outlet["format"] == "json":
        rows = json.loads(text, parse_float=str, parse_int=str)
    else:
        rows = [{**row, "copies": row["copies"].split()} for row in csv.DictReader(text.splitlines())]
    return [{field: value for field, value in row.items() if value or field == "description"} for row in rows]


def read_feeds(stock, outlets, folder, sold=frozenset()):
    """Each outlet's feed, by its name, once it's checked that nothing vanishes, is offered twice or is sold."""
    held = list(csv.DictReader(read(f"{folder}/held-back.csv").removeprefix("\ufeff").splitlines(), delimiter=";"))
    feeds = {outlet["name"]: read_rows(f"{folder}/feeds", outlet) for outlet in outlets}
    for name, feed in feeds.items():
        check_each_in_one_place(stock, sold, feed, [row for row in held if row["outlet"] == name])
    return feeds


def read_catalog(folder):
    """The heading, faults, grade and id of each entry."""
    entry = r'<h3>(.*?)</h3>.*?"faults">(.*?)</p>.*?<span>(.*?) · Ada · (.*?)</span>'
    return re.findall(entry, read(f"{folder}/catalog.html"), re.S)


def by_id(rows):
    return {row["id"]: row for row in rows}


# The rules

def check_each_in_one_place(stock, sold, feed, held):
    places = [("copy", id) for row in feed for id in row["copies"]]
    places += [("set", row["id"]) for row in feed if row["copies"] != [row["id"]]]
    places += [(row["kind"], row["id"]) for row in held]
    unsold = [("copy", id) for id in stock.copies if id not in sold]
    unsold += [("set", id) for id, books in stock.members.items() if any(book["id"] not in sold for book in books)]
    assert sorted(places) == sorted(unsold)


def check_disclosure(stock, id, text):
    books = stock.books_of(id)
    for kind, words in [("missing_pages", "Eksik sayfa"), ("foxing", "Sararma"), ("stains", "Leke")]:
        assert text.count(words) == stock.defect_kinds(id).count(kind), (text, books)

    for detail, sentence in MISMATCHES.items():
        texts = {book.get(detail, stock.editions[book["edition"]].get(detail)) for book in books} - {None}
        assert (sentence in text) == (len(texts) > 1), (text, books)

    stated = re.match(r"Eksik cilt: ([-, 0-9]+) ", text)
    runs = [span.split("-") for span in stated[1].split(", ")] if stated else []
    missing = {volume for span in runs for volume in range(int(span[0]), int(span[-1]) + 1)}
    assert missing == stock.missing_volumes(id), (text, books)


def check_title(stock, outlet, row):
    id, own_title = row["id"], stock.edition_of(row["id"])["title"]
    title, _, warning = row["title"].partition(" (EKSİK ")
    assert ("SAYFA" in warning) == ("missing_pages" in stock.defect_kinds(id)), row
    assert ("CİLT" in warning) == bool(stock.missing_volumes(id)), row

    whole = f"{own_title} Ans. İlhan İ. Irmak Can Cem 1950 1987 Cilt C. Takım Tk. - …"
    allowed = (upper(whole) if outlet["title_case"] == "upper" else whole).split()
    assert all(word in allowed or re.fullmatch(r"\d(\.|/\d)?", word) for word in title.split()), row

    # The volume's short forms don't replace the book's own words.
    assert not re.search(r"\b(C|TK)\.", re.sub(r"\d\S* C\.( TK\.)?", "", upper(title))), row

    spelled_out = " ".join(LONG_FORMS.get(word, word) for word in upper(title).split())
    assert spelled_out.split()[0] == upper(own_title).split()[0], row
    assert upper(stock.volume_label(id)) in spelled_out, row


def check_listing(stock, outlet, row):
    books, limits = stock.books_of(row["id"]), outlet["limits"]
    assert stock.is_for_sale(row["id"]) and sorted(row["copies"]) == sorted(book["id"] for book in books), row
    assert all(GRADES.index(LABELS[row["grade"]]) <= GRADES.index(book["grade"]) for book in books), row
    assert ("printing" in row) == all(book.get("year", 1950) == 1950 for book in books), row
    for field in ["title", "description"]:
        assert len(row[field].encode() if limits["unit"] == "bytes" else row[field]) <= limits[field], row

    check_disclosure(stock, row["id"], row["description"])
    check_title(stock, outlet, row)


def check_catalog(stock, entries):
    assert sorted(id for *_, id in entries) == sorted(stock.on_offer())
    keys = []
    for heading, faults, grade, id in entries:
        title, _, volumes = html.unescape(heading).partition(", ")
        assert (title, volumes) == (stock.edition_of(id)["title"], stock.volume_label(id)), id
        assert GRADE_NAMES.index(grade) == min(GRADES.index(book["grade"]) for book in stock.books_of(id)), id
        check_disclosure(stock, id, faults)
        keys.append(filing(title))
    assert len(keys) > len(stock.editions) // 2 and keys == sorted(keys)


def check_changes(old, changes, new):
    """Applies the changes row by row, as the outlet would."""
    shown, offered = by_id(old), {id for row in old for id in row["copies"]}
    unchanged = {row["id"] for row in new if shown.get(row["id"]) == row}
    for change in changes:
        row = dict(change)
        action, was = row.pop("action"), shown.pop(row["id"], None)
        assert row["id"] not in unchanged and (was is None) == (action == "add"), row
        offered.difference_update(was["copies"] if was else [])
        if action == "withdraw":
            assert row == was, row
        else:
            assert offered.isdisjoint(row["copies"]) and (was is None or was["copies"] == row["copies"]), row
            offered.update(row["copies"])
            shown[row["id"]] = row
    assert unchanged and shown == by_id(new)


def is_allowed(row):
    return BANNED.isdisjoint(re.findall(r"\w+", lower(row["description"])))


def check_bans(stock, old, new):
    for row in new:
        assert is_allowed(row), row
        check_disclosure(stock, row["id"], row["description"])

    listed = by_id(new)
    for was in old:
        if "stains" in stock.defect_kinds(was["id"]):
            assert was["id"] not in listed, was
        else:
            now = listed[was["id"]]
            assert (now == was) == is_allowed(was), was
            assert {**now, "description": ""} == {**was, "description": ""}, was


# The days

def first_day(stock, outlets):
    """Returns the feeds."""
    run(stock, outlets, "--out first")
    feeds = read_feeds(stock, outlets, "first")
    for outlet in outlets:
        assert len(feeds[outlet["name"]]) > len(stock.editions) // 3
        for row in feeds[outlet["name"]]:
            check_listing(stock, outlet, row)

    # This outlet has room for anything, so it gets all that's for sale and has a grade on its scale.
    assert [row["id"] for row in feeds["wide"]] == stock.on_offer(lambda book: book["grade"] != "poor")

    check_catalog(stock, read_catalog("first"))
    return feeds


def second_day(stock, outlets, old_feeds, sales):
    """Returns the feeds, and the ids of the sold copies."""
    write("sold.txt", "\n".join(sales))
    options = "--out second --since first --sold sold.txt"

    # Some sold sets were uploaded with a copy that has left them since. The run is refused until those are sold too.
    named = collections.Counter(sales)
    left_from = {id: row["id"] for old in old_feeds.values() for row in old if named[row["id"]] for id in row["copies"]
                 if not named[id] and not named[stock.copies[id].get("set")]}
    refusal = run(stock, outlets, options, exit_code=2).stderr
    set_id, id = re.match(r"sahaf: the set (\S+) is sold, but \w+'s old feed lists it with (\S+),", refusal).groups()
    assert left_from[id] == set_id and not os.path.exists("second")

    write("late.txt", "\n".join(left_from))
    named.update(list(left_from))
    result = run(stock, outlets, f"{options} --sold late.txt")

    times_sold = {id: named[id] + named[book.get("set")] for id, book in stock.copies.items()}
    sold = {id for id, times in times_sold.items() if times}
    *summaries, total = result.stdout.splitlines()
    assert total == f"{len(sold):,} copies sold"
    assert result.stderr.splitlines() == [
        f"sahaf: {id} was sold more than once" for id, times in times_sold.items() if times > 1]

    feeds = read_feeds(stock, outlets, "second", sold)
    assert len(summaries) == len(outlets)
    for outlet, summary in zip(outlets, summaries):
        changes = read_rows("second/changes", outlet)
        check_changes(old_feeds[outlet["name"]], changes, feeds[outlet["name"]])
        counts = collections.Counter(row["action"] for row in changes)
        assert summary.endswith("; {withdraw:,} to withdraw, {update:,} to update, {add:,} to add".format(**counts))

    assert sorted(id for *_, id in read_catalog("second")) == sorted(stock.on_offer(lambda book: book["id"] not in sold))
    return feeds, sold


def third_day(stock, outlets, old_feeds, sold):
    banning = [{**outlet, "banned_words": [*map(upper, sorted(BANNED))]} for outlet in outlets]
    run(stock, banning, "--out third --sold sold.txt --sold late.txt")
    for name, feed in read_feeds(stock, outlets, "third", sold).items():
        check_bans(stock, old_feeds[name], feed)

    assert read("third/catalog.html") == read("second/catalog.html")


def main():
    rng = random.Random(1)
    stock = random_stock(rng, int(sys.argv[1]) if len(sys.argv) > 1 else 10_000)
    first_feeds = first_day(stock, make_outlets(wide_format="csv", narrow_format="json"))

    # From the second day on, two outlets want the other format.
    outlets = make_outlets(wide_format="json", narrow_format="csv")
    later_stock = changed_overnight(rng, stock)
    sales = rng.choices([*stock.copies, *stock.sets], k=len(stock.copies) // 10)
    second_feeds, sold = second_day(later_stock, outlets, first_feeds, sales)
    third_day(later_stock, outlets, second_feeds, sold)


main()
