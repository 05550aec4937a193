#!/usr/bin/env python3
# Runs the built program on a large random stock, and checks the spec's rules on the files that it
# writes. Nothing here is shared with the program. The first argument can set the number of editions.
import collections, csv, html, json, os, random, re, subprocess, sys

GRADES = ["poor", "fair", "good", "very_good", "like_new", "new"]
GRADE_NAMES = ["Yıpranmış", "Orta", "İyi", "Çok İyi", "Yeni Gibi", "Yeni"]
ALPHABET = "abcçdefgğhıijklmnoöpqrsştuüvwxyzавйно"
WORDS = "Işık İnce Çile Ilık İlk Ödül Oyun Şiir Sır Üzüm Uzak Dağ Cam Gün Kırmızı Ansiklopedisi".split()
WORDS += "Kâğıt Kağnı İzmir'in İzmirli Tarih-i Tarihçe Émile Walden Война “Çile” 9. 72. 1984 007 Cilt Takım".split()
LABELS = {"A": "like_new", "B": "good", "C": "fair"}
LONG_FORMS = {"ANS.": "ANSİKLOPEDİSİ", "C.": "CİLT", "TK.": "TAKIM"}
MISMATCHES = {"publisher": "Ciltlerin yayınevi farklı.", "translator": "Ciltlerin çevirmeni farklı.",
              "language": "Ciltlerin dili farklı."}
rng = random.Random(1)


def upper(text):
    return text.replace("i", "İ").upper()


def lower(text):
    return text.replace("İ", "i").replace("I", "ı").lower()


editions, copies, sets = {}, {}, []
for number in range(int(sys.argv[1]) if len(sys.argv) > 1 else 10_000):
    count = rng.choice([1, 1, 2, 5])
    edition = {"id": f"e{number}", "title": " ".join(rng.choices(WORDS, k=rng.randint(1, 9))),
               "authors": ["İlhan Irmak"], "year": 1950, "printing": 2, "publisher": "Can", "volume_count": count}
    editions[edition["id"]] = edition
    present = rng.sample(range(1, count + 1), rng.randint(1, count))
    if count > 1:
        sets.append({"id": f"s{number}", "price": 500})
    for volume in present:
        kinds = rng.sample(["missing_pages", "foxing", "stains"], rng.choice([0, 0, 1, 2]))
        book = {"id": f"k{number}-{volume}", "seller": "Ada", "edition": edition["id"],
                "grade": rng.choice(GRADES), "volumes": [volume], "defects": [{"kind": k} for k in kinds]}
        if count > 1 and (volume == present[0] or rng.random() < 0.9):
            book["set"] = f"s{number}"
        if rng.random() < 0.8:
            book["price"] = 100
        for detail in MISMATCHES:
            if rng.random() < 0.1:
                book[detail] = rng.choice(["Can", "Cem"])
        if rng.random() < 0.1:
            book["year"] = rng.choice([1950, 1987])
        # Some copies would pass for more of the work than they are.
        if rng.random() < 0.02:
            book["volume_count"] = volume
        if rng.random() < 0.02:
            book["edition"] = f"other-{book['id']}"
            editions[book["edition"]] = {**edition, "id": book["edition"], "title": "Savaş ve Barış"}
        copies[book["id"]] = book

members = collections.defaultdict(list)
for book in copies.values():
    members[book.get("set")].append(book)

outlets = [
    {"name": name, "format": form, "title_case": case, "takes_sets": takes_sets, "default_category": "Kitap",
     "grades": [{"label": label, "at_least": grade} for label, grade in LABELS.items()],
     "limits": {"unit": unit, "title": title, "description": description}}
    for name, form, case, takes_sets, unit, title, description in [
        ("wide", "csv", "upper", True, "characters", 80, 500),
        ("narrow", "json", "title", True, "bytes", 42, 70),
        ("singles", "csv", "as_written", False, "characters", 35, 100),
    ]
]

with open("stock.json", "w") as file:
    json.dump({"editions": list(editions.values()), "copies": list(copies.values()), "sets": sets}, file)
with open("outlets.json", "w") as file:
    json.dump(outlets, file)
subprocess.run([os.environ["PROGRAM"], "stock.json", "outlets.json", "--out", "out"], check=True)


def read(path, folder="out"):
    with open(f"{folder}/{path}", encoding="utf-8-sig") as file:
        return file.read()


def books_of(id):
    return [copies[id]] if id in copies else members[id]


def is_for_sale(id):
    works = [editions[book["edition"]] for book in books_of(id)]
    count = works[0]["volume_count"]
    return (all(book.get("volume_count", count) == count for book in books_of(id))
            and all(work["title"] == works[0]["title"] for work in works)
            and (id not in copies or "price" in copies[id]))


def volume_label(books):
    count = editions[books[0]["edition"]]["volume_count"]
    if count == 1:
        return ""
    if len(books) == 1:
        return f"{books[0]['volumes'][0]}. Cilt"
    return f"{count} Cilt Takım" if len(books) == count else f"{len(books)}/{count} Cilt"


def missing_volumes(books):
    count = editions[books[0]["edition"]]["volume_count"]
    return set(range(1, count + 1)) - {book["volumes"][0] for book in books}


def defect_kinds(books):
    return [defect["kind"] for book in books for defect in book["defects"]]


def check_disclosure(text, books):
    for kind, words in [("missing_pages", "Eksik sayfa"), ("foxing", "Sararma"), ("stains", "Leke")]:
        assert text.count(words) == defect_kinds(books).count(kind), (text, books)

    for detail, sentence in MISMATCHES.items():
        texts = {book.get(detail, editions[book["edition"]].get(detail)) for book in books} - {None}
        assert (sentence in text) == (len(texts) > 1), (text, books)

    stated = re.match(r"Eksik cilt: ([-, 0-9]+) ", text)
    runs = [run.split("-") for run in stated[1].split(", ")] if stated else []
    assert {v for run in runs for v in range(int(run[0]), int(run[-1]) + 1)} == missing_volumes(books), (text, books)


def check_listing(row, outlet):
    books = books_of(row["id"])
    assert is_for_sale(row["id"]) and sorted(row["copies"]) == sorted(book["id"] for book in books), row
    edition, limits = editions[books[0]["edition"]], outlet["limits"]
    assert all(GRADES.index(LABELS[row["grade"]]) <= GRADES.index(book["grade"]) for book in books), row

    assert bool(row.get("printing")) == all(book.get("year", 1950) == 1950 for book in books), row

    check_disclosure(row["description"], books)
    title, _, warning = row["title"].partition(" (EKSİK ")
    assert ("SAYFA" in warning) == ("missing_pages" in defect_kinds(books)), row
    assert ("CİLT" in warning) == bool(missing_volumes(books)), row

    for field in ["title", "description"]:
        assert len(row[field].encode() if limits["unit"] == "bytes" else row[field]) <= limits[field], row

    whole = f"{edition['title']} Ans. İlhan İ. Irmak Can Cem 1950 1987 Cilt C. Takım Tk. - …"
    allowed = (upper(whole) if outlet["title_case"] == "upper" else whole).split()
    assert all(word in allowed or re.fullmatch(r"\d(\.|/\d)?", word) for word in title.split()), row

    # The volume's short forms don't replace the book's own words.
    assert not re.search(r"\b(C|TK)\.", re.sub(r"\d\S* C\.( TK\.)?", "", upper(title))), row

    spelled_out = " ".join(LONG_FORMS.get(word, word) for word in upper(title).split())
    assert spelled_out.split()[0] == upper(edition["title"]).split()[0], row
    assert upper(volume_label(books)) in spelled_out, row


# The ids of the sets that can be sold, and then of the copies that can and aren't in those sets.
def on_offer(can_be_sold):
    sold_sets = dict.fromkeys(filter(can_be_sold, set_ids))
    return [*sold_sets, *(id for id, book in copies.items() if book.get("set") not in sold_sets and can_be_sold(id))]


def filing(title):
    words = re.findall(r"\w+", lower(title).translate(str.maketrans("âé", "ae", "'")))
    return [(0, int(word)) if word.isdigit() else (1, [ALPHABET.index(letter) for letter in word]) for word in words]


set_ids = [one["id"] for one in sets]
held = list(csv.DictReader(read("held-back.csv").splitlines(), delimiter=";"))
for outlet in outlets:
    text = read(f"feeds/{outlet['name']}.{outlet['format']}")
    if outlet["format"] == "json":
        rows = json.loads(text)
    else:
        rows = [{**row, "copies": row["copies"].split()} for row in csv.DictReader(text.splitlines())]

    assert len(rows) > len(editions) // 3
    for row in rows:
        check_listing(row, outlet)

    # Each copy is in exactly one place.
    places = [id for row in rows for id in row["copies"]]
    places += [row["id"] for row in held if row["outlet"] == outlet["name"] and row["kind"] == "copy"]
    assert collections.Counter(places) == collections.Counter(list(copies))

    # So is each set.
    places = [row["id"] for row in rows if row["id"] not in copies]
    places += [row["id"] for row in held if row["outlet"] == outlet["name"] and row["kind"] == "set"]
    assert sorted(places) == sorted(set_ids)

    # This outlet has room for anything, so it gets all that's for sale and has a grade on its scale.
    if outlet["name"] == "wide":
        assert [row["id"] for row in rows] == on_offer(
            lambda id: is_for_sale(id) and all(book["grade"] != "poor" for book in books_of(id)))

entries = re.findall(r'<h3>(.*?)</h3>.*?"faults">(.*?)</p>.*?<span>(.*?) · Ada · (.*?)</span>', read("catalog.html"), re.S)
assert sorted(id for *_, id in entries) == sorted(on_offer(is_for_sale))
keys = []
for heading, faults, grade, id in entries:
    books = books_of(id)
    title, _, volumes = html.unescape(heading).partition(", ")
    assert (title, volumes) == (editions[books[0]["edition"]]["title"], volume_label(books)), id
    assert GRADE_NAMES.index(grade) == min(GRADES.index(book["grade"]) for book in books), id
    check_disclosure(faults, books)
    keys.append(filing(title))
assert len(keys) > len(editions) // 2 and keys == sorted(keys)


# The next day, some things are sold, some prices and sets have changed, and two outlets want the other format.
def load_rows(path):
    with open(path, encoding="utf-8", newline="") as file:
        rows = json.load(file, parse_float=str, parse_int=str) if path.endswith(".json") else [
            {**row, "copies": row["copies"].split()} for row in csv.DictReader(file)]
    return [{field: value for field, value in row.items() if value} for row in rows]


old_feeds = [load_rows(f"out/feeds/{outlet['name']}.{outlet['format']}") for outlet in outlets]
outlets[0]["format"], outlets[1]["format"] = "json", "csv"
for book in copies.values():
    if rng.random() < 0.05:
        book["price"] = 80
    if "set" in book and book is not members[book["set"]][0] and rng.random() < 0.05:
        members[book["set"]].remove(book)
        del book["set"]

sales = rng.choices([*copies, *set_ids], k=len(copies) // 10)
for name, text in [("stock.json", json.dumps({"editions": [*editions.values()], "copies": [*copies.values()], "sets": sets})),
                   ("outlets.json", json.dumps(outlets)), ("sold.txt", "\n".join(sales))]:
    with open(name, "w") as file:
        file.write(text)
next_day = [os.environ["PROGRAM"], *"stock.json outlets.json --out next --sold sold.txt --since out".split()]

# Some sold sets were uploaded with a copy that has left them since. The run is refused until those are recorded too.
named = collections.Counter(sales)
leavers = {id: row["id"] for old in old_feeds for row in old if named[row["id"]] for id in row["copies"]
           if not named[id] and not named[copies[id].get("set")]}
run = subprocess.run(next_day, capture_output=True, text=True)
set_id, id = re.match(r"sahaf: the set (\S+) is sold, but \w+'s old feed lists it with (\S+),", run.stderr).groups()
assert run.returncode == 2 and leavers[id] == set_id and not os.path.exists("next")

with open("late.txt", "w") as file:
    file.write("\n".join(leavers))
run = subprocess.run([*next_day, "--sold", "late.txt"], check=True, capture_output=True, text=True)

named.update(list(leavers))
times_sold = {id: named[id] + named[book.get("set")] for id, book in copies.items()}
unsold = [id for id in [*copies, *set_ids] if not all(times_sold[book["id"]] for book in books_of(id))]
assert run.stderr.splitlines() == [f"sahaf: {id} was sold more than once" for id in copies if times_sold[id] > 1]
assert run.stdout.splitlines()[-1] == f"{sum(map(bool, times_sold.values())):,} copies sold"

held = list(csv.DictReader(read("held-back.csv", "next").splitlines(), delimiter=";"))
for outlet, old, summary in zip(outlets, old_feeds, run.stdout.splitlines()):
    new, changes = (load_rows(f"next/{folder}/{outlet['name']}.{outlet['format']}") for folder in ["feeds", "changes"])

    # What's unsold is in exactly one place, and what's sold is in none.
    places = [id for row in new for id in {row["id"], *row["copies"]}]
    assert sorted(places + [row["id"] for row in held if row["outlet"] == outlet["name"]]) == sorted(unsold)

    # Apply the changes row by row, as the outlet would.
    shown, offered = {row["id"]: row for row in old}, {id for row in old for id in row["copies"]}
    unchanged = {row["id"] for row in new if shown.get(row["id"]) == row}
    counts = collections.Counter(row["action"] for row in changes)
    for row in changes:
        action, was = row.pop("action"), shown.pop(row["id"], None)
        assert row["id"] not in unchanged and (was is None) == (action == "add"), row
        offered.difference_update(was["copies"] if was else [])
        if action == "withdraw":
            assert row == was, row
        else:
            assert offered.isdisjoint(row["copies"]) and (was is None or was["copies"] == row["copies"]), row
            offered.update(row["copies"])
            shown[row["id"]] = row
    assert unchanged and shown == {row["id"]: row for row in new}
    assert summary.endswith("; {withdraw:,} to withdraw, {update:,} to update, {add:,} to add".format(**counts))

assert sorted(re.findall(r" · Ada · (.*?)</span>", read("catalog.html", "next"))) == sorted(
    on_offer(lambda id: is_for_sale(id) and not any(times_sold[book["id"]] for book in books_of(id))))


# On the third day, every outlet bans some of the sellers' words and the program's, of which one is a fault's.
BANNED = {"ışık", "izmir", "kâğıt", "1987", "baskı", "leke"}
with open("outlets.json", "w") as file:
    json.dump([{**outlet, "banned_words": [*map(upper, sorted(BANNED))]} for outlet in outlets], file)
subprocess.run([os.environ["PROGRAM"], *"stock.json outlets.json --out third --sold sold.txt --sold late.txt".split()],
               check=True, capture_output=True)


def is_allowed(row):
    return BANNED.isdisjoint(re.findall(r"\w+", lower(row.get("description", ""))))


held = list(csv.DictReader(read("held-back.csv", "third").splitlines(), delimiter=";"))
for outlet in outlets:
    old, new = ({row["id"]: row for row in load_rows(f"{folder}/feeds/{outlet['name']}.{outlet['format']}")}
                for folder in ["next", "third"])
    places = [id for row in new.values() for id in {row["id"], *row["copies"]}]
    assert sorted(places + [row["id"] for row in held if row["outlet"] == outlet["name"]]) == sorted(unsold)

    for id, row in new.items():
        assert is_allowed(row), row
        check_disclosure(row.get("description", ""), books_of(id))

    for id, was in old.items():
        if "stains" in defect_kinds(books_of(id)):
            assert id not in new, was
        else:
            assert (new[id] == was) == is_allowed(was), was
            assert {**new[id], "description": ""} == {**was, "description": ""}, was

assert read("catalog.html", "third") == read("catalog.html", "next")
