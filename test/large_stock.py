#!/usr/bin/env python3
# Runs the built program on a large random stock, and checks the spec's rules on the files that it
# writes. Nothing here is shared with the program. The first argument can set the number of editions.
import collections, csv, html, json, os, random, re, subprocess, sys

GRADES = ["poor", "fair", "good", "very_good", "like_new", "new"]
ALPHABET = " abcçdefgğhıijklmnoöprsştuüvyz"
WORDS = "Işık İnce Çile Ilık İlk Ödül Oyun Şiir Sır Üzüm Uzak Dağ Cam Gün Kırmızı Ansiklopedisi".split()
LABELS = {"A": "like_new", "B": "good", "C": "fair"}
rng = random.Random(1)


def upper(text):
    return text.replace("i", "İ").upper()


def lower(text):
    return text.replace("İ", "i").replace("I", "ı").lower()


editions, copies, sets = {}, {}, []
for number in range(int(sys.argv[1]) if len(sys.argv) > 1 else 10_000):
    count = rng.choice([1, 1, 2, 5])
    edition = {"id": f"e{number}", "title": " ".join(rng.choices(WORDS, k=rng.randint(1, 9))),
               "authors": ["İlhan Irmak"], "year": 1950, "volume_count": count}
    editions[edition["id"]] = edition
    present = rng.sample(range(1, count + 1), rng.randint(1, count))
    if count > 1:
        sets.append({"id": f"s{number}", "price": 500})
    for volume in present:
        kinds = rng.sample(["missing_pages", "foxing", "stains"], rng.choice([0, 0, 1, 2]))
        book = {"id": f"k{number}-{volume}", "seller": "Ada", "edition": edition["id"],
                "grade": rng.choice(GRADES), "volumes": [volume], "defects": [{"kind": k} for k in kinds]}
        if count > 1 and (volume == present[0] or rng.random() < 0.9):
            book["set"] = f"s{number}"
        if rng.random() < 0.8:
            book["price"] = 100
        copies[book["id"]] = book

outlets = [
    {"name": name, "format": form, "title_case": case, "takes_sets": takes_sets, "default_category": "Kitap",
     "grades": [{"label": label, "at_least": grade} for label, grade in LABELS.items()],
     "limits": {"unit": unit, "title": title, "description": description}}
    for name, form, case, takes_sets, unit, title, description in [
        ("wide", "csv", "upper", True, "characters", 80, 500),
        ("narrow", "json", "title", True, "bytes", 42, 70),
        ("singles", "csv", "as_written", False, "characters", 35, 100),
    ]
]

with open("stock.json", "w") as file:
    json.dump({"editions": list(editions.values()), "copies": list(copies.values()), "sets": sets}, file)
with open("outlets.json", "w") as file:
    json.dump(outlets, file)
subprocess.run([os.environ["PROGRAM"], "stock.json", "outlets.json", "--out", "out"], check=True)


def read(path):
    with open(f"out/{path}", encoding="utf-8-sig") as file:
        return file.read()


def check_listing(row, outlet):
    books = [copies[id] for id in row["copies"]]
    edition, limits = editions[books[0]["edition"]], outlet["limits"]
    assert all(GRADES.index(LABELS[row["grade"]]) <= GRADES.index(book["grade"]) for book in books), row

    kinds = [defect["kind"] for book in books for defect in book["defects"]]
    for kind, words in [("missing_pages", "Eksik sayfa"), ("foxing", "Sararma"), ("stains", "Leke")]:
        assert row["description"].count(words) == kinds.count(kind), row

    missing = set(range(1, edition["volume_count"] + 1)) - {book["volumes"][0] for book in books}
    stated = re.match(r"Eksik cilt: ([-, 0-9]+) ", row["description"])
    runs = [run.split("-") for run in stated[1].split(", ")] if stated else []
    assert {v for run in runs for v in range(int(run[0]), int(run[-1]) + 1)} == missing, row

    title, _, warning = row["title"].partition(" (EKSİK ")
    assert ("SAYFA" in warning) == ("missing_pages" in kinds) and ("CİLT" in warning) == bool(missing), row

    for field in ["title", "description"]:
        assert len(row[field].encode() if limits["unit"] == "bytes" else row[field]) <= limits[field], row

    whole = f"{edition['title']} Ans. İlhan İ. Irmak 1950 Cilt C. Takım Tk. - …"
    allowed = (upper(whole) if outlet["title_case"] == "upper" else whole).split()
    assert all(word in allowed or re.fullmatch(r"\d(\.|/\d)?", word) for word in title.split()), row


held = list(csv.DictReader(read("held-back.csv").splitlines(), delimiter=";"))
for outlet in outlets:
    text = read(f"feeds/{outlet['name']}.{outlet['format']}")
    if outlet["format"] == "json":
        rows = json.loads(text)
    else:
        rows = [{**row, "copies": row["copies"].split()} for row in csv.DictReader(text.splitlines())]

    assert len(rows) > len(editions) // 3
    for row in rows:
        check_listing(row, outlet)

    # Each copy is in exactly one place.
    places = [id for row in rows for id in row["copies"]]
    places += [row["id"] for row in held if row["outlet"] == outlet["name"] and row["kind"] == "copy"]
    assert collections.Counter(places) == collections.Counter(list(copies))

titles = [html.unescape(title).split(",")[0] for title in re.findall("<h3>(.*)</h3>", read("catalog.html"))]
keys = [[ALPHABET.index(letter) for letter in lower(title)] for title in titles]
assert len(keys) > len(editions) // 2 and keys == sorted(keys)
