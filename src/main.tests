// These tests run the real main on a simulated machine.
import csv
import json
import tasks
import server/scenarios { CommandResult, check_concurrent, read_file, run_command, write_file }
import ./helpers { book, outlet_json, stock_json }

const example_stock: [u8] = embed "../example/stock.json"
const example_outlets: [u8] = embed "../example/outlets.json"

const example_summary = """
  pazar: 4 listings; 0 copies and 0 sets held back
  vitrin: 2 listings; 4 copies and 1 set held back

  """

fn on_machine(scene: fn()) { scenarios.run(main, autostart: false, () => scene()) }

fn write_example() {
  write_file("stock", example_stock)
  write_file("outlets", example_outlets)
}

const empty_stock = `{"editions": [], "copies": []}`

fn saved(path: Str) -> Text { read_file(path) else panic("{path} was written") }

test "the example" with scenarios {
  on_machine(() => {
    write_example()
    expect run_command("stock outlets --out o") == CommandResult { stdout: example_summary }
    expect cells("o/feeds/pazar.csv", ["id", "title", "grade"]).map(row => row.join(" | ")) == [
      "T1 | İNCE MEMED 3/4 CİLT - YAŞAR KEMAL - 2004 (EKSİK CİLT) | İyi",
      "K1 | SAATLERİ AYARLAMA ENSTİTÜSÜ - AHMET HAMDİ TANPINAR - İMZALI | İyi",
      "K2 | ÇALIKUŞU - REŞAT NURİ GÜNTEKİN - İNKILÂP KİT. (EKSİK SAYFA) | Yıpranmış",
      "K3 | IŞIK DOĞUDAN GELİR - CEMİL MERİÇ - PINAR YAYINLARI - 1984 | Sıfır Gibi",
    ]
    expect saved("o/feeds/vitrin.json")
      .contains(`"title": "İnce Memed 1. Cilt - Yaşar Kemal (EKSİK CİLT)"`)
    expect held_back("o") == [
      "vitrin T1: the outlet doesn't take sets",
      "vitrin K2: the outlet has no grade as low as fair",
      "vitrin K3: the outlet has no category for Düşünce",
      "vitrin K5: its set T1 isn't listed, and it has no price of its own",
      "vitrin K6: its set T1 isn't listed, and it has no price of its own",
    ]
  })
}

test "an empty stock empties the feeds" with scenarios {
  on_machine(() => {
    write_example()
    expect run_command("stock outlets -o o").exit_code == 0
    write_file("empty", empty_stock)
    expect run_command("empty outlets -o o").exit_code == 0
    expect saved("o/feeds/pazar.csv").lines().size == 1 and saved("o/feeds/vitrin.json") == "[]\n"
  })
}

test "bad input exits with 2, and nothing is written" with scenarios {
  on_machine(() => {
    write_example()
    expect run_command("x outlets -o o") == refusal(`"x": no such file or folder`)
    write_file("none", "[]")
    expect run_command("stock none -o o") == refusal("none: there are no outlets")
    expect run_command("outlets stock -o o").exit_code == 2
    expect run_command("stock outlets").exit_code == 2
    expect outputs_in("o").is_empty()
  })
}

test "an input isn't overwritten" with scenarios {
  on_machine(() => {
    write_example()
    expect run_command("stock outlets -o o").exit_code == 0
    write_file("o/feeds/vitrin.json", example_outlets)
    expect run_command("stock o/feeds/vitrin.json -o o")
      == refusal("o/feeds/vitrin.json would be overwritten, so choose another --out")
  })
}

test "a folder that can't be written exits with 3" with scenarios {
  on_machine(() => {
    write_example()
    write_file("file", "")
    expect run_command("stock outlets -o file").exit_code == 3
  })
}

test "a feed that no outlet has any more is pointed out" with scenarios {
  on_machine(() => {
    write_example()
    expect run_command("stock outlets -o o").exit_code == 0
    write_file("o/feeds/eski.csv", "")
    expect run_command("stock outlets -o o") == CommandResult {
      stdout: example_summary,
      stderr: "sahaf: feeds/eski.csv belongs to no outlet, and wasn't updated\n",
    }
  })
}

test "two runs at once act as if one ran after the other" with scenarios {
  on_machine(() => {
    write_example()
    write_file("empty", empty_stock)
    check_concurrent("stock outlets -o o", "empty outlets -o o")
  })
}

fn damaged(source: [u8], position: u16, new_byte: u8?) -> List<u8> {
  var bytes = copy source
  index = Int(position) % bytes.size
  if new_byte is some(byte) { bytes[index] = byte } else { _ = bytes.remove(index) }
  bytes
}

test "a damaged file is used or refused, without a crash" (
  position: u16,
  new_byte: u8?,
  is_in_stock: Bool,
) with scenarios {
  on_machine(() => {
    write_example()
    if is_in_stock {
      write_file("stock", damaged(example_stock, position, new_byte))
    } else {
      write_file("outlets", damaged(example_outlets, position, new_byte))
    }

    expect run_command("stock outlets -o o").exit_code is 0 | 2
  })
}

fn write_inputs(editions: Str, copies: [Text], sets: Str, outlet_list: [Text]) {
  write_file("stock", stock_json(editions, copies, sets))
  write_file("outlets", "[{outlet_list.join(", ")}]")
}

// Runs the command on a stock with these entries, and writes to the folder o.
fn run_on(editions: Str, copies: [Text], sets: Str, outlet_list: [Text]) -> CommandResult {
  write_inputs(editions, copies, sets, outlet_list)
  run_command("stock outlets --out o")
}

test "a copy that's priced at 18.500 isn't offered at 18.50" with scenarios {
  on_machine(() => {
    edition = `{"id": "memed", "title": "İnce Memed"}`
    expect run_on(edition, [shop_book("K1", "memed", `"price": 18.500`)], "", [
      outlet_json("pazar"),
    ]) == refusal(`stock: "copies[0].price": must have at most 2 digits after the point`)
    expect outputs_in("o").is_empty()
  })
}

test "a set that's priced at 1.250 in quotes isn't offered at 1.25" with scenarios {
  on_machine(() => {
    edition = `{"id": "can", "title": "Savaş ve Barış", "volume_count": 2}`
    copies = [
      shop_book("K1", "can", `"set": "T1", "volumes": [1]`),
      shop_book("K2", "can", `"set": "T1", "volumes": [2]`),
    ]
    expect run_on(edition, copies, `{"id": "T1", "price": "1.250"}`, [outlet_json("pazar")])
      == refusal(`stock: "sets[0].price": must have at most 2 digits after the point`)
    expect outputs_in("o").is_empty()
  })
}

// The cells under these headings, for each row of a CSV file.
fn cells(path: Str, headings: [Str], separator: u8 = ',') -> List<List<Text>> {
  rows = csv.rows(saved(path), separator) catch e { panic("{path} is CSV: {e}") }
  places = headings.map(heading => rows[0].find(heading) else panic("{path} has {heading}"))
  rows[1..].map(row => places.map(at => row[at]))
}

// One column of an outlet's CSV feed in the folder o.
fn column(outlet_name: Str, heading: Str) -> List<Text> {
  cells("o/feeds/{outlet_name}.csv", [heading]).map(row => row[0])
}

test "a 1987 copy isn't a first printing because its edition of 1955 was" with scenarios {
  on_machine(() => {
    editions = `
      {"id": "memed", "title": "İnce Memed", "authors": ["Yaşar Kemal"], "year": 1955, "printing": 1},
      {"id": "yilsiz", "title": "Semaver", "printing": 2}
      `
    copies = [
      shop_book("K1", "memed", `"price": 90, "year": 1987`),
      shop_book("K2", "memed", `"price": 18500`),
      shop_book("K3", "memed", `"price": 18.5, "year": 1955`),
      shop_book("K4", "memed", `"price": 90, "year": 1987, "printing": 12`),
      shop_book("K5", "yilsiz", `"price": 90, "year": 1952`),
    ]
    both = [outlet_json("pazar"), outlet_json("nadir", fields: `, "required": ["printing"]`)]
    expect run_on(editions, copies, "", both) == CommandResult {
      stdout: "pazar: 5 listings; 0 copies and 0 sets held back\n"
        + "nadir: 4 listings; 1 copy and 0 sets held back\n",
    }

    expect column("pazar", "title")[..3] == [
      "İnce Memed - Yaşar Kemal - 1987",
      "İnce Memed - Yaşar Kemal - 1. Baskı - 1955",
      "İnce Memed - Yaşar Kemal - 1. Baskı - 1955",
    ]
    expect column("pazar", "printing") == ["", "1", "1", "12", "2"]
    expect column("pazar", "description")[0] == "İnce Memed. Yaşar Kemal. 1987."
    expect column("pazar", "price")[..3] == ["90.00", "18500.00", "18.50"]
  })
}

test "a set of two publishers' volumes says so, or isn't listed" with scenarios {
  on_machine(() => {
    editions = `
      {"id": "can", "title": "Savaş ve Barış", "authors": ["Lev Tolstoy"], "volume_count": 2,
       "publisher": "Can Yayınları", "translator": "Leyla Soykut", "language": "Türkçe"},
      {"id": "is", "title": "Savaş ve Barış", "authors": ["Lev Tolstoy"], "volume_count": 2,
       "publisher": "İş Bankası", "translator": "Tansu Akgün", "language": "Türkçe"}
      `
    copies = [
      shop_book("K1", "can", `"set": "T1", "volumes": [1], "price": 200`),
      shop_book("K2", "is", `"set": "T1", "volumes": [2], "defects": [{"kind": "stains"}]`),
    ]
    set = `{"id": "T1", "price": 500, "publisher": "Can Yayınları"}`
    both = [
      outlet_json("tam", `"title": 80, "description": 70`),
      outlet_json("dar", `"title": 80, "description": 69`),
    ]
    expect run_on(editions, copies, set, both) == CommandResult {
      stdout: "tam: 1 listing; 0 copies and 0 sets held back\n"
        + "dar: 1 listing; 1 copy and 1 set held back\n",
    }

    faults = "Leke (2. cilt). Ciltlerin yayınevi farklı. Ciltlerin çevirmeni farklı."
    expect column("tam", "description") == [faults]
    expect saved("o/catalog.html").contains("<p class=\"faults\">{faults}</p>")
    expect column("tam", "title") == ["Savaş ve Barış 2 Cilt Takım - Lev Tolstoy - Can Yayınları"]
    expect column("tam", "grade") == ["İyi"] and column("dar", "id") == ["K1"]
  })
}

test "two languages make a mixed set, but two years or one translator don't" with scenarios {
  on_machine(() => {
    edition = `
      {"id": "can", "title": "Savaş ve Barış", "authors": ["Lev Tolstoy"], "volume_count": 2,
       "publisher": "Can Yayınları", "year": 1990}
      `
    copies = [
      shop_book("K1", "can", `"set": "T1", "volumes": [1], "translator": "Leyla Soykut"`),
      shop_book("K2", "can", `"set": "T1", "volumes": [2], "year": 1994`),
      shop_book("K3", "can", `"set": "T2", "volumes": [1], "language": "Türkçe"`),
      shop_book("K4", "can", `"set": "T2", "volumes": [2], "language": "Rusça"`),
    ]
    sets = `{"id": "T1", "price": 500}, {"id": "T2", "price": 500}`
    both = [
      outlet_json("tam", `"title": 80, "description": 22`),
      outlet_json("dar", `"title": 80, "description": 21`),
    ]
    expect run_on(edition, copies, sets, both) == CommandResult {
      stdout: "tam: 2 listings; 0 copies and 0 sets held back\n"
        + "dar: 1 listing; 2 copies and 1 set held back\n",
    }

    expect column("tam", "description") == ["Savaş ve Barış.", "Ciltlerin dili farklı."]
  })
}

test "a book about skin care isn't called C. Bakımı" with scenarios {
  on_machine(() => {
    edition = `{"id": "e", "title": "Cilt Bakımı ve Takım Çalışması", "authors": ["Ayşe Yılmaz"]}`
    both = [outlet_json("pazar", `"title": 42`), outlet_json("dar", `"title": 5`)]
    expect run_on(edition, [shop_book("K1", "e", `"price": 90`)], "", both) == CommandResult {
      stdout: "pazar: 1 listing; 0 copies and 0 sets held back\n"
        + "dar: 0 listings; 1 copy and 0 sets held back\n",
    }

    expect column("pazar", "title") == ["Cilt Bakımı ve Takım Çalışması - A. Yılmaz"]
  })
}

test "Türk Dil Kurumu isn't given initials, as a person is" with scenarios {
  on_machine(() => {
    editions = `
      {"id": "e", "title": "Yazım Kılavuzu", "authors": ["Türk Dil Kurumu"]},
      {"id": "f", "title": "Huzur", "authors": ["Ahmet Hamdi Tanpınar"]}
      `
    copies = [shop_book("K1", "e", `"price": 90`), shop_book("K2", "f", `"price": 90`)]
    both = [
      outlet_json("pazar", `"title": 30`),
      outlet_json("dar", `"title": 80, "author": 14`, `, "required": ["author"]`),
    ]
    expect run_on(editions, copies, "", both) == CommandResult {
      stdout: "pazar: 2 listings; 0 copies and 0 sets held back\n"
        + "dar: 1 listing; 1 copy and 0 sets held back\n",
    }

    expect column("pazar", "title") == ["Yazım Kılavuzu", "Huzur - Ahmet Hamdi Tanpınar"]
    expect column("dar", "author") == ["A. H. Tanpınar"]
  })
}

test "title case doesn't garble TÜRKÇE-İNGİLİZCE or XLII" with scenarios {
  on_machine(() => {
    editions = `
      {"id": "e1", "title": "TÜRKÇE-İNGİLİZCE"}, {"id": "e2", "title": "KİTAB-ÜL HİYEL"},
      {"id": "e3", "title": "TARİH-İ CEVDET"}, {"id": "e4", "title": "BELLETEN XLII"}
      `
    copies = [1, 2, 3, 4].map(number => shop_book("K{number}", "e{number}", `"price": 90`))
    both = [
      outlet_json("pazar", fields: `, "title_case": "title"`),
      outlet_json("dar", `"unit": "bytes", "title": 18`, `, "title_case": "title"`),
    ]
    expect run_on(editions, copies, "", both) == CommandResult {
      stdout: "pazar: 4 listings; 0 copies and 0 sets held back\n"
        + "dar: 3 listings; 1 copy and 0 sets held back\n",
    }

    expect column("pazar", "title")
      == ["Türkçe-İngilizce", "Kitab-ül Hiyel", "Tarih-i Cevdet", "Belleten XLII"]
  })
}

fn semaver(fields: Str = "") -> Text { "\{\"id\": \"semaver\", \"title\": \"Semaver\"{fields}}" }

fn memed(volume_count: Int) -> Text {
  `{"id": "memed", "title": "İnce Memed", "authors": ["Yaşar Kemal"], "volume_count": `
    + "{volume_count}}"
}

fn shop_book(id: Str, edition: Str, fields: Str) -> Text {
  book(id, edition, fields, seller: "Ada Sahaf")
}

fn shop_outlets() -> List<Text> {
  [outlet_json("pazar"), outlet_json("vitrin", fields: `, "takes_sets": false`, format: :json)]
}

// Two single copies, and a set of three in which K6 has no price of its own.
fn write_shop(
  k2_price: Int = 120,
  is_k4_in_set: Bool = true,
  more_copies: [Text] = [],
  more_sets: Str = "",
  outlet_list: [Text] = shop_outlets(),
) {
  k4_set = if is_k4_in_set { `"set": "T1", ` } else { "" }
  copies: List<Text> = [
    shop_book("K1", "semaver", `"price": 90`),
    shop_book("K2", "semaver", "\"price\": {k2_price}"),
    shop_book("K4", "memed", k4_set + `"volumes": [1], "price": 280`),
    shop_book("K5", "memed", `"set": "T1", "volumes": [2], "price": 250`),
    shop_book("K6", "memed", `"set": "T1", "volumes": [3]`),
  ]
  editions = "{semaver()}, {memed(3)}, " + `{"id": "nutuk", "title": "Nutuk"}`
  write_inputs(
    editions,
    copies + more_copies,
    `{"id": "T1", "price": 750}` + more_sets,
    outlet_list,
  )
}

fn run_after(sale_lines: Str, options: Str = "--out o") -> CommandResult {
  write_file("sold", sale_lines)
  run_command("stock outlets --sold sold {options}")
}

fn held_back(folder: Str) -> List<Text> {
  cells("{folder}/held-back.csv", ["outlet", "id", "reason"], ';')
    .map(row => "{row[0]} {row[1]}: {row[2]}")
}

fn catalog_ids(folder: Str) -> List<Text> {
  page = saved("{folder}/catalog.html")
  page.split_text("Ada Sahaf · ").map(rest => "{rest.cut('<').0}")[1..]
}

test "a sold copy is neither listed nor held back" with scenarios {
  on_machine(() => {
    write_shop()
    expect run_after("\u{feff}K1 \r\n\r\n") == CommandResult {
      stdout: "pazar: 2 listings; 0 copies and 0 sets held back\n"
        + "vitrin: 3 listings; 1 copy and 1 set held back\n1 copy sold\n",
    }

    expect column("pazar", "id") == ["T1", "K2"] and catalog_ids("o") == ["T1", "K2"]
    expect run_after("").stdout.ends_with("held back\n0 copies sold\n")
  })
}

test "a copy that's sold alone and in its set is pointed out once" with scenarios {
  on_machine(() => {
    write_shop()
    expect run_after(each("T1\nK4\n", "K4\nT1\nK4\n")) == CommandResult {
      stdout: "pazar: 2 listings; 0 copies and 0 sets held back\n"
        + "vitrin: 2 listings; 0 copies and 0 sets held back\n3 copies sold\n",
      stderr: "sahaf: K4 was sold more than once\n",
    }
  })
}

test "what's left of a set doesn't pass for the whole work" with scenarios {
  on_machine(() => {
    write_shop(
      more_copies: [
        shop_book("K7", "nutuk", `"set": "T2", "volumes": [2], "volume_count": 2, "price": 150`),
        shop_book("K8", "nutuk", `"set": "T2", "price": 150`),
      ],
      more_sets: `, {"id": "T2", "price": 400}`,
    )
    expect run_after("K4\nK5\nK6\nK7") == CommandResult {
      stdout: "pazar: 2 listings; 1 copy and 1 set held back\n"
        + "vitrin: 2 listings; 1 copy and 1 set held back\n4 copies sold\n",
    }

    expect held_back("o") == [
      "pazar T2: its copy K7 is sold",
      "pazar K8: another copy in its set gives the work 2 volumes or more",
      "vitrin T2: the outlet doesn't take sets",
      "vitrin K8: another copy in its set gives the work 2 volumes or more",
    ]
    expect catalog_ids("o") == ["K1", "K2"]
  })
}

fn refusal(message: Str) -> CommandResult {
  CommandResult { exit_code: 2, stderr: "sahaf: {message}\n" }
}

test "sales that can't be read are refused, and nothing is written" with scenarios {
  on_machine(() => {
    write_shop()
    expect run_command("stock outlets -o o --sold x") == refusal(`"x": no such file or folder`)
    expect run_after("K1\nsemaver\n") == refusal("sold: line 2: no copy or set has the id semaver")
    expect outputs_in("o").is_empty()
  })
}

test "the file of sales isn't overwritten" with scenarios {
  on_machine(() => {
    write_shop()
    write_file("o/held-back.csv", "K1")
    expect run_command("stock outlets -o o --sold o/held-back.csv")
      == refusal("o/held-back.csv would be overwritten, so choose another --out")
  })
}

fn pazar_changes(folder: Str) -> List<Text> {
  cells("{folder}/changes/pazar.csv", ["action", "id", "price", "copies"]).map(row => row.join(" "))
}

const output_names: List<Text> = [
  "feeds/pazar.csv", "feeds/vitrin.json", "changes/pazar.csv", "changes/vitrin.json",
  "catalog.html", "held-back.csv",
]

// The text of each file that the folder has, of those that a run writes for pazar and vitrin.
fn outputs_in(folder: Str) -> Map<Text, Text> {
  Map.of_pairs(output_names.filter_map(name => (name, try read_file("{folder}/{name}"))))
}

test "the day after a volume sells, its set is withdrawn and another volume is added"
    with scenarios {
  on_machine(() => {
    write_shop()
    expect run_after("K1", "--out mon").exit_code == 0
    monday = outputs_in("mon")
    expect monday.keys()
      == ["feeds/pazar.csv", "feeds/vitrin.json", "catalog.html", "held-back.csv"]
    write_shop(k2_price: 100)
    expect run_after("K1\nK4\n", "--out tue --since mon") == CommandResult {
      stdout: """
        pazar: 2 listings; 1 copy and 1 set held back; 1 to withdraw, 1 to update, 1 to add
        vitrin: 2 listings; 1 copy and 1 set held back; 1 to withdraw, 1 to update, 0 to add
        2 copies sold

        """,
    }

    expect pazar_changes("tue")
      == ["withdraw T1 750.00 K4 K5 K6", "update K2 100.00 K2", "add K5 250.00 K5"]
    vitrin = json.parse(saved("tue/changes/vitrin.json"))
    expect vitrin.root().items().map(row => row.at("action").text() + " " + row.at("id").text())
      == ["withdraw K4", "update K2"]
    expect held_back("tue")[..2] == [
      "pazar T1: its copy K4 is sold",
      "pazar K6: its set T1 isn't listed, and it has no price of its own",
    ]
    expect catalog_ids("tue") == ["K5", "K2"]
    expect outputs_in("mon") == monday
  })
}

const old_k1 = "K1,Ada Sahaf,Semaver,,,,,,,,,,Kitap,İyi,90.00,Semaver.,K1\r\n"

const old_csv: Text = "id,seller,title,author,translator,publisher,year,printing,isbn,language,"
  + "binding,pages,category,grade,price,description,copies\r\n"
  + "T1,Ada Sahaf,İnce Memed 2/3 Cilt - Yaşar Kemal (EKSİK CİLT),Yaşar Kemal,,,,,,,,,Kitap,İyi,"
  + "750.00,Eksik cilt: 3 (tamamı 3 cilt). İnce Memed. Yaşar Kemal.,K4 K5\r\n"
  + old_k1

const old_json = `
  [{"id": "T1", "seller": "Ada Sahaf", "title": "İnce Memed 2/3 Cilt - Yaşar Kemal (EKSİK CİLT)",
   "author": "Yaşar Kemal", "category": "Kitap", "grade": "İyi", "price": 750.00,
   "description": "Eksik cilt: 3 (tamamı 3 cilt). İnce Memed. Yaşar Kemal.", "copies": ["K4", "K5"]},
  {"id": "K1", "seller": "Ada Sahaf", "title": "Semaver", "category": "Kitap", "grade": "İyi",
   "price": 90.00, "description": "Semaver.", "copies": ["K1"]}]
  `

const since_old = "stock outlets --out o --since old"

test "an old feed may be in either format, missing, or of no outlet" with scenarios {
  on_machine(() => {
    write_shop()
    if each(true, false) {
      write_file("old/feeds/pazar.json", old_json)
    } else {
      write_file("old/feeds/pazar.csv", old_csv)
    }

    write_file("old/feeds/eski.csv", old_csv)
    expect run_command(since_old) == CommandResult {
      stdout: """
        pazar: 3 listings; 0 copies and 0 sets held back; 1 to withdraw, 0 to update, 2 to add
        vitrin: 4 listings; 1 copy and 1 set held back; 0 to withdraw, 0 to update, 4 to add

        """,
      stderr: "sahaf: old/feeds/eski.csv belongs to no outlet, so nothing in it is withdrawn\n",
    }

    expect pazar_changes("o")
      == ["withdraw T1 750.00 K4 K5", "add T1 750.00 K4 K5 K6", "add K2 120.00 K2"]
    expect saved("old/feeds/eski.csv") == old_csv
  })
}

test "changes that a run didn't write are pointed out, and kept" with scenarios {
  on_machine(() => {
    write_shop()
    write_file("old/feeds/pazar.csv", old_csv)
    write_file("o/changes/pazar.json", "[]")
    warnings = ["pazar.csv", "pazar.json", "vitrin.json"].map(
      name => "sahaf: changes/{name} wasn't written by this run\n"
    )
    expect run_command(since_old).stderr == warnings[1]
    expect run_command("stock outlets -o o").stderr == warnings.join("")
    expect saved("o/changes/pazar.json") == "[]" and pazar_changes("o").size == 3
  })
}

test "the folder that was uploaded isn't written to" with scenarios {
  on_machine(() => {
    write_shop()
    write_file("uploaded/feeds/pazar.csv", old_csv)
    since = each("./uploaded", "uploaded/", "uploaded/feeds/..")
    expect run_command("stock outlets --out uploaded --since {since}")
      == refusal("{since} would be overwritten, so choose another --out")
    expect run_command("stock outlets --out uploaded/feeds --since uploaded")
      == refusal("uploaded/feeds/feeds/pazar.csv is in uploaded/feeds, so choose another --out")
    expect saved("uploaded/feeds/pazar.csv") == old_csv
  })
}

test "old feeds that can't be trusted are refused, and nothing is written" with scenarios {
  on_machine(() => {
    write_shop()
    write_file("old/catalog.html", "")
    expect run_command(since_old) == refusal(`"old/feeds": no such file or folder`)
    write_file("old/feeds/vitrin.json/x", "")
    expect run_command(since_old) == refusal(`"old/feeds/vitrin.json": it's a folder`)
    write_file("old/feeds/pazar.csv", old_csv + old_k1)
    expect run_command(since_old) == refusal("old/feeds/pazar.csv: it has the id K1 twice")
    write_file("old/feeds/pazar.json", old_json)
    expect run_command(since_old) == refusal("old/feeds has both pazar.csv and pazar.json")
    expect outputs_in("o").is_empty()
  })
}

test "a damaged old feed is used or refused, without a crash" (
  position: u16,
  new_byte: u8?,
  format: Format,
) with scenarios {
  on_machine(() => {
    write_shop()
    source: Str = if format is :csv { old_csv } else { old_json }
    write_file("old/feeds/pazar.{format.name}", damaged(source, position, new_byte))
    code = run_command(since_old).exit_code
    expect code == if read_file("o/feeds/pazar.csv") is none { 2 } else { 0 }
  })
}

test "two runs at once don't leave one's changes beside the other's feeds" with scenarios {
  on_machine(() => {
    write_shop()
    write_file("old/feeds/pazar.csv", old_csv)
    write_file("sold", "K4")
    check_concurrent(since_old, "{since_old} --sold sold")
  })
}

const by_sait_faik = `, "authors": ["Sait Faik"]`

fn pazar_banning(words: List<Text>, limits: Str = `"title": 80`) -> Text {
  outlet_json("pazar", limits, ", \"banned_words\": {json.encode(words)}")
}

// Copies of Semaver with these notes, from K1 on.
fn noted(notes: [Text?]) -> List<Text> {
  List.filled_by(notes.size, at => {
    shop_book("K{at + 1}", "semaver", "\"price\": 90, \"note\": {json.encode(notes[at])}")
  })
}

test "a note with a banned word is left out at just that outlet" with scenarios {
  on_machine(() => {
    copies =
      noted(["Temiz kopya. WhatsApp'tan yazın", "Kargosu bizden", "KARGO/posta bedava", none])
    vitrin = outlet_json("vitrin", format: :json)
    write_inputs(semaver(by_sait_faik), copies, "", [pazar_banning([]), vitrin])
    counts = "4 listings; 0 copies and 0 sets held back"
    expect run_command("stock outlets --out mon")
      == CommandResult { stdout: "pazar: {counts}\nvitrin: {counts}\n" }

    write_inputs(semaver(by_sait_faik), copies, "", [
      pazar_banning(["whatsapp", "kargo", "Kargo"]),
      vitrin,
    ])
    expect run_command("stock outlets --out o --since mon") == CommandResult {
      stdout: "pazar: {counts}; 0 to withdraw, 2 to update, 0 to add\n"
        + "vitrin: {counts}; 0 to withdraw, 0 to update, 0 to add\n",
    }

    bare = "Semaver. Sait Faik."
    expect column("pazar", "description")
      == [bare, "{bare} Satıcı notu: Kargosu bizden.", bare, bare]
    for name in ["feeds/vitrin.json", "catalog.html", "held-back.csv"] {
      expect saved("o/{name}") == saved("mon/{name}")
    }

    for note in ["Temiz kopya. WhatsApp'tan yazın.", "KARGO/posta bedava."] {
      expect saved("o/feeds/vitrin.json").contains(note)
    }
  })
}

test "banned words match by Turkish rules, and may be numbers" with scenarios {
  on_machine(() => {
    copies = noted([
      "İNDİRİM yapılır", "INDIRIM yapılır", "Pazarlık olur", "Kapıda ödeme", "Tel: 0532-111",
      "Raf 05321",
    ])
    pazar = pazar_banning(["indirim", "PAZARLIK", "o\u{308}deme", "0532"])
    expect run_on(semaver(by_sait_faik), copies, "", [pazar]).exit_code == 0
    expect column("pazar", "description")
      == ["", " Satıcı notu: INDIRIM yapılır.", "", "", "", " Satıcı notu: Raf 05321."].map(
        note => "Semaver. Sait Faik.{note}"
      )
  })
}

test "a note takes the room of a banned sentence that the program wrote" with scenarios {
  on_machine(() => {
    edition = semaver(by_sait_faik + `, "isbn": "9789750807140"`)
    pazar = pazar_banning(["ISBN"], `"title": 80, "description": 45`)
    expect run_on(edition, noted(["Temiz kopya"]), "", [pazar]).exit_code == 0
    expect column("pazar", "description") == ["Semaver. Sait Faik. Satıcı notu: Temiz kopya."]
    expect column("pazar", "isbn") == ["9789750807140"]
  })
}

test "a set loses just the note that has a banned word" with scenarios {
  on_machine(() => {
    copies = [
      shop_book("K1", "memed", `"price": 90, "set": "T1", "volumes": [1], "note": "Kargo bedava"`),
      shop_book("K2", "memed", `"price": 90, "set": "T1", "volumes": [2], "note": "Ayracı içinde"`),
    ]
    expect run_on(memed(2), copies, `{"id": "T1", "price": 150}`, [
      pazar_banning(["kargo"]),
    ]).exit_code == 0
    expect column("pazar", "description")
      == ["İnce Memed. Yaşar Kemal. Satıcı notu (2. cilt): Ayracı içinde."]
  })
}

test "a description may end up empty, while the other fields keep the word" with scenarios {
  on_machine(() => {
    edition = `{"id": "hava", "title": "Hava Kargo Taşımacılığı", "publisher": "Kargo Yayınları"}`
    pazar = outlet_json("pazar", fields: `, "banned_words": ["kargo"], "required": ["publisher"]`)
    expect run_on(edition, [shop_book("K1", "hava", `"price": 90`)], "", [pazar]).exit_code == 0
    expect saved("o/feeds/pazar.csv").lines()[1..] == [
      "K1,Ada Sahaf,Hava Kargo Taşımacılığı - Kargo Yayınları,,,Kargo Yayınları,,,,,,,Kitap,İyi,90.00,,K1",
    ]
    expect run_command("stock outlets --out next --since o") == CommandResult {
      stdout: "pazar: 1 listing; 0 copies and 0 sets held back; 0 to withdraw, 0 to update, 0 to add\n",
    }
  })
}

test "an entry that isn't one word is refused, and nothing is written" with scenarios {
  on_machine(() => {
    words: List<Text> = each(["kargo", "kapıda ödeme"], [""])
    expect run_on(semaver(by_sait_faik), noted([none]), "", [pazar_banning(words)]) == refusal(
      "outlets: \"[0].banned_words[{words.size - 1}]\": "
        + "has to be exactly one word, of letters and digits"
    )
    expect outputs_in("o").is_empty()
  })
}

test "what has a banned word in its faults is held back from just that outlet" with scenarios {
  on_machine(() => {
    copies = [
      shop_book("K1", "memed", `"price": 90, "set": "T1", "volumes": [1], "publisher": "Can"`),
      shop_book("K2", "memed", `"price": 90, "set": "T1", "volumes": [2], "publisher": "Cem"`),
      shop_book(
        "K3",
        "semaver",
        `"price": 90, "defects": [{"kind": "stains", "detail": "kargo etiketi"}]`,
      ),
    ]
    both = [pazar_banning(["kargo", "yayınevi"]), outlet_json("vitrin")]
    expect run_on(
      "{memed(2)}, {semaver(by_sait_faik)}",
      copies,
      `{"id": "T1", "price": 150}`,
      both,
    ).exit_code == 0
    expect held_back("o") == [
      "pazar T1: its faults have the word yayınevi, which the outlet bans",
      "pazar K3: its faults have the word kargo, which the outlet bans",
    ]
    expect column("pazar", "id") == ["K1", "K2"] and column("vitrin", "id") == ["T1", "K3"]
  })
}

test "every file of sales counts" with scenarios {
  on_machine(() => {
    write_shop(more_copies: [shop_book("K3", "semaver", `"price": 70`)], outlet_list: [
      outlet_json("pazar"),
      outlet_json("vitrin", format: :json),
    ])
    write_file("a.txt", "K1")
    write_file("b.txt", "K3\n")
    write_file("c.txt", "K3\n")
    counts = "2 listings; 0 copies and 0 sets held back"
    expect run_command("stock outlets --sold a.txt --sold b.txt --sold c.txt --out o")
      == CommandResult {
        stdout: "pazar: {counts}\nvitrin: {counts}\n2 copies sold\n",
        stderr: "sahaf: K3 was sold more than once\n",
      }

    vitrin = json.parse(saved("o/feeds/vitrin.json"))
    expect vitrin.root().items().map(row => row.at("id").text()) == ["T1", "K2"]
    expect column("pazar", "id") == ["T1", "K2"] and catalog_ids("o") == ["T1", "K2"]
  })
}

test "a repeated --since or --out is refused, and nothing is written" with scenarios {
  on_machine(() => {
    write_shop()
    expect run_command("stock outlets --out mon").exit_code == 0
    expect run_after("K5", "--since mon --out tue").exit_code == 0
    (options, repeated) = each(
      ("--since mon --since tue --out wed", "--since"),
      ("--since tue --out wed --since=tue", "--since"),
      ("--out thu --out wed", "--out"),
      ("--out thu -o wed", "--out"),
    )
    expect run_command("stock outlets {options}")
      == refusal("{repeated} was given twice (see --help)")
    expect outputs_in("wed").is_empty() and outputs_in("thu").is_empty()
  })
}

table Sale | id: Str {
  single   | "K1"
  another  | "K2"
  volume   | "K4"
  set      | "T1"
}

// How an editor might save a file of sales.
table Saving | start: Str | line_break: Str | end: Str {
  plain      | ""         | "\n"            | "\n"
  unfinished | ""         | "\n"            | ""
  windows    | "\u{feff}" | "\r\n"          | "\r\n"
}

type SalesFiles = List<(List<Sale>, Saving)> where 1 <= it.size <= 4

test "sales count the same, however they're divided among files" (files: SalesFiles)
    with scenarios {
  on_machine(() => {
    write_shop()
    var options = "", lines = List<Text>()
    for at, (sold, saving) in files {
      ids = sold.map(sale => "{sale.id}")
      write_file("sold{at}", "{saving.start}{ids.join(saving.line_break)}{saving.end}")
      options += " --sold sold{at}"
      lines += ids
    }

    expect run_command("stock outlets --out o{options}") == run_after(lines.join("\n"), "--out one")
    expect outputs_in("o").size == 4 and outputs_in("o") == outputs_in("one")
    expect not catalog_ids("o").any(id => lines.has(id))
  })
}

test "each file of sales is checked, and none is overwritten" with scenarios {
  on_machine(() => {
    write_shop()
    write_file("good", "K1\nK2\n")
    write_file("mistyped", "K4\nk5\n")
    write_file("o/held-back.csv", "K4")
    (file, message) = each(
      ("x", `"x": no such file or folder`),
      ("mistyped", "mistyped: line 2: no copy or set has the id k5"),
      ("o/held-back.csv", "o/held-back.csv would be overwritten, so choose another --out"),
    )
    options = each("--sold {file} --sold good", "--sold good --sold {file}")
    expect run_command("stock outlets -o o {options}") == refusal(message)
    expect outputs_in("o").keys() == ["held-back.csv"]
  })
}

fn has_feeds_refusal(folder: Str) -> CommandResult {
  refusal(
    "{folder} already has a feeds folder. If you uploaded it, use it as --since and choose "
      + "another --out. If you didn't, delete it"
  )
}

test "a day's command can't be repeated, so what it added is still withdrawn" with scenarios {
  on_machine(() => {
    write_shop(outlet_list: [outlet_json("pazar")])
    expect run_command("stock outlets --out mon").exit_code == 0
    expect run_after("K5\n", "--since mon --out tue").exit_code == 0
    uploaded = (outputs_in("mon"), outputs_in("tue"))
    expect run_after("K5\nK4\n", "--since mon --out tue") == has_feeds_refusal("tue")
    expect (outputs_in("mon"), outputs_in("tue")) == uploaded

    expect run_after("K5\nK4\n", "--since tue --out wed") == CommandResult {
      stdout: "pazar: 2 listings; 1 copy and 1 set held back; 1 to withdraw, 0 to update, 0 to add\n"
        + "2 copies sold\n",
    }

    expect pazar_changes("wed") == ["withdraw K4 280.00 K4"]
  })
}

type Day = mon | tue | wed
data Round { sale: Sale, since: Day?, out: Day }
type Rounds = List<Round> where it.size <= 6

test "a run with --since only ever writes to a folder that had no feeds" (rounds: Rounds)
    with scenarios {
  on_machine(() => {
    write_shop()
    expect run_command("stock outlets --out mon").exit_code == 0
    var written = Set.of([Day.mon]), lines = ""
    for round in rounds {
      had = Day.all.map(day => outputs_in(day.name))
      lines += "{round.sale.id}\n"
      since = if round.since is some(day) { " --since {day.name}" } else { "" }
      code = run_after(lines, "--out {round.out.name}{since}").exit_code

      is_refused = round.since is some(day) and (written.has(round.out) or not written.has(day))
      expect code == if is_refused { 2 } else { 0 }
      for at, day in Day.all {
        if is_refused or day != round.out { expect outputs_in(day.name) == had[at] }
      }

      if not is_refused { written.add(round.out) }
    }
  })
}

test "a run with --since doesn't overwrite the feeds of one that ran beside it" with scenarios {
  on_machine(() => {
    write_shop()
    write_file("old/feeds/pazar.csv", old_csv)
    write_file("sold", "K4")
    results = tasks.map([since_old, "{since_old} --sold sold"], command => run_command(command))
    expect results.map(result => result.exit_code).sorted() == [0, 2]
    expect column("pazar", "id").has("T1") == (results[0].exit_code == 0)
  })
}

fn unsold_refusal(outlet_name: Str, set: Str, id: Str) -> CommandResult {
  refusal(
    "the set {set} is sold, but {outlet_name}'s old feed lists it with {id}, which isn't. Add {id} "
      + "to the sales or, if you still have it, record the copies that were sold in place of {set}"
  )
}

test "a copy that left its set too late isn't put on sale when the set sells" with scenarios {
  on_machine(() => {
    write_shop(outlet_list: [outlet_json("pazar")])
    expect run_command("stock outlets --out mon").exit_code == 0
    write_shop(is_k4_in_set: false, outlet_list: [outlet_json("pazar")])
    expect run_after("T1\n", "--since mon --out tue") == unsold_refusal("pazar", "T1", "K4")
    expect outputs_in("tue").is_empty()

    expect run_after("K5\nK6\n", "--since mon --out tue") == CommandResult {
      stdout: "pazar: 3 listings; 0 copies and 0 sets held back; 1 to withdraw, 0 to update, 1 to add\n"
        + "2 copies sold\n",
    }

    expect pazar_changes("tue") == ["withdraw T1 750.00 K4 K5 K6", "add K4 280.00 K4"]
    expect run_after("T1\nK4\n", "--since mon --out wed").exit_code == 0
    expect pazar_changes("wed") == ["withdraw T1 750.00 K4 K5 K6"]

    // Without --since, the stock alone says what a set has.
    expect run_after("T1\n").exit_code == 0 and column("pazar", "id") == ["K1", "K2", "K4"]
  })
}

// Where a volume of the set Ş1 is on the day after it was uploaded.
type Whereabouts = in_set | alone | in_other_set | cleared_out
data Volume { today: Whereabouts, is_named_in_sales: Bool }

// The first letter of the sets' ids and the volumes'.
table Accent | letter: Str {
  composed   | "Ş"
  apart      | "S\u{327}"
}

// Only the second outlet takes sets.
fn write_volumes(places: [Whereabouts], accent: Accent, format: Format) {
  var copies = List<Text>()
  for at, place in places {
    set = match place {
      :in_set => ", \"set\": \"{accent.letter}1\""
      :in_other_set => ", \"set\": \"{accent.letter}2\""
      :alone => ""
      :cleared_out => continue
    }

    copies.push(
      shop_book("{accent.letter}-{at}", "memed", "\"price\": 90, \"volumes\": [{at + 1}]{set}")
    )
  }

  sets = [1, 2].map(number => "\{\"id\": \"{accent.letter}{number}\", \"price\": 750}")
  write_inputs(memed(3), copies, sets.join(", "), [
    outlet_json("vitrin", fields: `, "takes_sets": false`),
    outlet_json("pazar", format: format),
  ])
}

test "a run is refused just when a sold set was uploaded with a copy that's now unsold" (
  volumes: [Volume; 3],
  is_set_sold: Bool,
  is_other_set_sold: Bool,
  accents: [Accent; 3],
  format: Format,
) with scenarios {
  on_machine(() => {
    [on_monday, today, in_sales] = accents else panic("there are three")
    write_volumes([:in_set, :in_set, :in_set], on_monday, format)
    expect run_command("stock outlets --out mon").exit_code == 0
    write_volumes(volumes.map(volume => volume.today), today, :csv)

    var lines = "", unsold = List<Text>()
    if is_set_sold { lines += "{in_sales.letter}1\n" }
    if is_other_set_sold { lines += "{in_sales.letter}2\n" }
    for at, volume in volumes {
      if volume.today is :cleared_out { continue }

      is_sold_in_set = volume.today is :in_set and is_set_sold
        or volume.today is :in_other_set and is_other_set_sold
      if volume.is_named_in_sales {
        lines += "{in_sales.letter}-{at}\n"
      } else if not is_sold_in_set {
        unsold.push("{today.letter}-{at}")
      }
    }

    result = run_after(lines, "--since mon --out o")
    if is_set_sold and unsold.first() is some(id) {
      expect result == unsold_refusal("pazar", "{today.letter}1", id)
      expect outputs_in("o").is_empty()
    } else {
      expect result.exit_code == 0 and column("vitrin", "id") == unsold
    }
  })
}

test "a copy is in its set and its edition however their accents were typed, but not their case"
    with scenarios {
  on_machine(() => {
    editions = `
      {"id": "sefiller", "title": "Sefiller", "volume_count": 2},
      {"id": "çalıkuşu", "title": "Çalıkuşu"}
      `
    copies = [
      shop_book("K1", "sefiller", `"set": "Ş1", "volumes": [1]`),
      shop_book("K2", "sefiller", `"set": "S\u03271", "volumes": [2]`),
      shop_book("K3", `c\u0327alıkus\u0327u`, `"price": 60`),
      shop_book("K4", "Çalıkuşu", `"price": 60`),
    ]
    expect run_on(editions, copies, `{"id": "Ş1", "price": 900}`, [outlet_json("pazar")])
      == CommandResult { stdout: "pazar: 2 listings; 1 copy and 0 sets held back\n" }
    expect saved("o/feeds/pazar.csv").lines()[1..] == [
      "Ş1,Ada Sahaf,Sefiller 2 Cilt Takım,,,,,,,,,,Kitap,İyi,900.00,Sefiller.,K1 K2",
      "K3,Ada Sahaf,Çalıkuşu,,,,,,,,,,Kitap,İyi,60.00,Çalıkuşu.,K3",
    ]
    expect held_back("o") == ["pazar K4: there's no edition Çalıkuşu"]
  })
}

data Naming { set: Accent, edition: Accent }

// A whole set, whose own entries are spelled one way and whose copies may name them in others.
fn write_set(entries: Naming, names: [Naming]) {
  copies = List.filled_by(
    names.size,
    at => shop_book(
      "K{at + 1}",
      "{names[at].edition.letter}iirler",
      "\"price\": 90, \"set\": \"{names[at].set.letter}1\", \"volumes\": [{at + 1}]",
    ),
  )
  write_inputs(
    "\{\"id\": \"{entries.edition.letter}iirler\", \"title\": \"Şiirler\", \"volume_count\": {names.size}}",
    copies,
    "\{\"id\": \"{entries.set.letter}1\", \"price\": 750}",
    shop_outlets(),
  )
}

test "retyping the accents in a copy's set or edition changes nothing" (
  entries: Naming,
  names: [Naming; 3],
) with scenarios {
  on_machine(() => {
    for sale_lines in ["K2", "Ş1", ""] {
      write_set(entries, [entries, entries, entries])
      as_entered = run_after(sale_lines, "--out same")
      write_set(entries, names)
      expect run_after(sale_lines) == as_entered
      expect outputs_in("o").size == 4 and outputs_in("o") == outputs_in("same")
    }

    expect column("pazar", "id") == ["{entries.set.letter}1"]
    expect column("pazar", "copies") == ["K1 K2 K3"]
  })
}

test "a surname stays whole before v.d., haz., fils or an initial" with scenarios {
  on_machine(() => {
    authors: List<Text> = [
      "Halil İnalcık v.d.",
      "Mehmet Kaplan haz.",
      "Alexandre Dumas fils",
      "Tarık Dursun K.",
      "Uzunçarşılı İ. H.",
      "Ahmet H. Tanpınar",
      "Ahmet Mithat Efendi",
    ]
    copies = List.filled_by(authors.size, at => {
      translator = if at == 2 { `, "translator": "Tarık Dursun K"` } else { "" }
      shop_book("K{at + 1}", "e", "\"price\": 90, \"authors\": [\"{authors[at]}\"]{translator}")
    })

    both = [
      outlet_json("pazar", `"title": 80, "author": 15, "translator": 13`),
      outlet_json("dar", `"title": 24`, `, "title_case": "upper"`),
    ]
    counts = "7 listings; 0 copies and 0 sets held back"
    expect run_on(`{"id": "e", "title": "Yazılar"}`, copies, "", both)
      == CommandResult { stdout: "pazar: {counts}\ndar: {counts}\n" }

    expect column("pazar", "author") == [
      "H. İnalcık v.d.", "M. Kaplan haz.", "A. Dumas fils", "Tarık Dursun K.", "", "A. H. Tanpınar",
      "A. M. Efendi",
    ]
    expect column("pazar", "translator")[2] == "T. Dursun K"
    expect column("pazar", "title") == authors.map(author => "Yazılar - {author}")
    expect column("dar", "author") == authors
    expect column("dar", "title") == [
      "YAZILAR",
      "YAZILAR - M. KAPLAN HAZ.",
      "YAZILAR - A. DUMAS FİLS",
      "YAZILAR - T. DURSUN K.",
      "YAZILAR",
      "YAZILAR - A. H. TANPINAR",
      "YAZILAR - A. M. EFENDİ",
    ]
  })
}
