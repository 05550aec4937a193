// What the feeds say of a copy or a set.
import server/scenarios { CommandResult, run_command, write_file }
import ../helpers { outlet_json }
import ../main { on_machine }
import ./running { cells, column, held_back, run_on, saved }
import ./samples { empty_stock, example_summary, shop_book, write_example }

test "the example" with scenarios {
  on_machine(() => {
    write_example()
    expect run_command("stock outlets --out o") == CommandResult { stdout: example_summary }
    expect cells("o/feeds/pazar.csv", ["id", "title", "grade"]).map(row => row.join(" | ")) == [
      "T1 | İNCE MEMED 3/4 CİLT - YAŞAR KEMAL - 2004 (EKSİK CİLT) | İyi",
      "K1 | SAATLERİ AYARLAMA ENSTİTÜSÜ - AHMET HAMDİ TANPINAR - İMZALI | İyi",
      "K2 | ÇALIKUŞU - REŞAT NURİ GÜNTEKİN - İNKILÂP KİT. (EKSİK SAYFA) | Yıpranmış",
      "K3 | IŞIK DOĞUDAN GELİR - CEMİL MERİÇ - PINAR YAYINLARI - 1984 | Sıfır Gibi",
    ]
    expect saved("o/feeds/vitrin.json")
      .contains(`"title": "İnce Memed 1. Cilt - Yaşar Kemal (EKSİK CİLT)"`)
    expect held_back("o") == [
      "vitrin T1: the outlet doesn't take sets",
      "vitrin K2: the outlet has no grade as low as fair",
      "vitrin K3: the outlet has no category for Düşünce",
      "vitrin K5: its set T1 isn't listed, and it has no price of its own",
      "vitrin K6: its set T1 isn't listed, and it has no price of its own",
    ]
  })
}

test "an empty stock empties the feeds" with scenarios {
  on_machine(() => {
    write_example()
    expect run_command("stock outlets -o o").exit_code == 0
    write_file("empty", empty_stock)
    expect run_command("empty outlets -o o").exit_code == 0
    expect saved("o/feeds/pazar.csv").lines().size == 1 and saved("o/feeds/vitrin.json") == "[]\n"
  })
}

test "a 1987 copy isn't a first printing because its edition of 1955 was" with scenarios {
  on_machine(() => {
    editions = `
      {"id": "memed", "title": "İnce Memed", "authors": ["Yaşar Kemal"], "year": 1955, "printing": 1},
      {"id": "yilsiz", "title": "Semaver", "printing": 2}
      `
    copies = [
      shop_book("K1", "memed", `"price": 90, "year": 1987`),
      shop_book("K2", "memed", `"price": 18500`),
      shop_book("K3", "memed", `"price": 18.5, "year": 1955`),
      shop_book("K4", "memed", `"price": 90, "year": 1987, "printing": 12`),
      shop_book("K5", "yilsiz", `"price": 90, "year": 1952`),
    ]
    both = [outlet_json("pazar"), outlet_json("nadir", fields: `, "required": ["printing"]`)]
    expect run_on(editions, copies, "", both) == CommandResult {
      stdout: "pazar: 5 listings; 0 copies and 0 sets held back\n"
        + "nadir: 4 listings; 1 copy and 0 sets held back\n",
    }

    expect column("pazar", "title")[..3] == [
      "İnce Memed - Yaşar Kemal - 1987",
      "İnce Memed - Yaşar Kemal - 1. Baskı - 1955",
      "İnce Memed - Yaşar Kemal - 1. Baskı - 1955",
    ]
    expect column("pazar", "printing") == ["", "1", "1", "12", "2"]
    expect column("pazar", "description")[0] == "İnce Memed. Yaşar Kemal. 1987."
    expect column("pazar", "price")[..3] == ["90.00", "18500.00", "18.50"]
  })
}

test "a set of two publishers' volumes says so, or isn't listed" with scenarios {
  on_machine(() => {
    editions = `
      {"id": "can", "title": "Savaş ve Barış", "authors": ["Lev Tolstoy"], "volume_count": 2,
       "publisher": "Can Yayınları", "translator": "Leyla Soykut", "language": "Türkçe"},
      {"id": "is", "title": "Savaş ve Barış", "authors": ["Lev Tolstoy"], "volume_count": 2,
       "publisher": "İş Bankası", "translator": "Tansu Akgün", "language": "Türkçe"}
      `
    copies = [
      shop_book("K1", "can", `"set": "T1", "volumes": [1], "price": 200`),
      shop_book("K2", "is", `"set": "T1", "volumes": [2], "defects": [{"kind": "stains"}]`),
    ]
    set = `{"id": "T1", "price": 500, "publisher": "Can Yayınları"}`
    both = [
      outlet_json("tam", `"title": 80, "description": 70`),
      outlet_json("dar", `"title": 80, "description": 69`),
    ]
    expect run_on(editions, copies, set, both) == CommandResult {
      stdout: "tam: 1 listing; 0 copies and 0 sets held back\n"
        + "dar: 1 listing; 1 copy and 1 set held back\n",
    }

    faults = "Leke (2. cilt). Ciltlerin yayınevi farklı. Ciltlerin çevirmeni farklı."
    expect column("tam", "description") == [faults]
    expect saved("o/catalog.html").contains("<p class=\"faults\">{faults}</p>")
    expect column("tam", "title") == ["Savaş ve Barış 2 Cilt Takım - Lev Tolstoy - Can Yayınları"]
    expect column("tam", "grade") == ["İyi"] and column("dar", "id") == ["K1"]
  })
}

test "two languages make a mixed set, but two years or one translator don't" with scenarios {
  on_machine(() => {
    edition = `
      {"id": "can", "title": "Savaş ve Barış", "authors": ["Lev Tolstoy"], "volume_count": 2,
       "publisher": "Can Yayınları", "year": 1990}
      `
    copies = [
      shop_book("K1", "can", `"set": "T1", "volumes": [1], "translator": "Leyla Soykut"`),
      shop_book("K2", "can", `"set": "T1", "volumes": [2], "year": 1994`),
      shop_book("K3", "can", `"set": "T2", "volumes": [1], "language": "Türkçe"`),
      shop_book("K4", "can", `"set": "T2", "volumes": [2], "language": "Rusça"`),
    ]
    sets = `{"id": "T1", "price": 500}, {"id": "T2", "price": 500}`
    both = [
      outlet_json("tam", `"title": 80, "description": 22`),
      outlet_json("dar", `"title": 80, "description": 21`),
    ]
    expect run_on(edition, copies, sets, both) == CommandResult {
      stdout: "tam: 2 listings; 0 copies and 0 sets held back\n"
        + "dar: 1 listing; 2 copies and 1 set held back\n",
    }

    expect column("tam", "description") == ["Savaş ve Barış.", "Ciltlerin dili farklı."]
  })
}

test "a book about skin care isn't called C. Bakımı" with scenarios {
  on_machine(() => {
    edition = `{"id": "e", "title": "Cilt Bakımı ve Takım Çalışması", "authors": ["Ayşe Yılmaz"]}`
    both = [outlet_json("pazar", `"title": 42`), outlet_json("dar", `"title": 5`)]
    expect run_on(edition, [shop_book("K1", "e", `"price": 90`)], "", both) == CommandResult {
      stdout: "pazar: 1 listing; 0 copies and 0 sets held back\n"
        + "dar: 0 listings; 1 copy and 0 sets held back\n",
    }

    expect column("pazar", "title") == ["Cilt Bakımı ve Takım Çalışması - A. Yılmaz"]
  })
}

test "title case doesn't garble TÜRKÇE-İNGİLİZCE or XLII" with scenarios {
  on_machine(() => {
    editions = `
      {"id": "e1", "title": "TÜRKÇE-İNGİLİZCE"}, {"id": "e2", "title": "KİTAB-ÜL HİYEL"},
      {"id": "e3", "title": "TARİH-İ CEVDET"}, {"id": "e4", "title": "BELLETEN XLII"}
      `
    copies = [1, 2, 3, 4].map(number => shop_book("K{number}", "e{number}", `"price": 90`))
    both = [
      outlet_json("pazar", fields: `, "title_case": "title"`),
      outlet_json("dar", `"unit": "bytes", "title": 18`, `, "title_case": "title"`),
    ]
    expect run_on(editions, copies, "", both) == CommandResult {
      stdout: "pazar: 4 listings; 0 copies and 0 sets held back\n"
        + "dar: 3 listings; 1 copy and 0 sets held back\n",
    }

    expect column("pazar", "title")
      == ["Türkçe-İngilizce", "Kitab-ül Hiyel", "Tarih-i Cevdet", "Belleten XLII"]
  })
}

test "Türk Dil Kurumu isn't given initials, as a person is" with scenarios {
  on_machine(() => {
    editions = `
      {"id": "e", "title": "Yazım Kılavuzu", "authors": ["Türk Dil Kurumu"]},
      {"id": "f", "title": "Huzur", "authors": ["Ahmet Hamdi Tanpınar"]}
      `
    copies = [shop_book("K1", "e", `"price": 90`), shop_book("K2", "f", `"price": 90`)]
    both = [
      outlet_json("pazar", `"title": 30`),
      outlet_json("dar", `"title": 80, "author": 14`, `, "required": ["author"]`),
    ]
    expect run_on(editions, copies, "", both) == CommandResult {
      stdout: "pazar: 2 listings; 0 copies and 0 sets held back\n"
        + "dar: 1 listing; 1 copy and 0 sets held back\n",
    }

    expect column("pazar", "title") == ["Yazım Kılavuzu", "Huzur - Ahmet Hamdi Tanpınar"]
    expect column("dar", "author") == ["A. H. Tanpınar"]
  })
}

test "a surname stays whole before v.d., haz., fils or an initial" with scenarios {
  on_machine(() => {
    authors: List<Text> = [
      "Halil İnalcık v.d.",
      "Mehmet Kaplan haz.",
      "Alexandre Dumas fils",
      "Tarık Dursun K.",
      "Uzunçarşılı İ. H.",
      "Ahmet H. Tanpınar",
      "Ahmet Mithat Efendi",
    ]
    copies = List.filled_by(authors.size, at => {
      translator = if at == 2 { `, "translator": "Tarık Dursun K"` } else { "" }
      shop_book("K{at + 1}", "e", "\"price\": 90, \"authors\": [\"{authors[at]}\"]{translator}")
    })

    both = [
      outlet_json("pazar", `"title": 80, "author": 15, "translator": 13`),
      outlet_json("dar", `"title": 24`, `, "title_case": "upper"`),
    ]
    counts = "7 listings; 0 copies and 0 sets held back"
    expect run_on(`{"id": "e", "title": "Yazılar"}`, copies, "", both)
      == CommandResult { stdout: "pazar: {counts}\ndar: {counts}\n" }

    expect column("pazar", "author") == [
      "H. İnalcık v.d.", "M. Kaplan haz.", "A. Dumas fils", "Tarık Dursun K.", "", "A. H. Tanpınar",
      "A. M. Efendi",
    ]
    expect column("pazar", "translator")[2] == "T. Dursun K"
    expect column("pazar", "title") == authors.map(author => "Yazılar - {author}")
    expect column("dar", "author") == authors
    expect column("dar", "title") == [
      "YAZILAR",
      "YAZILAR - M. KAPLAN HAZ.",
      "YAZILAR - A. DUMAS FİLS",
      "YAZILAR - T. DURSUN K.",
      "YAZILAR",
      "YAZILAR - A. H. TANPINAR",
      "YAZILAR - A. M. EFENDİ",
    ]
  })
}
