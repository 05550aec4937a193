// What the feeds say of a copy or a set.
import server/scenarios { CommandResult, run_command, write_file }
import ../helpers { outlet_json }
import ../main { on_machine }
import ./running {
  Uploaded, cells, column, expect_no_changes, held_back, run_on, saved, write_inputs,
}
import ./samples { empty_stock, example_summary, nutuk_in_two, semaver, shop_book, write_example }

test "the example" with scenarios {
  on_machine(() => {
    write_example()
    expect run_command("stock outlets --out o") == CommandResult { stdout: example_summary }
    expect cells("o/feeds/pazar.csv", ["id", "title", "grade"]).map(row => row.join(" | ")) == [
      "T1 | İNCE MEMED 3/4 CİLT - YAŞAR KEMAL - 2004 (EKSİK CİLT) | İyi",
      "K1 | SAATLERİ AYARLAMA ENSTİTÜSÜ - AHMET HAMDİ TANPINAR - İMZALI | İyi",
      "K2 | ÇALIKUŞU - REŞAT NURİ GÜNTEKİN - İNKILÂP KİT. (EKSİK SAYFA) | Yıpranmış",
      "K3 | IŞIK DOĞUDAN GELİR - CEMİL MERİÇ - PINAR YAYINLARI - 1984 | Sıfır Gibi",
    ]
    expect saved("o/feeds/vitrin.json")
      .contains(`"title": "İnce Memed 1. Cilt - Yaşar Kemal (EKSİK CİLT)"`)
    expect held_back("o") == [
      "vitrin T1: the outlet doesn't take sets",
      "vitrin K2: the outlet has no grade as low as fair",
      "vitrin K3: the outlet has no category for Düşünce",
      "vitrin K5: its set T1 isn't listed, and it has no price of its own",
      "vitrin K6: its set T1 isn't listed, and it has no price of its own",
    ]
  })
}

test "an empty stock empties the feeds" with scenarios {
  on_machine(() => {
    write_example()
    expect run_command("stock outlets -o o").exit_code == 0
    write_file("empty", empty_stock)
    expect run_command("empty outlets -o o").exit_code == 0
    expect saved("o/feeds/pazar.csv").lines().size == 1 and saved("o/feeds/vitrin.json") == "[]\n"
  })
}

test "each copy and set gets the best label whose promise it keeps" with scenarios {
  on_machine(() => {
    grades = ["new", "like_new", "very_good", "good", "fair", "poor"]
    singles = List.filled_by(6, at => shop_book("K{at + 1}", "semaver", `"price": 90`, grades[at]))
    volumes: List<Text> = [
      shop_book("K7", "nutuk", `"set": "T1", "volumes": [1], "price": 90`, "new"),
      shop_book("K8", "nutuk", `"set": "T1", "volumes": [2]`, "fair"),
      shop_book("K9", "nutuk", `"set": "T2", "volumes": [1], "price": 90`, "new"),
      shop_book("K10", "nutuk", `"set": "T2", "volumes": [2], "price": 90`, "poor"),
    ]
    sets = `{"id": "T1", "price": 300}, {"id": "T2", "price": 300}`
    scale = `{"label": "B", "at_least": "good"}, {"label": "C", "at_least": "fair"}, `
      + `{"label": "A", "at_least": "like_new"}`
    write_inputs("{semaver()}, {nutuk_in_two}", singles + volumes, sets, [
      outlet_json(grades: scale),
    ])
    expect_no_changes([
      Uploaded {
        outlet: "pazar",
        counts: "7 listings; 2 copies and 1 set held back",
        rows: [
          "T1,Ada Sahaf,Nutuk 2 Cilt Takım,,,,,,,,,,Kitap,C,300.00,Nutuk.,K7 K8",
          "K1,Ada Sahaf,Semaver,,,,,,,,,,Kitap,A,90.00,Semaver.,K1",
          "K2,Ada Sahaf,Semaver,,,,,,,,,,Kitap,A,90.00,Semaver.,K2",
          "K3,Ada Sahaf,Semaver,,,,,,,,,,Kitap,B,90.00,Semaver.,K3",
          "K4,Ada Sahaf,Semaver,,,,,,,,,,Kitap,B,90.00,Semaver.,K4",
          "K5,Ada Sahaf,Semaver,,,,,,,,,,Kitap,C,90.00,Semaver.,K5",
          "K9,Ada Sahaf,Nutuk 1. Cilt (EKSİK CİLT),,,,,,,,,,Kitap,A,90.00,Eksik cilt: 2 (tamamı 2 cilt). Nutuk.,K9",
        ],
      },
    ])
  })
}

test "a category goes to its own place, its parent's or the default" with scenarios {
  on_machine(() => {
    copies = [
      shop_book("K1", "semaver", `"price": 90, "category": "edebiyat/ŞİİR/Divan"`),
      shop_book("K2", "semaver", `"price": 90, "category": "Edebiyat/Roman"`),
      shop_book("K3", "semaver", `"price": 90, "category": "Edebiyatçılar"`),
      shop_book("K4", "semaver", `"price": 90`),
    ]
    places = `"categories": {"EDEBİYAT": "10", "Edebiyat/Şiir": "12"}`
    write_inputs(semaver(), copies, "", [
      outlet_json("pazar", categories: places + `, "default_category": "Kitap"`),
      outlet_json("dar", categories: places),
    ])
    expect_no_changes([
      Uploaded {
        outlet: "pazar",
        counts: "4 listings; 0 copies and 0 sets held back",
        rows: [
          "K1,Ada Sahaf,Semaver,,,,,,,,,,12,İyi,90.00,Semaver.,K1",
          "K2,Ada Sahaf,Semaver,,,,,,,,,,10,İyi,90.00,Semaver.,K2",
          "K3,Ada Sahaf,Semaver,,,,,,,,,,Kitap,İyi,90.00,Semaver.,K3",
          "K4,Ada Sahaf,Semaver,,,,,,,,,,Kitap,İyi,90.00,Semaver.,K4",
        ],
      },
      Uploaded {
        outlet: "dar",
        counts: "2 listings; 2 copies and 0 sets held back",
        rows: [
          "K1,Ada Sahaf,Semaver,,,,,,,,,,12,İyi,90.00,Semaver.,K1",
          "K2,Ada Sahaf,Semaver,,,,,,,,,,10,İyi,90.00,Semaver.,K2",
        ],
      },
    ])
  })
}

test "a title gives up its least important words first, and never its warning" with scenarios {
  on_machine(() => {
    edition = `
      {"id": "e", "title": "Saatleri Ayarlama Enstitüsü", "authors": ["Ahmet Hamdi Tanpınar"],
       "publisher": "Remzi Kitabevi", "year": 1961, "printing": 1}
      `
    copies = [
      shop_book("K1", "e", `"price": 90, "signatures": [{"by": "author"}]`),
      shop_book("K2", "e", `"price": 90, "defects": [{"kind": "missing_pages"}]`),
    ]
    outlet_list = [("genis", 94), ("orta", 49), ("dar", 24), ("endar", 23)].map(
      ((name, max)) => outlet_json(name, "\"title\": {max}, \"description\": 18")
    )
    write_inputs(edition, copies, "", outlet_list)
    expect_no_changes([
      Uploaded {
        outlet: "genis",
        counts: "2 listings; 0 copies and 0 sets held back",
        rows: [
          "K1,Ada Sahaf,Saatleri Ayarlama Enstitüsü - Ahmet Hamdi Tanpınar - İmzalı - 1. Baskı - Remzi Kitabevi - 1961,Ahmet Hamdi Tanpınar,,Remzi Kitabevi,1961,1,,,,,Kitap,İyi,90.00,Yazarından imzalı.,K1",
          "K2,Ada Sahaf,Saatleri Ayarlama Enstitüsü - Ahmet Hamdi Tanpınar - 1. Bs. - Remzi Kit. - 1961 (EKSİK SAYFA),Ahmet Hamdi Tanpınar,,Remzi Kitabevi,1961,1,,,,,Kitap,İyi,90.00,Eksik sayfa. 1961.,K2",
        ],
      },
      Uploaded {
        outlet: "orta",
        counts: "2 listings; 0 copies and 0 sets held back",
        rows: [
          "K1,Ada Sahaf,Saatleri Ayarlama Enst. - A. H. Tanpınar - İmzalı,Ahmet Hamdi Tanpınar,,Remzi Kitabevi,1961,1,,,,,Kitap,İyi,90.00,Yazarından imzalı.,K1",
          "K2,Ada Sahaf,Saatleri Ayarlama Enstitüsü - 1961 (EKSİK SAYFA),Ahmet Hamdi Tanpınar,,Remzi Kitabevi,1961,1,,,,,Kitap,İyi,90.00,Eksik sayfa. 1961.,K2",
        ],
      },
      Uploaded {
        outlet: "dar",
        counts: "2 listings; 0 copies and 0 sets held back",
        rows: [
          "K1,Ada Sahaf,Saatleri Ayarlama Enst.,Ahmet Hamdi Tanpınar,,Remzi Kitabevi,1961,1,,,,,Kitap,İyi,90.00,Yazarından imzalı.,K1",
          "K2,Ada Sahaf,Saatleri … (EKSİK SAYFA),Ahmet Hamdi Tanpınar,,Remzi Kitabevi,1961,1,,,,,Kitap,İyi,90.00,Eksik sayfa. 1961.,K2",
        ],
      },
      Uploaded {
        outlet: "endar",
        counts: "1 listing; 1 copy and 0 sets held back",
        rows: [
          "K1,Ada Sahaf,Saatleri Ayarlama Enst.,Ahmet Hamdi Tanpınar,,Remzi Kitabevi,1961,1,,,,,Kitap,İyi,90.00,Yazarından imzalı.,K1",
        ],
      },
    ])
  })
}

test "a set says which volume has each fault, and has no count of pages" with scenarios {
  on_machine(() => {
    edition = `
      {"id": "memed", "title": "İnce Memed", "authors": ["Yaşar Kemal"], "volume_count": 4,
       "pages": 436}
      `
    last = `"set": "T1", "volumes": [4], "note": "Ayracı içinde", `
      + `"defects": [{"kind": "missing_pages", "detail": "33-48"}]`
    first =
      `"set": "T1", "volumes": [1, 2], "defects": [{"kind": "other", "detail": "küf kokusu"}], `
        + `"signatures": [{"by": "author", "to": "Adalet Cimcoz"}]`
    copies = [shop_book("K1", "memed", last), shop_book("K2", "memed", first)]
    both = [outlet_json("pazar"), outlet_json("sayfali", fields: `, "required": ["pages"]`)]
    write_inputs(edition, copies, `{"id": "T1", "price": 750}`, both)
    expect_no_changes([
      Uploaded {
        outlet: "pazar",
        counts: "1 listing; 0 copies and 0 sets held back",
        rows: [
          `T1,Ada Sahaf,İnce Memed 3/4 Cilt - Yaşar Kemal - İmzalı (EKSİK SAYFA VE CİLT),Yaşar Kemal,,,,,,,,,Kitap,İyi,750.00,"Eksik cilt: 3 (tamamı 4 cilt). Eksik sayfa (4. cilt): 33-48. Kusur (1-2. cilt): küf kokusu. Yazarından imzalı (1-2. cilt), Adalet Cimcoz adına ithaflı. İnce Memed. Yaşar Kemal. Satıcı notu (4. cilt): Ayracı içinde.",K2 K1`,
        ],
      },
      Uploaded { outlet: "sayfali", counts: "0 listings; 2 copies and 1 set held back", rows: [] },
    ])
  })
}

test "a 1987 copy isn't a first printing because its edition of 1955 was" with scenarios {
  on_machine(() => {
    editions = `
      {"id": "memed", "title": "İnce Memed", "authors": ["Yaşar Kemal"], "year": 1955, "printing": 1},
      {"id": "yilsiz", "title": "Semaver", "printing": 2}
      `
    copies = [
      shop_book("K1", "memed", `"price": 90, "year": 1987`),
      shop_book("K2", "memed", `"price": 18500`),
      shop_book("K3", "memed", `"price": 18.5, "year": 1955`),
      shop_book("K4", "memed", `"price": 90, "year": 1987, "printing": 12`),
      shop_book("K5", "yilsiz", `"price": 90, "year": 1952`),
    ]
    both = [outlet_json("pazar"), outlet_json("nadir", fields: `, "required": ["printing"]`)]
    expect run_on(editions, copies, "", both) == CommandResult {
      stdout: "pazar: 5 listings; 0 copies and 0 sets held back\n"
        + "nadir: 4 listings; 1 copy and 0 sets held back\n",
    }

    expect column("pazar", "title")[..3] == [
      "İnce Memed - Yaşar Kemal - 1987",
      "İnce Memed - Yaşar Kemal - 1. Baskı - 1955",
      "İnce Memed - Yaşar Kemal - 1. Baskı - 1955",
    ]
    expect column("pazar", "printing") == ["", "1", "1", "12", "2"]
    expect column("pazar", "description")[0] == "İnce Memed. Yaşar Kemal. 1987."
    expect column("pazar", "price")[..3] == ["90.00", "18500.00", "18.50"]
  })
}

test "a set of two publishers' volumes says so, or isn't listed" with scenarios {
  on_machine(() => {
    editions = `
      {"id": "can", "title": "Savaş ve Barış", "authors": ["Lev Tolstoy"], "volume_count": 2,
       "publisher": "Can Yayınları", "translator": "Leyla Soykut", "language": "Türkçe"},
      {"id": "is", "title": "Savaş ve Barış", "authors": ["Lev Tolstoy"], "volume_count": 2,
       "publisher": "İş Bankası", "translator": "Tansu Akgün", "language": "Türkçe"}
      `
    copies = [
      shop_book("K1", "can", `"set": "T1", "volumes": [1], "price": 200`),
      shop_book("K2", "is", `"set": "T1", "volumes": [2], "defects": [{"kind": "stains"}]`),
    ]
    set = `{"id": "T1", "price": 500, "publisher": "Can Yayınları"}`
    both = [
      outlet_json("tam", `"title": 80, "description": 70`),
      outlet_json("dar", `"title": 80, "description": 69`),
    ]
    expect run_on(editions, copies, set, both) == CommandResult {
      stdout: "tam: 1 listing; 0 copies and 0 sets held back\n"
        + "dar: 1 listing; 1 copy and 1 set held back\n",
    }

    faults = "Leke (2. cilt). Ciltlerin yayınevi farklı. Ciltlerin çevirmeni farklı."
    expect column("tam", "description") == [faults]
    expect saved("o/catalog.html").contains("<p class=\"faults\">{faults}</p>")
    expect column("tam", "title") == ["Savaş ve Barış 2 Cilt Takım - Lev Tolstoy - Can Yayınları"]
    expect column("tam", "grade") == ["İyi"] and column("dar", "id") == ["K1"]
  })
}

test "two languages make a mixed set, but two years or one translator don't" with scenarios {
  on_machine(() => {
    edition = `
      {"id": "can", "title": "Savaş ve Barış", "authors": ["Lev Tolstoy"], "volume_count": 2,
       "publisher": "Can Yayınları", "year": 1990}
      `
    copies = [
      shop_book("K1", "can", `"set": "T1", "volumes": [1], "translator": "Leyla Soykut"`),
      shop_book("K2", "can", `"set": "T1", "volumes": [2], "year": 1994`),
      shop_book("K3", "can", `"set": "T2", "volumes": [1], "language": "Türkçe"`),
      shop_book("K4", "can", `"set": "T2", "volumes": [2], "language": "Rusça"`),
    ]
    sets = `{"id": "T1", "price": 500}, {"id": "T2", "price": 500}`
    both = [
      outlet_json("tam", `"title": 80, "description": 22`),
      outlet_json("dar", `"title": 80, "description": 21`),
    ]
    expect run_on(edition, copies, sets, both) == CommandResult {
      stdout: "tam: 2 listings; 0 copies and 0 sets held back\n"
        + "dar: 1 listing; 2 copies and 1 set held back\n",
    }

    expect column("tam", "description") == ["Savaş ve Barış.", "Ciltlerin dili farklı."]
  })
}

test "a book about skin care isn't called C. Bakımı" with scenarios {
  on_machine(() => {
    edition = `{"id": "e", "title": "Cilt Bakımı ve Takım Çalışması", "authors": ["Ayşe Yılmaz"]}`
    both = [outlet_json("pazar", `"title": 42`), outlet_json("dar", `"title": 5`)]
    expect run_on(edition, [shop_book("K1", "e", `"price": 90`)], "", both) == CommandResult {
      stdout: "pazar: 1 listing; 0 copies and 0 sets held back\n"
        + "dar: 0 listings; 1 copy and 0 sets held back\n",
    }

    expect column("pazar", "title") == ["Cilt Bakımı ve Takım Çalışması - A. Yılmaz"]
  })
}

test "title case doesn't garble TÜRKÇE-İNGİLİZCE or XLII" with scenarios {
  on_machine(() => {
    editions = `
      {"id": "e1", "title": "TÜRKÇE-İNGİLİZCE"}, {"id": "e2", "title": "KİTAB-ÜL HİYEL"},
      {"id": "e3", "title": "TARİH-İ CEVDET"}, {"id": "e4", "title": "BELLETEN XLII"}
      `
    copies = [1, 2, 3, 4].map(number => shop_book("K{number}", "e{number}", `"price": 90`))
    both = [
      outlet_json("pazar", fields: `, "title_case": "title"`),
      outlet_json("dar", `"unit": "bytes", "title": 18`, `, "title_case": "title"`),
    ]
    expect run_on(editions, copies, "", both) == CommandResult {
      stdout: "pazar: 4 listings; 0 copies and 0 sets held back\n"
        + "dar: 3 listings; 1 copy and 0 sets held back\n",
    }

    expect column("pazar", "title")
      == ["Türkçe-İngilizce", "Kitab-ül Hiyel", "Tarih-i Cevdet", "Belleten XLII"]
  })
}

test "Türk Dil Kurumu isn't given initials, as a person is" with scenarios {
  on_machine(() => {
    editions = `
      {"id": "e", "title": "Yazım Kılavuzu", "authors": ["Türk Dil Kurumu"]},
      {"id": "f", "title": "Huzur", "authors": ["Ahmet Hamdi Tanpınar"]}
      `
    copies = [shop_book("K1", "e", `"price": 90`), shop_book("K2", "f", `"price": 90`)]
    both = [
      outlet_json("pazar", `"title": 30`),
      outlet_json("dar", `"title": 80, "author": 14`, `, "required": ["author"]`),
    ]
    expect run_on(editions, copies, "", both) == CommandResult {
      stdout: "pazar: 2 listings; 0 copies and 0 sets held back\n"
        + "dar: 1 listing; 1 copy and 0 sets held back\n",
    }

    expect column("pazar", "title") == ["Yazım Kılavuzu", "Huzur - Ahmet Hamdi Tanpınar"]
    expect column("dar", "author") == ["A. H. Tanpınar"]
  })
}

test "a surname stays whole before v.d., haz., fils or an initial" with scenarios {
  on_machine(() => {
    authors: List<Text> = [
      "Halil İnalcık v.d.",
      "Mehmet Kaplan haz.",
      "Alexandre Dumas fils",
      "Tarık Dursun K.",
      "Uzunçarşılı İ. H.",
      "Ahmet H. Tanpınar",
      "Ahmet Mithat Efendi",
    ]
    copies = List.filled_by(authors.size, at => {
      translator = if at == 2 { `, "translator": "Tarık Dursun K"` } else { "" }
      shop_book("K{at + 1}", "e", "\"price\": 90, \"authors\": [\"{authors[at]}\"]{translator}")
    })

    both = [
      outlet_json("pazar", `"title": 80, "author": 15, "translator": 13`),
      outlet_json("dar", `"title": 24`, `, "title_case": "upper"`),
    ]
    counts = "7 listings; 0 copies and 0 sets held back"
    expect run_on(`{"id": "e", "title": "Yazılar"}`, copies, "", both)
      == CommandResult { stdout: "pazar: {counts}\ndar: {counts}\n" }

    expect column("pazar", "author") == [
      "H. İnalcık v.d.", "M. Kaplan haz.", "A. Dumas fils", "Tarık Dursun K.", "", "A. H. Tanpınar",
      "A. M. Efendi",
    ]
    expect column("pazar", "translator")[2] == "T. Dursun K"
    expect column("pazar", "title") == authors.map(author => "Yazılar - {author}")
    expect column("dar", "author") == authors
    expect column("dar", "title") == [
      "YAZILAR",
      "YAZILAR - M. KAPLAN HAZ.",
      "YAZILAR - A. DUMAS FİLS",
      "YAZILAR - T. DURSUN K.",
      "YAZILAR",
      "YAZILAR - A. H. TANPINAR",
      "YAZILAR - A. M. EFENDİ",
    ]
  })
}

test "translators who don't fit get initials, or else are left out" with scenarios {
  on_machine(() => {
    translators = [
      "Sabahattin Eyüboğlu, Azra Erhat",
      "Sabahattin Eyüboğlu ve Azra Erhat",
      "İsmail Hakkı Uzunçarşılı (haz.)",
      "Tarık Dursun K. / Azra Erhat",
      "Antoine Marie de Saint-Exupéry",
      "Kurt Vonnegut Jr. & Azra Erhat",
      "Yakup Kadri Karaosmanoğlu ve Sabahattin Eyüboğlu",
    ]
    copies = List.filled_by(translators.size, at => {
      shop_book("K{at + 1}", "semaver", "\"price\": 90, \"translator\": \"{translators[at]}\"")
    })

    pazar = outlet_json(limits: `"title": 80, "description": 8, "translator": 26`)
    write_inputs(semaver(), copies, "", [pazar])
    expect_no_changes([
      Uploaded {
        outlet: "pazar",
        counts: "7 listings; 0 copies and 0 sets held back",
        rows: [
          `K1,Ada Sahaf,Semaver,,"S. Eyüboğlu, A. Erhat",,,,,,,,Kitap,İyi,90.00,Semaver.,K1`,
          "K2,Ada Sahaf,Semaver,,S. Eyüboğlu ve A. Erhat,,,,,,,,Kitap,İyi,90.00,Semaver.,K2",
          "K3,Ada Sahaf,Semaver,,İ. H. Uzunçarşılı (haz.),,,,,,,,Kitap,İyi,90.00,Semaver.,K3",
          "K4,Ada Sahaf,Semaver,,T. Dursun K. / A. Erhat,,,,,,,,Kitap,İyi,90.00,Semaver.,K4",
          "K5,Ada Sahaf,Semaver,,A. M. de Saint-Exupéry,,,,,,,,Kitap,İyi,90.00,Semaver.,K5",
          "K6,Ada Sahaf,Semaver,,K. Vonnegut Jr. & A. Erhat,,,,,,,,Kitap,İyi,90.00,Semaver.,K6",
          "K7,Ada Sahaf,Semaver,,,,,,,,,,Kitap,İyi,90.00,Semaver.,K7",
        ],
      },
    ])
  })
}
