// An outlet's banned words.
import json
import server/scenarios { CommandResult, run_command }
import ../helpers { outlet_json }
import ../main { on_machine }
import ./running { column, held_back, outputs_in, refusal, run_on, saved, write_inputs }
import ./samples { memed, semaver, shop_book }

const by_sait_faik = `, "authors": ["Sait Faik"]`

fn pazar_banning(words: List<Text>, limits: Str = `"title": 80`) -> Text {
  outlet_json("pazar", limits, ", \"banned_words\": {json.encode(words)}")
}

// Copies of Semaver with these notes, from K1 on.
fn noted(notes: [Text?]) -> List<Text> {
  List.filled_by(notes.size, at => {
    shop_book("K{at + 1}", "semaver", "\"price\": 90, \"note\": {json.encode(notes[at])}")
  })
}

test "a note with a banned word is left out at just that outlet" with scenarios {
  on_machine(() => {
    copies =
      noted(["Temiz kopya. WhatsApp'tan yazın", "Kargosu bizden", "KARGO/posta bedava", none])
    vitrin = outlet_json("vitrin", format: :json)
    write_inputs(semaver(by_sait_faik), copies, "", [pazar_banning([]), vitrin])
    counts = "4 listings; 0 copies and 0 sets held back"
    expect run_command("stock outlets --out mon")
      == CommandResult { stdout: "pazar: {counts}\nvitrin: {counts}\n" }

    write_inputs(semaver(by_sait_faik), copies, "", [
      pazar_banning(["whatsapp", "kargo", "Kargo"]),
      vitrin,
    ])
    expect run_command("stock outlets --out o --since mon") == CommandResult {
      stdout: "pazar: {counts}; 0 to withdraw, 2 to update, 0 to add\n"
        + "vitrin: {counts}; 0 to withdraw, 0 to update, 0 to add\n",
    }

    bare = "Semaver. Sait Faik."
    expect column("pazar", "description")
      == [bare, "{bare} Satıcı notu: Kargosu bizden.", bare, bare]
    for name in ["feeds/vitrin.json", "catalog.html", "held-back.csv"] {
      expect saved("o/{name}") == saved("mon/{name}")
    }

    for note in ["Temiz kopya. WhatsApp'tan yazın.", "KARGO/posta bedava."] {
      expect saved("o/feeds/vitrin.json").contains(note)
    }
  })
}

test "banned words match by Turkish rules, and may be numbers" with scenarios {
  on_machine(() => {
    copies = noted([
      "İNDİRİM yapılır", "INDIRIM yapılır", "Pazarlık olur", "Kapıda ödeme", "Tel: 0532-111",
      "Raf 05321",
    ])
    pazar = pazar_banning(["indirim", "PAZARLIK", "o\u{308}deme", "0532"])
    expect run_on(semaver(by_sait_faik), copies, "", [pazar]).exit_code == 0
    expect column("pazar", "description")
      == ["", " Satıcı notu: INDIRIM yapılır.", "", "", "", " Satıcı notu: Raf 05321."].map(
        note => "Semaver. Sait Faik.{note}"
      )
  })
}

test "a note takes the room of a banned sentence that the program wrote" with scenarios {
  on_machine(() => {
    edition = semaver(by_sait_faik + `, "isbn": "9789750807140"`)
    pazar = pazar_banning(["ISBN"], `"title": 80, "description": 45`)
    expect run_on(edition, noted(["Temiz kopya"]), "", [pazar]).exit_code == 0
    expect column("pazar", "description") == ["Semaver. Sait Faik. Satıcı notu: Temiz kopya."]
    expect column("pazar", "isbn") == ["9789750807140"]
  })
}

test "a set loses just the note that has a banned word" with scenarios {
  on_machine(() => {
    copies = [
      shop_book("K1", "memed", `"price": 90, "set": "T1", "volumes": [1], "note": "Kargo bedava"`),
      shop_book("K2", "memed", `"price": 90, "set": "T1", "volumes": [2], "note": "Ayracı içinde"`),
    ]
    expect run_on(memed(2), copies, `{"id": "T1", "price": 150}`, [
      pazar_banning(["kargo"]),
    ]).exit_code == 0
    expect column("pazar", "description")
      == ["İnce Memed. Yaşar Kemal. Satıcı notu (2. cilt): Ayracı içinde."]
  })
}

test "a description may end up empty, while the other fields keep the word" with scenarios {
  on_machine(() => {
    edition = `{"id": "hava", "title": "Hava Kargo Taşımacılığı", "publisher": "Kargo Yayınları"}`
    pazar = outlet_json("pazar", fields: `, "banned_words": ["kargo"], "required": ["publisher"]`)
    expect run_on(edition, [shop_book("K1", "hava", `"price": 90`)], "", [pazar]).exit_code == 0
    expect saved("o/feeds/pazar.csv").lines()[1..] == [
      "K1,Ada Sahaf,Hava Kargo Taşımacılığı - Kargo Yayınları,,,Kargo Yayınları,,,,,,,Kitap,İyi,90.00,,K1",
    ]
    expect run_command("stock outlets --out next --since o") == CommandResult {
      stdout: "pazar: 1 listing; 0 copies and 0 sets held back; 0 to withdraw, 0 to update, 0 to add\n",
    }
  })
}

test "what has a banned word in its faults is held back from just that outlet" with scenarios {
  on_machine(() => {
    copies = [
      shop_book("K1", "memed", `"price": 90, "set": "T1", "volumes": [1], "publisher": "Can"`),
      shop_book("K2", "memed", `"price": 90, "set": "T1", "volumes": [2], "publisher": "Cem"`),
      shop_book(
        "K3",
        "semaver",
        `"price": 90, "defects": [{"kind": "stains", "detail": "kargo etiketi"}]`,
      ),
    ]
    both = [pazar_banning(["kargo", "yayınevi"]), outlet_json("vitrin")]
    expect run_on(
      "{memed(2)}, {semaver(by_sait_faik)}",
      copies,
      `{"id": "T1", "price": 150}`,
      both,
    ).exit_code == 0
    expect held_back("o") == [
      "pazar T1: its faults have the word yayınevi, which the outlet bans",
      "pazar K3: its faults have the word kargo, which the outlet bans",
    ]
    expect column("pazar", "id") == ["K1", "K2"] and column("vitrin", "id") == ["T1", "K3"]
  })
}

test "an entry that isn't one word is refused, and nothing is written" with scenarios {
  on_machine(() => {
    words: List<Text> = each(["kargo", "kapıda ödeme"], [""])
    expect run_on(semaver(by_sait_faik), noted([none]), "", [pazar_banning(words)]) == refusal(
      "outlets: \"[0].banned_words[{words.size - 1}]\": "
        + "has to be exactly one word, of letters and digits"
    )
    expect outputs_in("o").is_empty()
  })
}
