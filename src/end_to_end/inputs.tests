// Which stocks, outlets and options the command takes, and which it refuses.
import server/scenarios { CommandResult, run_command, write_file }
import ../helpers { book, outlet_json }
import ../main { on_machine }
import ./running {
  Uploaded, column, expect_no_changes, held_back, outputs_in, refusal, run_after, run_on, saved,
  write_inputs,
}
import ./samples {
  Accent, damaged, example_outlets, example_stock, nutuk_in_two, semaver, shop_book, shop_outlets,
  write_example, write_shop,
}

test "bad input exits with 2, and nothing is written" with scenarios {
  on_machine(() => {
    write_example()
    expect run_command("x outlets -o o") == refusal(`"x": no such file or folder`)
    write_file("none", "[]")
    expect run_command("stock none -o o") == refusal("none: there are no outlets")
    expect run_command("outlets stock -o o").exit_code == 2
    expect run_command("stock outlets").exit_code == 2
    expect outputs_in("o").is_empty()
  })
}

test "a repeated --since or --out is refused, and nothing is written" with scenarios {
  on_machine(() => {
    write_shop()
    expect run_command("stock outlets --out mon").exit_code == 0
    expect run_after("K5", "--since mon --out tue").exit_code == 0
    (options, repeated) = each(
      ("--since mon --since tue --out wed", "--since"),
      ("--since tue --out wed --since=tue", "--since"),
      ("--out thu --out wed", "--out"),
      ("--out thu -o wed", "--out"),
    )
    expect run_command("stock outlets {options}")
      == refusal("{repeated} was given twice (see --help)")
    expect outputs_in("wed").is_empty() and outputs_in("thu").is_empty()
  })
}

test "a damaged file is used or refused, without a crash" (
  position: u16,
  new_byte: u8?,
  is_in_stock: Bool,
) with scenarios {
  on_machine(() => {
    write_example()
    if is_in_stock {
      write_file("stock", damaged(example_stock, position, new_byte))
    } else {
      write_file("outlets", damaged(example_outlets, position, new_byte))
    }

    expect run_command("stock outlets -o o").exit_code is 0 | 2
  })
}

test "a misspelled field stops the run, since it could hide a fault" with scenarios {
  on_machine(() => {
    damaged_copy = shop_book("K1", "semaver", `"price": 90, "defect": [{"kind": "missing_pages"}]`)
    expect run_on(semaver(), [damaged_copy], "", [outlet_json()])
      == refusal(`stock: "copies[0]": line 1: defect isn't allowed here. Did you mean defects?`)
    expect outputs_in("o").is_empty()
  })
}

test "a copy and a set can't share an id" with scenarios {
  on_machine(() => {
    copies = [shop_book("K1", "semaver", `"price": 90`)]
    expect run_on("{semaver()}, {nutuk_in_two}", copies, `{"id": "K1", "price": 300}`, [
      outlet_json(),
    ]) == refusal("stock: the id K1 is used twice")
    expect outputs_in("o").is_empty()
  })
}

test "a copy or a set that makes no sense is only held back" with scenarios {
  on_machine(() => {
    copies = [
      shop_book("K1", "semaver", `"price": 90`),
      shop_book("K2", "yok", `"price": 90`),
      shop_book("K3", "semaver", `"price": null`),
      shop_book("K4", "nutuk", `"price": 90`),
      shop_book("K5", "nutuk", `"price": 90, "volumes": [3]`),
      shop_book("K6", "semaver", `"price": 90, "defects": [{"kind": "other"}]`),
      shop_book("K7", "nutuk", `"set": "T1", "volumes": [1]`),
      shop_book("K8", "nutuk", `"set": "T1", "volumes": [1]`),
      shop_book("K9", "nutuk", `"set": "T2", "volumes": [1]`),
      book("K10", "nutuk", `"set": "T2", "volumes": [2]`, seller: "Moda Kitap"),
    ]
    sets = `{"id": "T1", "price": 300}, {"id": "T2", "price": 300}, {"id": "T3", "price": 300}`
    write_inputs("{semaver()}, {nutuk_in_two}", copies, sets, [outlet_json()])
    expect_no_changes([
      Uploaded {
        outlet: "pazar",
        counts: "1 listing; 9 copies and 3 sets held back",
        rows: ["K1,Ada Sahaf,Semaver,,,,,,,,,,Kitap,İyi,90.00,Semaver.,K1"],
      },
    ])
  })
}

test "a copy that's priced at 18.500 isn't offered at 18.50" with scenarios {
  on_machine(() => {
    edition = `{"id": "memed", "title": "İnce Memed"}`
    expect run_on(edition, [shop_book("K1", "memed", `"price": 18.500`)], "", [
      outlet_json("pazar"),
    ]) == refusal(`stock: "copies[0].price": must have at most 2 digits after the point`)
    expect outputs_in("o").is_empty()
  })
}

test "a set that's priced at 1.250 in quotes isn't offered at 1.25" with scenarios {
  on_machine(() => {
    edition = `{"id": "can", "title": "Savaş ve Barış", "volume_count": 2}`
    copies = [
      shop_book("K1", "can", `"set": "T1", "volumes": [1]`),
      shop_book("K2", "can", `"set": "T1", "volumes": [2]`),
    ]
    expect run_on(edition, copies, `{"id": "T1", "price": "1.250"}`, [outlet_json("pazar")])
      == refusal(`stock: "sets[0].price": must have at most 2 digits after the point`)
    expect outputs_in("o").is_empty()
  })
}

test "a copy is in its set and its edition however their accents were typed, but not their case"
    with scenarios {
  on_machine(() => {
    editions = `
      {"id": "sefiller", "title": "Sefiller", "volume_count": 2},
      {"id": "çalıkuşu", "title": "Çalıkuşu"}
      `
    copies = [
      shop_book("K1", "sefiller", `"set": "Ş1", "volumes": [1]`),
      shop_book("K2", "sefiller", `"set": "S\u03271", "volumes": [2]`),
      shop_book("K3", `c\u0327alıkus\u0327u`, `"price": 60`),
      shop_book("K4", "Çalıkuşu", `"price": 60`),
    ]
    expect run_on(editions, copies, `{"id": "Ş1", "price": 900}`, [outlet_json("pazar")])
      == CommandResult { stdout: "pazar: 2 listings; 1 copy and 0 sets held back\n" }
    expect saved("o/feeds/pazar.csv").lines()[1..] == [
      "Ş1,Ada Sahaf,Sefiller 2 Cilt Takım,,,,,,,,,,Kitap,İyi,900.00,Sefiller.,K1 K2",
      "K3,Ada Sahaf,Çalıkuşu,,,,,,,,,,Kitap,İyi,60.00,Çalıkuşu.,K3",
    ]
    expect held_back("o") == ["pazar K4: there's no edition Çalıkuşu"]
  })
}

data Naming { set: Accent, edition: Accent }

// A whole set, whose own entries are spelled one way and whose copies may name them in others.
fn write_set(entries: Naming, names: [Naming]) {
  copies = List.filled_by(
    names.size,
    at => shop_book(
      "K{at + 1}",
      "{names[at].edition.letter}iirler",
      "\"price\": 90, \"set\": \"{names[at].set.letter}1\", \"volumes\": [{at + 1}]",
    ),
  )
  write_inputs(
    "\{\"id\": \"{entries.edition.letter}iirler\", \"title\": \"Şiirler\", \"volume_count\": {names.size}}",
    copies,
    "\{\"id\": \"{entries.set.letter}1\", \"price\": 750}",
    shop_outlets(),
  )
}

test "retyping the accents in a copy's set or edition changes nothing" (
  entries: Naming,
  names: [Naming; 3],
) with scenarios {
  on_machine(() => {
    for sale_lines in ["K2", "Ş1", ""] {
      write_set(entries, [entries, entries, entries])
      as_entered = run_after(sale_lines, "--out same")
      write_set(entries, names)
      expect run_after(sale_lines) == as_entered
      expect outputs_in("o").size == 4 and outputs_in("o") == outputs_in("same")
    }

    expect column("pazar", "id") == ["{entries.set.letter}1"]
    expect column("pazar", "copies") == ["K1 K2 K3"]
  })
}
