// The option --sold.
import json
import server/scenarios { CommandResult, run_command, write_file }
import ../helpers { outlet_json }
import ../main { on_machine }
import ./running { catalog_ids, column, held_back, outputs_in, refusal, run_after, saved }
import ./samples { Sale, shop_book, write_shop }

test "a sold copy is neither listed nor held back" with scenarios {
  on_machine(() => {
    write_shop()
    expect run_after("\u{feff}K1 \r\n\r\n") == CommandResult {
      stdout: "pazar: 2 listings; 0 copies and 0 sets held back\n"
        + "vitrin: 3 listings; 1 copy and 1 set held back\n1 copy sold\n",
    }

    expect column("pazar", "id") == ["T1", "K2"] and catalog_ids("o") == ["T1", "K2"]
    expect run_after("").stdout.ends_with("held back\n0 copies sold\n")
  })
}

test "a copy that's sold alone and in its set is pointed out once" with scenarios {
  on_machine(() => {
    write_shop()
    expect run_after(each("T1\nK4\n", "K4\nT1\nK4\n")) == CommandResult {
      stdout: "pazar: 2 listings; 0 copies and 0 sets held back\n"
        + "vitrin: 2 listings; 0 copies and 0 sets held back\n3 copies sold\n",
      stderr: "sahaf: K4 was sold more than once\n",
    }
  })
}

test "what's left of a set doesn't pass for the whole work" with scenarios {
  on_machine(() => {
    write_shop(
      more_copies: [
        shop_book("K7", "nutuk", `"set": "T2", "volumes": [2], "volume_count": 2, "price": 150`),
        shop_book("K8", "nutuk", `"set": "T2", "price": 150`),
      ],
      more_sets: `, {"id": "T2", "price": 400}`,
    )
    expect run_after("K4\nK5\nK6\nK7") == CommandResult {
      stdout: "pazar: 2 listings; 1 copy and 1 set held back\n"
        + "vitrin: 2 listings; 1 copy and 1 set held back\n4 copies sold\n",
    }

    expect held_back("o") == [
      "pazar T2: its copy K7 is sold",
      "pazar K8: another copy in its set gives the work 2 volumes or more",
      "vitrin T2: the outlet doesn't take sets",
      "vitrin K8: another copy in its set gives the work 2 volumes or more",
    ]
    expect catalog_ids("o") == ["K1", "K2"]
  })
}

test "every file of sales counts" with scenarios {
  on_machine(() => {
    write_shop(more_copies: [shop_book("K3", "semaver", `"price": 70`)], outlet_list: [
      outlet_json("pazar"),
      outlet_json("vitrin", format: :json),
    ])
    write_file("a.txt", "K1")
    write_file("b.txt", "K3\n")
    write_file("c.txt", "K3\n")
    counts = "2 listings; 0 copies and 0 sets held back"
    expect run_command("stock outlets --sold a.txt --sold b.txt --sold c.txt --out o")
      == CommandResult {
        stdout: "pazar: {counts}\nvitrin: {counts}\n2 copies sold\n",
        stderr: "sahaf: K3 was sold more than once\n",
      }

    vitrin = json.parse(saved("o/feeds/vitrin.json"))
    expect vitrin.root().items().map(row => row.at("id").text()) == ["T1", "K2"]
    expect column("pazar", "id") == ["T1", "K2"] and catalog_ids("o") == ["T1", "K2"]
  })
}

// How an editor might save a file of sales.
table Saving | start: Str | line_break: Str | end: Str {
  plain      | ""         | "\n"            | "\n"
  unfinished | ""         | "\n"            | ""
  windows    | "\u{feff}" | "\r\n"          | "\r\n"
}

type SalesFiles = List<(List<Sale>, Saving)> where 1 <= it.size <= 4

test "sales count the same, however they're divided among files" (files: SalesFiles)
    with scenarios {
  on_machine(() => {
    write_shop()
    var options = "", lines = List<Text>()
    for at, (sold, saving) in files {
      ids = sold.map(sale => "{sale.id}")
      write_file("sold{at}", "{saving.start}{ids.join(saving.line_break)}{saving.end}")
      options += " --sold sold{at}"
      lines += ids
    }

    expect run_command("stock outlets --out o{options}") == run_after(lines.join("\n"), "--out one")
    expect outputs_in("o").size == 4 and outputs_in("o") == outputs_in("one")
    expect not catalog_ids("o").any(id => lines.has(id))
  })
}

test "sales that can't be read are refused, and nothing is written" with scenarios {
  on_machine(() => {
    write_shop()
    expect run_command("stock outlets -o o --sold x") == refusal(`"x": no such file or folder`)
    expect run_after("K1\nsemaver\n") == refusal("sold: line 2: no copy or set has the id semaver")
    expect outputs_in("o").is_empty()
  })
}

test "each file of sales is checked, and none is overwritten" with scenarios {
  on_machine(() => {
    write_shop()
    write_file("good", "K1\nK2\n")
    write_file("mistyped", "K4\nk5\n")
    write_file("o/held-back.csv", "K4")
    (file, message) = each(
      ("x", `"x": no such file or folder`),
      ("mistyped", "mistyped: line 2: no copy or set has the id k5"),
      ("o/held-back.csv", "o/held-back.csv would be overwritten, so choose another --out"),
    )
    options = each("--sold {file} --sold good", "--sold good --sold {file}")
    expect run_command("stock outlets -o o {options}") == refusal(message)
    expect outputs_in("o").keys() == ["held-back.csv"]
  })
}
