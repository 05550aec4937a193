// The option --since, and the changes that lead from an old feed to the new one.
import json
import server/scenarios { CommandResult, read_file, run_command, write_file }
import ../helpers { outlet_json }
import ../main { on_machine }
import ../outlets { Format }
import ./running {
  catalog_ids, column, held_back, outputs_in, pazar_changes, refusal, run_after, saved, since_old,
  write_inputs,
}
import ./samples { Accent, damaged, memed, old_csv, old_json, old_k1, shop_book, write_shop }

test "the day after a volume sells, its set is withdrawn and another volume is added"
    with scenarios {
  on_machine(() => {
    write_shop()
    expect run_after("K1", "--out mon").exit_code == 0
    monday = outputs_in("mon")
    expect monday.keys()
      == ["feeds/pazar.csv", "feeds/vitrin.json", "catalog.html", "held-back.csv"]
    write_shop(k2_price: 100)
    expect run_after("K1\nK4\n", "--out tue --since mon") == CommandResult {
      stdout: """
        pazar: 2 listings; 1 copy and 1 set held back; 1 to withdraw, 1 to update, 1 to add
        vitrin: 2 listings; 1 copy and 1 set held back; 1 to withdraw, 1 to update, 0 to add
        2 copies sold

        """,
    }

    expect pazar_changes("tue")
      == ["withdraw T1 750.00 K4 K5 K6", "update K2 100.00 K2", "add K5 250.00 K5"]
    vitrin = json.parse(saved("tue/changes/vitrin.json"))
    expect vitrin.root().items().map(row => row.at("action").text() + " " + row.at("id").text())
      == ["withdraw K4", "update K2"]
    expect held_back("tue")[..2] == [
      "pazar T1: its copy K4 is sold",
      "pazar K6: its set T1 isn't listed, and it has no price of its own",
    ]
    expect catalog_ids("tue") == ["K5", "K2"]
    expect outputs_in("mon") == monday
  })
}

test "an old feed may be in either format, missing, or of no outlet" with scenarios {
  on_machine(() => {
    write_shop()
    if each(true, false) {
      write_file("old/feeds/pazar.json", old_json)
    } else {
      write_file("old/feeds/pazar.csv", old_csv)
    }

    write_file("old/feeds/eski.csv", old_csv)
    expect run_command(since_old) == CommandResult {
      stdout: """
        pazar: 3 listings; 0 copies and 0 sets held back; 1 to withdraw, 0 to update, 2 to add
        vitrin: 4 listings; 1 copy and 1 set held back; 0 to withdraw, 0 to update, 4 to add

        """,
      stderr: "sahaf: old/feeds/eski.csv belongs to no outlet, so nothing in it is withdrawn\n",
    }

    expect pazar_changes("o")
      == ["withdraw T1 750.00 K4 K5", "add T1 750.00 K4 K5 K6", "add K2 120.00 K2"]
    expect saved("old/feeds/eski.csv") == old_csv
  })
}

test "old feeds that can't be trusted are refused, and nothing is written" with scenarios {
  on_machine(() => {
    write_shop()
    write_file("old/catalog.html", "")
    expect run_command(since_old) == refusal(`"old/feeds": no such file or folder`)
    write_file("old/feeds/vitrin.json/x", "")
    expect run_command(since_old) == refusal(`"old/feeds/vitrin.json": it's a folder`)
    write_file("old/feeds/pazar.csv", old_csv + old_k1)
    expect run_command(since_old) == refusal("old/feeds/pazar.csv: it has the id K1 twice")
    write_file("old/feeds/pazar.json", old_json)
    expect run_command(since_old) == refusal("old/feeds has both pazar.csv and pazar.json")
    expect outputs_in("o").is_empty()
  })
}

test "a damaged old feed is used or refused, without a crash" (
  position: u16,
  new_byte: u8?,
  format: Format,
) with scenarios {
  on_machine(() => {
    write_shop()
    source: Str = if format is :csv { old_csv } else { old_json }
    write_file("old/feeds/pazar.{format.name}", damaged(source, position, new_byte))
    code = run_command(since_old).exit_code
    expect code == if read_file("o/feeds/pazar.csv") is none { 2 } else { 0 }
  })
}

fn unsold_refusal(outlet_name: Str, set: Str, id: Str) -> CommandResult {
  refusal(
    "the set {set} is sold, but {outlet_name}'s old feed lists it with {id}, which isn't. Add {id} "
      + "to the sales or, if you still have it, record the copies that were sold in place of {set}"
  )
}

test "a copy that left its set too late isn't put on sale when the set sells" with scenarios {
  on_machine(() => {
    write_shop(outlet_list: [outlet_json("pazar")])
    expect run_command("stock outlets --out mon").exit_code == 0
    write_shop(is_k4_in_set: false, outlet_list: [outlet_json("pazar")])
    expect run_after("T1\n", "--since mon --out tue") == unsold_refusal("pazar", "T1", "K4")
    expect outputs_in("tue").is_empty()

    expect run_after("K5\nK6\n", "--since mon --out tue") == CommandResult {
      stdout: "pazar: 3 listings; 0 copies and 0 sets held back; 1 to withdraw, 0 to update, 1 to add\n"
        + "2 copies sold\n",
    }

    expect pazar_changes("tue") == ["withdraw T1 750.00 K4 K5 K6", "add K4 280.00 K4"]
    expect run_after("T1\nK4\n", "--since mon --out wed").exit_code == 0
    expect pazar_changes("wed") == ["withdraw T1 750.00 K4 K5 K6"]

    // Without --since, the stock alone says what a set has.
    expect run_after("T1\n").exit_code == 0 and column("pazar", "id") == ["K1", "K2", "K4"]
  })
}

// Where a volume of the set Ş1 is on the day after it was uploaded.
type Whereabouts = in_set | alone | in_other_set | cleared_out
data Volume { today: Whereabouts, is_named_in_sales: Bool }

// Only the second outlet takes sets.
fn write_volumes(places: [Whereabouts], accent: Accent, format: Format) {
  var copies = List<Text>()
  for at, place in places {
    set = match place {
      :in_set => ", \"set\": \"{accent.letter}1\""
      :in_other_set => ", \"set\": \"{accent.letter}2\""
      :alone => ""
      :cleared_out => continue
    }

    copies.push(
      shop_book("{accent.letter}-{at}", "memed", "\"price\": 90, \"volumes\": [{at + 1}]{set}")
    )
  }

  sets = [1, 2].map(number => "\{\"id\": \"{accent.letter}{number}\", \"price\": 750}")
  write_inputs(memed(3), copies, sets.join(", "), [
    outlet_json("vitrin", fields: `, "takes_sets": false`),
    outlet_json("pazar", format: format),
  ])
}

test "a run is refused just when a sold set was uploaded with a copy that's now unsold" (
  volumes: [Volume; 3],
  is_set_sold: Bool,
  is_other_set_sold: Bool,
  accents: [Accent; 3],
  format: Format,
) with scenarios {
  on_machine(() => {
    [on_monday, today, in_sales] = accents else panic("there are three")
    write_volumes([:in_set, :in_set, :in_set], on_monday, format)
    expect run_command("stock outlets --out mon").exit_code == 0
    write_volumes(volumes.map(volume => volume.today), today, :csv)

    var lines = "", unsold = List<Text>()
    if is_set_sold { lines += "{in_sales.letter}1\n" }
    if is_other_set_sold { lines += "{in_sales.letter}2\n" }
    for at, volume in volumes {
      if volume.today is :cleared_out { continue }

      is_sold_in_set = volume.today is :in_set and is_set_sold
        or volume.today is :in_other_set and is_other_set_sold
      if volume.is_named_in_sales {
        lines += "{in_sales.letter}-{at}\n"
      } else if not is_sold_in_set {
        unsold.push("{today.letter}-{at}")
      }
    }

    result = run_after(lines, "--since mon --out o")
    if is_set_sold and unsold.first() is some(id) {
      expect result == unsold_refusal("pazar", "{today.letter}1", id)
      expect outputs_in("o").is_empty()
    } else {
      expect result.exit_code == 0 and column("vitrin", "id") == unsold
    }
  })
}
