// What a run may overwrite in --out, what it finds left there, and two runs at once.
import tasks
import server/scenarios { CommandResult, check_concurrent, run_command, write_file }
import ../helpers { outlet_json }
import ../main { on_machine }
import ./running { column, outputs_in, pazar_changes, refusal, run_after, saved, since_old }
import ./samples {
  Sale, empty_stock, example_outlets, example_summary, old_csv, write_example, write_shop,
}

test "a folder that can't be written exits with 3" with scenarios {
  on_machine(() => {
    write_example()
    write_file("file", "")
    expect run_command("stock outlets -o file").exit_code == 3
  })
}

test "an input isn't overwritten" with scenarios {
  on_machine(() => {
    write_example()
    expect run_command("stock outlets -o o").exit_code == 0
    write_file("o/feeds/vitrin.json", example_outlets)
    expect run_command("stock o/feeds/vitrin.json -o o")
      == refusal("o/feeds/vitrin.json would be overwritten, so choose another --out")
  })
}

test "the file of sales isn't overwritten" with scenarios {
  on_machine(() => {
    write_shop()
    write_file("o/held-back.csv", "K1")
    expect run_command("stock outlets -o o --sold o/held-back.csv")
      == refusal("o/held-back.csv would be overwritten, so choose another --out")
  })
}

test "the folder that was uploaded isn't written to" with scenarios {
  on_machine(() => {
    write_shop()
    write_file("uploaded/feeds/pazar.csv", old_csv)
    since = each("./uploaded", "uploaded/", "uploaded/feeds/..")
    expect run_command("stock outlets --out uploaded --since {since}")
      == refusal("{since} would be overwritten, so choose another --out")
    expect run_command("stock outlets --out uploaded/feeds --since uploaded")
      == refusal("uploaded/feeds/feeds/pazar.csv is in uploaded/feeds, so choose another --out")
    expect saved("uploaded/feeds/pazar.csv") == old_csv
  })
}

fn has_feeds_refusal(folder: Str) -> CommandResult {
  refusal(
    "{folder} already has a feeds folder. If you uploaded it, use it as --since and choose "
      + "another --out. If you didn't, delete it"
  )
}

test "a day's command can't be repeated, so what it added is still withdrawn" with scenarios {
  on_machine(() => {
    write_shop(outlet_list: [outlet_json("pazar")])
    expect run_command("stock outlets --out mon").exit_code == 0
    expect run_after("K5\n", "--since mon --out tue").exit_code == 0
    uploaded = (outputs_in("mon"), outputs_in("tue"))
    expect run_after("K5\nK4\n", "--since mon --out tue") == has_feeds_refusal("tue")
    expect (outputs_in("mon"), outputs_in("tue")) == uploaded

    expect run_after("K5\nK4\n", "--since tue --out wed") == CommandResult {
      stdout: "pazar: 2 listings; 1 copy and 1 set held back; 1 to withdraw, 0 to update, 0 to add\n"
        + "2 copies sold\n",
    }

    expect pazar_changes("wed") == ["withdraw K4 280.00 K4"]
  })
}

type Day = mon | tue | wed
data Round { sale: Sale, since: Day?, out: Day }
type Rounds = List<Round> where it.size <= 6

test "a run with --since only ever writes to a folder that had no feeds" (rounds: Rounds)
    with scenarios {
  on_machine(() => {
    write_shop()
    expect run_command("stock outlets --out mon").exit_code == 0
    var written = Set.of([Day.mon]), lines = ""
    for round in rounds {
      had = Day.all.map(day => outputs_in(day.name))
      lines += "{round.sale.id}\n"
      since = if round.since is some(day) { " --since {day.name}" } else { "" }
      code = run_after(lines, "--out {round.out.name}{since}").exit_code

      is_refused = round.since is some(day) and (written.has(round.out) or not written.has(day))
      expect code == if is_refused { 2 } else { 0 }
      for at, day in Day.all {
        if is_refused or day != round.out { expect outputs_in(day.name) == had[at] }
      }

      if not is_refused { written.add(round.out) }
    }
  })
}

test "a feed that no outlet has any more is pointed out" with scenarios {
  on_machine(() => {
    write_example()
    expect run_command("stock outlets -o o").exit_code == 0
    write_file("o/feeds/eski.csv", "")
    expect run_command("stock outlets -o o") == CommandResult {
      stdout: example_summary,
      stderr: "sahaf: feeds/eski.csv belongs to no outlet, and wasn't updated\n",
    }
  })
}

test "changes that a run didn't write are pointed out, and kept" with scenarios {
  on_machine(() => {
    write_shop()
    write_file("old/feeds/pazar.csv", old_csv)
    write_file("o/changes/pazar.json", "[]")
    warnings = ["pazar.csv", "pazar.json", "vitrin.json"].map(
      name => "sahaf: changes/{name} wasn't written by this run\n"
    )
    expect run_command(since_old).stderr == warnings[1]
    expect run_command("stock outlets -o o").stderr == warnings.join("")
    expect saved("o/changes/pazar.json") == "[]" and pazar_changes("o").size == 3
  })
}

test "two runs at once act as if one ran after the other" with scenarios {
  on_machine(() => {
    write_example()
    write_file("empty", empty_stock)
    check_concurrent("stock outlets -o o", "empty outlets -o o")
  })
}

test "two runs at once don't leave one's changes beside the other's feeds" with scenarios {
  on_machine(() => {
    write_shop()
    write_file("old/feeds/pazar.csv", old_csv)
    write_file("sold", "K4")
    check_concurrent(since_old, "{since_old} --sold sold")
  })
}

test "a run with --since doesn't overwrite the feeds of one that ran beside it" with scenarios {
  on_machine(() => {
    write_shop()
    write_file("old/feeds/pazar.csv", old_csv)
    write_file("sold", "K4")
    results = tasks.map([since_old, "{since_old} --sold sold"], command => run_command(command))
    expect results.map(result => result.exit_code).sorted() == [0, 2]
    expect column("pazar", "id").has("T1") == (results[0].exit_code == 0)
  })
}
