// How these tests run the command, and read what it wrote.
import csv
import server/scenarios { CommandResult, read_file, run_command, write_file }
import ../helpers { stock_json }

pub fn write_inputs(editions: Str, copies: [Text], sets: Str, outlet_list: [Text]) {
  write_file("stock", stock_json(editions, copies, sets))
  write_file("outlets", "[{outlet_list.join(", ")}]")
}

// Runs the command on a stock with these entries, and writes to the folder o.
pub fn run_on(editions: Str, copies: [Text], sets: Str, outlet_list: [Text]) -> CommandResult {
  write_inputs(editions, copies, sets, outlet_list)
  run_command("stock outlets --out o")
}

pub fn run_after(sale_lines: Str, options: Str = "--out o") -> CommandResult {
  write_file("sold", sale_lines)
  run_command("stock outlets --sold sold {options}")
}

pub const since_old = "stock outlets --out o --since old"

pub fn refusal(message: Str) -> CommandResult {
  CommandResult { exit_code: 2, stderr: "sahaf: {message}\n" }
}

pub fn saved(path: Str) -> Text { read_file(path) else panic("{path} was written") }

// The cells under these headings, for each row of a CSV file.
pub fn cells(path: Str, headings: [Str], separator: u8 = ',') -> List<List<Text>> {
  rows = csv.rows(saved(path), separator) catch e { panic("{path} is CSV: {e}") }
  places = headings.map(heading => rows[0].find(heading) else panic("{path} has {heading}"))
  rows[1..].map(row => places.map(at => row[at]))
}

// One column of an outlet's CSV feed in the folder o.
pub fn column(outlet_name: Str, heading: Str) -> List<Text> {
  cells("o/feeds/{outlet_name}.csv", [heading]).map(row => row[0])
}

pub fn held_back(folder: Str) -> List<Text> {
  cells("{folder}/held-back.csv", ["outlet", "id", "reason"], ';')
    .map(row => "{row[0]} {row[1]}: {row[2]}")
}

pub fn pazar_changes(folder: Str) -> List<Text> {
  cells("{folder}/changes/pazar.csv", ["action", "id", "price", "copies"]).map(row => row.join(" "))
}

pub fn catalog_ids(folder: Str) -> List<Text> {
  page = saved("{folder}/catalog.html")
  page.split_text("Ada Sahaf · ").map(rest => "{rest.cut('<').0}")[1..]
}

const output_names: List<Text> = [
  "feeds/pazar.csv", "feeds/vitrin.json", "changes/pazar.csv", "changes/vitrin.json",
  "catalog.html", "held-back.csv",
]

// The text of each file that the folder has, of those that a run writes for pazar and vitrin.
pub fn outputs_in(folder: Str) -> Map<Text, Text> {
  Map.of_pairs(output_names.filter_map(name => (name, try read_file("{folder}/{name}"))))
}

pub const feed_headings: Text = "id,seller,title,author,translator,publisher,year,printing,isbn,"
  + "language,binding,pages,category,grade,price,description,copies\r\n"

// An outlet's CSV feed, and the counts that the summary gives for it.
pub data Uploaded { outlet: Text, counts: Text, rows: List<Text> }

// Runs the command with these as the old feeds, and expects it to write the same ones.
pub fn expect_no_changes(feeds: [Uploaded]) {
  var summary = ""
  for feed in feeds {
    rows = feed.rows.map(row => "{row}\r\n").join("")
    write_file("old/feeds/{feed.outlet}.csv", feed_headings + rows)
    summary += "{feed.outlet}: {feed.counts}; 0 to withdraw, 0 to update, 0 to add\n"
  }

  expect run_command(since_old) == CommandResult { stdout: summary }
  for feed in feeds {
    expect saved("o/feeds/{feed.outlet}.csv") == saved("old/feeds/{feed.outlet}.csv")
  }
}
