// sahaf STOCK OUTLETS --out FOLDER [--sold FILE]
//
// Reads every input and works out every output before it writes any.
import cli
import io
import system
import ./catalog
import ./exports
import ./feeds { Feed }
import ./offers
import ./outlets { Outlet }
import ./sales { Sales }
import ./stock { Stock }

// Writes a feed of secondhand book listings for each outlet, a catalog and a list of what's held
// back.
data Options {
  stock: cli.File,    // the editions, copies and sets, as JSON
  outlets: cli.File,  // each outlet's rules, as JSON
  out: cli.File,      // the folder to write to
  sold: cli.File?,    // every sale so far, as the id of a copy or a set on each line
}

Options is cli.Cli {
  stock as "STOCK", outlets as "OUTLETS", out as "-o --out FOLDER", sold as "--sold FILE"
}

// Each one holds the message for the user.
type Failure = bad_input(Text) | write_failed(Text)

data Output { path: Path, text: Text }

fn load<T: Owned, E: Shown>(file: cli.File, parse: fn([u8]) -> T fails E) -> T {
  source = io.read(file.path()) catch e { fail Failure.bad_input("{e}") }
  parse(source) catch e { fail Failure.bad_input("{file}: {e}") }
}

fn load_sales(file: cli.File?, given: Stock) -> Sales {
  claim if succeeds and file is not none {
    any sales.read returned sold { identical(result, sold) }
  }

  named = file else return Sales {}
  load(named, source => sales.read(source, given))
}

fn run(options: Options) {
  // Every feed that's written keeps the rules, for the stock, sales and an outlet that were read.
  claim before exports.feed_text(feed, _) {
    any stock.read returned given {
      any load_sales returned sold {
        any outlets.read returned all {
          any outlet in all { feed.is_true_to(given, sold, outlet) }
        }
      }
    }
  }

  // It keeps them for the outlet whose file it goes in.
  claim before feed_output(_, outlet, feed) {
    any stock.read returned given {
      any load_sales returned sold { feed.is_true_to(given, sold, outlet) }
    }
  }

  claim before exports.held_back_text(planned) {
    any stock.read returned given {
      any load_sales returned sold {
        every (outlet, feed) in planned { feed.is_true_to(given, sold, outlet) }
      }
    }
  }

  claim before catalog.page(listed) {
    any stock.read returned given {
      any load_sales returned sold { listed.are_of(given, sold) }
    }
  }

  whole_stock = load(options.stock, source => stock.read(source))
  all_sales = load_sales(options.sold, whole_stock)
  items = offers.items(whole_stock, all_sales)
  sold_copies = all_sales.tally(whole_stock)
  _ = take whole_stock  // This frees its memory for the feeds.

  plans = load(options.outlets, source => outlets.read(source))
    .map(outlet => (outlet, feeds.plan(items, outlet)))

  folder = options.out.path()
  var outputs = plans.map(((outlet, feed)) => feed_output(folder, outlet, feed))
  outputs.push(Output { path: "{folder}/catalog.html", text: catalog.page(items).text() })
  outputs.push(Output { path: "{folder}/held-back.csv", text: exports.held_back_text(plans) })

  for output in outputs {
    check_not_same(options.stock, output.path)
    check_not_same(options.outlets, output.path)
    if options.sold is some(file) { check_not_same(file, output.path) }
  }

  feed_names = save_all(folder, outputs) catch e { fail Failure.write_failed("{e}") }
  for (outlet, feed) in plans { Console.print(summary(outlet, feed)) }
  if options.sold is not none { report_sales(sold_copies) }

  // An old feed may offer copies that have been sold, but it isn't ours to delete.
  for name in feed_names {
    if not name.starts_with(".") and not plans.any(((outlet, _)) => feed_name(outlet) == name) {
      io.print_error("sahaf: feeds/{name} belongs to no outlet, and wasn't updated")
    }
  }
}

fn feed_output(folder: Path, outlet: Outlet, feed: Feed) -> Output {
  Output {
    path: "{folder}/feeds/{feed_name(outlet)}",
    text: exports.feed_text(feed, outlet.format),
  }
}

fn feed_name(outlet: Outlet) -> Text { "{outlet.name}.{outlet.format.name}" }

fn check_not_same(input: cli.File, output: Path) {
  is_same = io.is_same_file(input.path(), output) catch e { fail Failure.write_failed("{e}") }
  if is_same {
    fail Failure.bad_input("{input} would be overwritten, so choose another --out")
  }
}

// Returns the names of all the files that are now among the feeds.
fn save_all(folder: Path, outputs: [Output]) -> List<Text> {
  io.make_folders("{folder}/feeds")

  // Without this, two runs could leave one's feeds beside the other's list of what's held back.
  _lock = io.lock("{folder}/")
  for output in outputs { io.save(output.path, output.text) }
  io.list_names("{folder}/feeds")
}

fn summary(outlet: Outlet, feed: Feed) -> Text {
  listed = (feed.sets.size + feed.singles.size).with_noun("listing", "listings")
  held_copies = feed.held_copies.size.with_noun("copy", "copies")
  held_sets = feed.held_sets.size.with_noun("set", "sets")
  "{outlet.name}: {listed}; {held_copies} and {held_sets} held back"
}

fn report_sales(sold_copies: [sales.SoldCopy]) {
  Console.print("{sold_copies.size.with_noun("copy", "copies")} sold")
  for sold in sold_copies {
    if sold.times > 1 { io.print_error("sahaf: {sold.id} was sold more than once") }
  }
}

// Prints the message on standard error, with any control characters escaped, and returns the code.
fn report_error(exit_code: u8, message: Str) -> u8 {
  io.report(exit_code, "sahaf: {system.unquoted_line(message)}")
}

fn main() -> u8 {
  options = cli.read<Options>("sahaf") catch e { return cli.report(e) }
  run(options) catch failure {
    return match failure {
      :bad_input(message) => report_error(2, message)
      :write_failed(message) => report_error(3, message)
    }
  }

  0
}
