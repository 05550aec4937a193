// sahaf STOCK OUTLETS --out FOLDER [--sold FILE]... [--since FOLDER]
//
// Reads every input and works out every output before it writes any.
import cli
import io
import system
import ./catalog
import ./changes { Action, Change }
import ./exports
import ./feeds { Feed }
import ./listings { Listing }
import ./offers
import ./old_feeds
import ./outlets { Format, Outlet }
import ./sales { Sales }
import ./stock { Stock }

// Writes a feed of secondhand book listings for each outlet, a catalog and a list of what's held
// back.
data Options {
  stock: cli.File,       // the editions, copies and sets, as JSON
  outlets: cli.File,     // each outlet's rules, as JSON
  out: cli.File,         // the folder to write to
  sold: List<cli.File>,  // every sale so far, as the id of a copy or a set on each line
  since: cli.File?,      // the output that was last uploaded, to say what has changed since
}

Options is cli.Cli {
  stock as "STOCK",
  outlets as "OUTLETS",
  out as "-o --out FOLDER",
  sold as "--sold FILE",
  since as "--since FOLDER"
}

// Each one holds the message for the user.
type Failure = bad_input(Text) | write_failed(Text)

data Output { path: Path, text: Text }

fn read_input(file: Path) -> List<u8> {
  io.read(file) catch e { fail Failure.bad_input("{e}") }
}

fn load<T: Owned, E: Shown>(file: Path, parse: fn([u8]) -> T fails E) -> T {
  source = read_input(file)
  parse(source) catch e { fail Failure.bad_input("{file}: {e}") }
}

fn load_sales(files: [Path], given: Stock) -> Sales {
  claim if succeeds and not files.is_empty() {
    any sales.read(sources, _) returned sold {
      sources.size == files.size and identical(result, sold)
    }
  }

  if files.is_empty() { return Sales {} }

  sources = files.map(file => read_input(file))
  sales.read(sources, given) catch e { fail Failure.bad_input("{files[e.at]}: {e.reason}") }
}

fn run(options: Options) {
  // Every feed that's written keeps the rules, for the stock, sales and an outlet that were read.
  claim before exports.feed_text(feed, _) {
    any stock.read returned given {
      any load_sales returned sold {
        any outlets.read returned all {
          any outlet in all { feed.is_true_to(given, sold, outlet) }
        }
      }
    }
  }

  // It keeps them for the outlet whose file it goes in.
  claim before feed_output(_, outlet, feed) {
    any stock.read returned given {
      any load_sales returned sold { feed.is_true_to(given, sold, outlet) }
    }
  }

  claim before exports.held_back_text(planned) {
    any stock.read returned given {
      any load_sales returned sold {
        every (outlet, feed) in planned { feed.is_true_to(given, sold, outlet) }
      }
    }
  }

  claim before catalog.page(listed) {
    any stock.read returned given {
      any load_sales returned sold { listed.are_of(given, sold) }
    }
  }

  // An outlet's changes lead from its old feed to the one that's written for it.
  claim before changes_output(_, outlet, changed) {
    any load_old_feed(_, _, old_outlet) returned old_feed {
      any feed_output(_, new_outlet, feed) returned _ {
        identical(old_outlet, outlet)
          and identical(new_outlet, outlet)
          and changes.lead_safely(changed, old_feed, feed.sets + feed.singles)
      }
    }
  }

  // A copy that an outlet listed in a set that has since been sold counts as sold, so by the rules
  // above it's in no feed.
  claim before changes_output(_, outlet, _) {
    any stock.read returned given {
      any load_sales returned sold {
        any load_old_feed(_, _, old_outlet) returned old_feed {
          identical(old_outlet, outlet) and sold.sells_sets_as_listed(old_feed, given)
        }
      }
    }
  }

  whole_stock = load(options.stock.path(), source => stock.read(source))
  sales_files = options.sold.map(file => file.path())
  all_sales = load_sales(sales_files, whole_stock)
  items = offers.items(whole_stock, all_sales)
  sold_copies = all_sales.tally(whole_stock)
  spec stock_as_read = whole_stock
  _ = take whole_stock  // This frees its memory for the feeds.

  plans = load(options.outlets.path(), source => outlets.read(source))
    .map(outlet => (outlet, feeds.plan(items, outlet)))

  // Every feed keeps the rules, which is what the claims above need of them.
  prove stock_as_read.has_distinct_ids() and items.are_of(stock_as_read, all_sales)
  prove every (outlet, feed) in plans { feed == feeds.plan(items, outlet) }
  prove every (outlet, feed) in plans { feed.is_true_to(stock_as_read, all_sales, outlet) }

  folder = options.out.path()
  last_run = options.since?.path()
  old_names = if last_run is some(since) { old_feed_names(since, folder) } else { [] }
  var outputs = List<Output>(), summaries = List<Text>()
  for (outlet, feed) in plans {
    outputs.push(feed_output(folder, outlet, feed))
    var line = summary(outlet, feed)
    if last_run is some(since) {
      uploaded = load_old_feed(since, old_names, outlet)
      if all_sales.first_unsold_in_sold_set(uploaded, items) is some(unsold) {
        fail Failure.bad_input(unsold_message(unsold, outlet))
      }

      proof feeds.true_feed_has_no_clash(feed, stock_as_read, all_sales, outlet)
      changed = changes.between(uploaded, feed.listings())
      outputs.push(changes_output(folder, outlet, changed))
      line += "; {changes_summary(changed)}"
    }

    summaries.push(line)
  }

  outputs.push(Output { path: "{folder}/catalog.html", text: catalog.page(items).text() })
  outputs.push(Output { path: "{folder}/held-back.csv", text: exports.held_back_text(plans) })

  for output in outputs {
    check_not_same(options.stock.path(), output.path)
    check_not_same(options.outlets.path(), output.path)
    for file in sales_files { check_not_same(file, output.path) }
    if last_run is some(since) { check_outside(output.path, "{since}/feeds") }
  }

  names = plans.map(((outlet, _)) => feed_name(outlet, outlet.format))
  has_changes = last_run is not none
  leftovers = save_all(folder, outputs, names, has_changes) catch io.Error(e) {
    fail Failure.write_failed("{e}")
  }

  for line in summaries { Console.print(line) }
  if not sales_files.is_empty() { report_sales(sold_copies) }
  if last_run is some(since) {
    report_old_strays(since, old_names, plans.map(((outlet, _)) => outlet))
  }

  for warning in leftovers { io.print_error("sahaf: {warning}") }
}

fn old_feed_names(since: Path, out: Path) -> List<Text> {
  names = io.list_names("{since}/feeds") catch e { fail Failure.bad_input("{e}") }

  // A second run would compare with the first, and lose its withdrawals.
  check_not_same(since, out)
  check_no_feeds(out)
  names
}

fn load_old_feed(since: Path, names: [Text], outlet: Outlet) -> List<Listing> {
  claim if succeeds { changes.has_no_clash(result) }

  match Format.all.filter(format => names.has(feed_name(outlet, format))) {
    [] => []
    [format] =>
      load("{since}/feeds/{feed_name(outlet, format)}", source => old_feeds.read(source, format))
    else =>
      fail Failure.bad_input("{since}/feeds has both {outlet.name}.csv and {outlet.name}.json")
  }
}

// Only the seller knows whether the set's buyer got the copy.
fn unsold_message(unsold: sales.UnsoldInSoldSet, outlet: Outlet) -> Text {
  "the set {unsold.set} is sold, but {outlet.name}'s old feed lists it with {unsold.id}, which "
    + "isn't. Add {unsold.id} to the sales or, if you still have it, record the copies that were "
    + "sold in place of {unsold.set}"
}

fn feed_output(folder: Path, outlet: Outlet, feed: Feed) -> Output {
  Output {
    path: "{folder}/feeds/{feed_name(outlet, outlet.format)}",
    text: exports.feed_text(feed, outlet.format),
  }
}

fn changes_output(folder: Path, outlet: Outlet, changed: [Change]) -> Output {
  Output {
    path: "{folder}/changes/{feed_name(outlet, outlet.format)}",
    text: exports.changes_text(changed, outlet.format),
  }
}

fn feed_name(outlet: Outlet, format: Format) -> Text { "{outlet.name}.{format.name}" }

fn check_not_same(input: Path, output: Path) {
  is_same = io.is_same_file(input, output) catch e { fail Failure.write_failed("{e}") }
  if is_same {
    fail Failure.bad_input("{input} would be overwritten, so choose another --out")
  }
}

fn check_outside(file: Path, folder: Path) {
  is_inside = io.is_within(file, folder) catch e { fail Failure.write_failed("{e}") }
  if is_inside {
    fail Failure.bad_input("{file} is in {folder}, so choose another --out")
  }
}

// They may be the only record of what an outlet has, which the next run needs for its withdrawals.
fn check_no_feeds(out: Path) {
  found = io.stat("{out}/feeds") catch e { fail Failure.write_failed("{e}") }
  if found is some(feeds) and feeds.kind is :folder {
    fail Failure.bad_input(
      "{out} already has a feeds folder. If you uploaded it, use it as --since and choose "
        + "another --out. If you didn't, delete it"
    )
  }
}

// Returns a warning for each file that's left from an earlier run. It may offer copies that have
// been sold, but it isn't ours to delete.
fn save_all(folder: Path, outputs: [Output], feed_names: [Text], has_changes: Bool) -> List<Text> {
  io.make_folders(folder)

  // Without this, two runs could leave one's feeds beside the other's list of what's held back.
  _lock = io.lock("{folder}/")
  if has_changes {
    check_no_feeds(folder)  // Another run may have written some since this one started.
    io.make_folders("{folder}/changes")
  }

  io.make_folders("{folder}/feeds")
  for output in outputs { io.save(output.path, output.text) }

  leftover_feeds = strays(io.list_names("{folder}/feeds"), feed_names)
    .map(name => "feeds/{name} belongs to no outlet, and wasn't updated")
  leftover_feeds + leftover_changes(folder, if has_changes { feed_names } else { [] })
}

fn leftover_changes(folder: Path, written: [Text]) -> List<Text> {
  names = io.list_names("{folder}/changes") catch e {
    if e.reason is :missing | :not_folder { return [] }

    // All the files were written, so the run succeeds.
    return ["couldn't look for old changes: {e}"]
  }

  strays(names, written).map(name => "changes/{name} wasn't written by this run")
}

fn report_old_strays(since: Path, names: [Text], all: [Outlet]) {
  known = all.flat_map(outlet => Format.all.map(format => feed_name(outlet, format)))
  for name in strays(names, known) {
    io.print_error(
      "sahaf: {since}/feeds/{name} belongs to no outlet, so nothing in it is withdrawn"
    )
  }
}

fn strays(names: [Text], known: [Text]) -> List<Text> {
  names.filter(name => not name.starts_with(".") and not known.has(name))
}

fn summary(outlet: Outlet, feed: Feed) -> Text {
  listed = (feed.sets.size + feed.singles.size).with_noun("listing", "listings")
  held_copies = feed.held_copies.size.with_noun("copy", "copies")
  held_sets = feed.held_sets.size.with_noun("set", "sets")
  "{outlet.name}: {listed}; {held_copies} and {held_sets} held back"
}

fn changes_summary(changed: [Change]) -> Text {
  Action.all
    .map(action => "{changed.count(one => one.action == action).with_commas()} to {action.name}")
    .join(", ")
}

fn report_sales(sold_copies: [sales.SoldCopy]) {
  Console.print("{sold_copies.size.with_noun("copy", "copies")} sold")
  for sold in sold_copies {
    if sold.times > 1 { io.print_error("sahaf: {sold.id} was sold more than once") }
  }
}

// Prints the message on standard error, with any control characters escaped, and returns the code.
fn report_error(exit_code: u8, message: Str) -> u8 {
  io.report(exit_code, "sahaf: {system.unquoted_line(message)}")
}

fn main() -> u8 {
  options = cli.read<Options>("sahaf", reject_repeats: true) catch e { return cli.report(e) }
  run(options) catch failure {
    return match failure {
      :bad_input(message) => report_error(2, message)
      :write_failed(message) => report_error(3, message)
    }
  }

  0
}
