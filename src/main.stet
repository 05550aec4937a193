// sahaf STOCK OUTLETS --out FOLDER [--sold FILE]... [--since FOLDER]
//
// Reads every input and works out every output before it writes any.
part main/out_folder

import cli
import io
import system
import ./catalog
import ./changes { Action, Change }
import ./exports
import ./feeds { Feed }
import ./listings { Listing }
import ./offers
import ./old_feeds
import ./outlets { Format, Outlet }
import ./sales { Sales }
import ./stock { Stock }

// Writes a feed of secondhand book listings for each outlet, a catalog and a list of what's held
// back.
data Options {
  stock: cli.File,       // the editions, copies and sets, as JSON
  outlets: cli.File,     // each outlet's rules, as JSON
  out: cli.File,         // the folder to write to
  sold: List<cli.File>,  // every sale so far, as the id of a copy or a set on each line
  since: cli.File?,      // the output that was last uploaded, to say what has changed since
}

Options is cli.Cli {
  stock as "STOCK",
  outlets as "OUTLETS",
  out as "-o --out FOLDER",
  sold as "--sold FILE",
  since as "--since FOLDER"
}

// Each one holds the message for the user.
type Failure = bad_input(Text) | write_failed(Text)

data Output { path: Path, text: Text }

// All that a run is going to write. The names are those of its files in feeds/ and in changes/.
data Draft {
  outputs: List<Output> = [],
  feed_names: List<Text> = [],
  changes_names: List<Text> = [],
  summaries: List<Text> = [],
}

fn read_input(file: Path) -> List<u8> {
  io.read(file) catch e { fail Failure.bad_input("{e}") }
}

fn load<T: Owned, E: Shown>(file: Path, parse: fn([u8]) -> T fails E) -> T {
  source = read_input(file)
  parse(source) catch e { fail Failure.bad_input("{file}: {e}") }
}

fn load_sales(files: [Path], given: Stock) -> Sales {
  claim if succeeds and not files.is_empty() {
    any sales.read(sources, _) returned sold {
      sources.size == files.size and identical(result, sold)
    }
  }

  if files.is_empty() { return Sales {} }

  sources = files.map(file => read_input(file))
  sales.read(sources, given) catch e { fail Failure.bad_input("{files[e.at]}: {e.reason}") }
}

fn run(options: Options) {
  // Every feed that's written keeps the rules, for the stock, sales and an outlet that were read.
  claim before exports.feed_text(feed, _) {
    any stock.read returned given {
      any load_sales returned sold {
        any outlets.read returned all {
          any outlet in all { feed.is_true_to(given, sold, outlet) }
        }
      }
    }
  }

  // It keeps them for the outlet whose file it goes in.
  claim before feed_output(_, outlet, feed) {
    any stock.read returned given {
      any load_sales returned sold { feed.is_true_to(given, sold, outlet) }
    }
  }

  claim before exports.held_back_text(planned) {
    any stock.read returned given {
      any load_sales returned sold {
        every (outlet, feed) in planned { feed.is_true_to(given, sold, outlet) }
      }
    }
  }

  claim before catalog.page(listed) {
    any stock.read returned given {
      any load_sales returned sold { listed.are_of(given, sold) }
    }
  }

  // An outlet's changes lead from its old feed to the one that's written for it.
  claim before changes_output(_, outlet, changed) {
    any load_old_feed(_, _, old_outlet) returned old_feed {
      any feed_output(_, new_outlet, feed) returned _ {
        identical(old_outlet, outlet)
          and identical(new_outlet, outlet)
          and changes.lead_safely(changed, old_feed, feed.sets + feed.singles)
      }
    }
  }

  // A copy that an outlet listed in a set that has since been sold counts as sold, so by the rules
  // above it's in no feed.
  claim before changes_output(_, outlet, _) {
    any stock.read returned given {
      any load_sales returned sold {
        any load_old_feed(_, _, old_outlet) returned old_feed {
          identical(old_outlet, outlet) and sold.sells_sets_as_listed(old_feed, given)
        }
      }
    }
  }

  whole_stock = load(options.stock.path(), source => stock.read(source))
  sales_files = options.sold.map(file => file.path())
  all_sales = load_sales(sales_files, whole_stock)
  items = offers.items(whole_stock, all_sales)
  sold_copies = all_sales.tally(whole_stock)
  spec stock_as_read = whole_stock
  _ = take whole_stock  // This frees its memory for the feeds.

  plans = load(options.outlets.path(), source => outlets.read(source))
    .map(outlet => (outlet, feeds.plan(items, outlet)))

  // Every feed keeps the rules, which is what the claims above need of them.
  prove stock_as_read.has_distinct_ids() and items.are_of(stock_as_read, all_sales)
  prove every (outlet, feed) in plans { feed == feeds.plan(items, outlet) }
  prove every (outlet, feed) in plans { feed.is_true_to(stock_as_read, all_sales, outlet) }

  last_run = options.since?.path()
  old_names = if last_run is some(since) { old_feed_names(since) } else { [] }
  out = accept_out_folder(options) catch io.Error(e) { fail Failure.write_failed("{e}") }
  folder = out.path
  var draft = Draft {}
  for (outlet, feed) in plans {
    draft.outputs.push(feed_output(folder, outlet, feed))
    draft.feed_names.push(feed_name(outlet, outlet.format))
    var line = summary(outlet, feed)
    if last_run is some(since) {
      uploaded = load_old_feed(since, old_names, outlet)
      if all_sales.first_unsold_in_sold_set(uploaded, items) is some(unsold) {
        fail Failure.bad_input(unsold_message(unsold, outlet))
      }

      proof feeds.true_feed_has_no_clash(feed, stock_as_read, all_sales, outlet)
      changed = changes.between(uploaded, feed.listings())
      draft.outputs.push(changes_output(folder, outlet, changed))
      draft.changes_names.push(feed_name(outlet, outlet.format))
      line += "; {changes_summary(changed)}"
    }

    draft.summaries.push(line)
  }

  draft.outputs.push(Output { path: "{folder}/catalog.html", text: catalog.page(items).text() })
  draft.outputs.push(Output { path: "{folder}/held-back.csv", text: exports.held_back_text(plans) })

  leftovers = out.write(draft) catch io.Error(e) { fail Failure.write_failed("{e}") }

  for line in draft.summaries { Console.print(line) }
  if not sales_files.is_empty() { report_sales(sold_copies) }
  if last_run is some(since) {
    report_old_strays(since, old_names, plans.map(((outlet, _)) => outlet))
  }

  for warning in leftovers { io.print_error("sahaf: {warning}") }
}

fn old_feed_names(since: Path) -> List<Text> {
  io.list_names("{since}/feeds") catch e { fail Failure.bad_input("{e}") }
}

fn load_old_feed(since: Path, names: [Text], outlet: Outlet) -> List<Listing> {
  claim if succeeds { changes.has_no_clash(result) }

  match Format.all.filter(format => names.has(feed_name(outlet, format))) {
    [] => []
    [format] =>
      load("{since}/feeds/{feed_name(outlet, format)}", source => old_feeds.read(source, format))
    else =>
      fail Failure.bad_input("{since}/feeds has both {outlet.name}.csv and {outlet.name}.json")
  }
}

// Only the seller knows whether the set's buyer got the copy.
fn unsold_message(unsold: sales.UnsoldInSoldSet, outlet: Outlet) -> Text {
  "the set {unsold.set} is sold, but {outlet.name}'s old feed lists it with {unsold.id}, which "
    + "isn't. Add {unsold.id} to the sales or, if you still have it, record the copies that were "
    + "sold in place of {unsold.set}"
}

fn feed_output(folder: Path, outlet: Outlet, feed: Feed) -> Output {
  Output {
    path: "{folder}/feeds/{feed_name(outlet, outlet.format)}",
    text: exports.feed_text(feed, outlet.format),
  }
}

fn changes_output(folder: Path, outlet: Outlet, changed: [Change]) -> Output {
  Output {
    path: "{folder}/changes/{feed_name(outlet, outlet.format)}",
    text: exports.changes_text(changed, outlet.format),
  }
}

fn feed_name(outlet: Outlet, format: Format) -> Text { "{outlet.name}.{format.name}" }

fn report_old_strays(since: Path, names: [Text], all: [Outlet]) {
  known = all.flat_map(outlet => Format.all.map(format => feed_name(outlet, format)))
  for name in strays(names, known) {
    io.print_error(
      "sahaf: {since}/feeds/{name} belongs to no outlet, so nothing in it is withdrawn"
    )
  }
}

fn strays(names: [Text], known: [Text]) -> List<Text> {
  names.filter(name => not name.starts_with(".") and not known.has(name))
}

fn summary(outlet: Outlet, feed: Feed) -> Text {
  listed = (feed.sets.size + feed.singles.size).with_noun("listing", "listings")
  held_copies = feed.held_copies.size.with_noun("copy", "copies")
  held_sets = feed.held_sets.size.with_noun("set", "sets")
  "{outlet.name}: {listed}; {held_copies} and {held_sets} held back"
}

fn changes_summary(changed: [Change]) -> Text {
  Action.all
    .map(action => "{changed.count(one => one.action == action).with_commas()} to {action.name}")
    .join(", ")
}

fn report_sales(sold_copies: [sales.SoldCopy]) {
  Console.print("{sold_copies.size.with_noun("copy", "copies")} sold")
  for sold in sold_copies {
    if sold.times > 1 { io.print_error("sahaf: {sold.id} was sold more than once") }
  }
}

// Prints the message on standard error, with any control characters escaped, and returns the code.
fn report_error(exit_code: u8, message: Str) -> u8 {
  io.report(exit_code, "sahaf: {system.unquoted_line(message)}")
}

fn main() -> u8 {
  options = cli.read<Options>("sahaf", reject_repeats: true) catch e { return cli.report(e) }
  run(options) catch failure {
    return match failure {
      :bad_input(message) => report_error(2, message)
      :write_failed(message) => report_error(3, message)
    }
  }

  0
}
