// sahaf STOCK OUTLETS --out FOLDER [--sold FILE]... [--since FOLDER]
//
// Reads every input and works out every output before it writes any.
part main/inputs, main/drafts, main/out_folder

import cli
import io
import system
import ./catalog
import ./changes { Action, Change }
import ./exports
import ./feeds { Feed }
import ./listings { Listing }
import ./offers { Items }
import ./old_feeds
import ./outlets { Format, Outlet }
import ./sales { Sales, SoldCopy }
import ./stock { Stock }

// Writes a feed of secondhand book listings for each outlet, a catalog and a list of what's held
// back.
data Options {
  stock: cli.File,       // the editions, copies and sets, as JSON
  outlets: cli.File,     // each outlet's rules, as JSON
  out: cli.File,         // the folder to write to
  sold: List<cli.File>,  // every sale so far, as the id of a copy or a set on each line
  since: cli.File?,      // the output that was last uploaded, to say what has changed since
}

Options is cli.Cli {
  stock as "STOCK",
  outlets as "OUTLETS",
  out as "-o --out FOLDER",
  sold as "--sold FILE",
  since as "--since FOLDER"
}

// Why a run's inputs or options are refused. An input that can't be read counts as refused, so an
// io.Error that reaches main is about the output.
data BadInput { message: Text }

// Every feed that's written keeps the rules, for the stock, sales and an outlet that were read.
claim before exports.feed_text(feed, _) {
  any stock.read returned given {
    any load_sales returned sold {
      any outlets.read returned all {
        any outlet in all { feed.is_true_to(given, sold, outlet) }
      }
    }
  }
}

// It keeps them for the outlet whose file it goes in.
claim before feed_output(_, outlet, feed) {
  any stock.read returned given {
    any load_sales returned sold { feed.is_true_to(given, sold, outlet) }
  }
}

claim before exports.held_back_text(planned) {
  any stock.read returned given {
    any load_sales returned sold {
      every (outlet, feed) in planned { feed.is_true_to(given, sold, outlet) }
    }
  }
}

claim before catalog.page(listed) {
  any stock.read returned given {
    any load_sales returned sold { listed.are_of(given, sold) }
  }
}

// An outlet's changes lead from its old feed to the one that's written for it.
claim before changes_output(_, outlet, changed) {
  any load_old_feed(_, _, old_outlet) returned old_feed {
    any feed_output(_, new_outlet, feed) returned _ {
      identical(old_outlet, outlet)
        and identical(new_outlet, outlet)
        and changes.lead_safely(changed, old_feed, feed.sets + feed.singles)
    }
  }
}

// A copy that an outlet listed in a set that has since been sold counts as sold, so by the rules
// above it's in no feed.
claim before changes_output(_, outlet, _) {
  any stock.read returned given {
    any load_sales returned sold {
      any load_old_feed(_, _, old_outlet) returned old_feed {
        identical(old_outlet, outlet) and sold.sells_sets_as_listed(old_feed, given)
      }
    }
  }
}

fn run(options: Options) {
  inputs = load_inputs(options)
  upload = options.since.map(since => find_upload(since.path(), inputs.outlets))
  out = accept_out_folder(options)
  draft = draft_outputs(inputs, upload, out.path)
  leftovers = out.write(draft)

  for line in draft.summaries { Console.print(line) }
  if not options.sold.is_empty() { report_sales(inputs.sold_copies) }
  for warning in (upload?.warnings else []) + leftovers { io.print_error("sahaf: {warning}") }
}

fn report_sales(sold_copies: [SoldCopy]) {
  Console.print("{sold_copies.size.with_noun("copy", "copies")} sold")
  for sold in sold_copies {
    if sold.times > 1 { io.print_error("sahaf: {sold.id} was sold more than once") }
  }
}

// Prints the message on standard error, with any control characters escaped, and returns the code.
fn report_error(exit_code: u8, message: Str) -> u8 {
  io.report(exit_code, "sahaf: {system.unquoted_line(message)}")
}

fn main() -> u8 {
  options = cli.read<Options>("sahaf", reject_repeats: true) catch e { return cli.report(e) }
  run(options) catch failure {
    return match failure {
      BadInput(bad) => report_error(2, bad.message)
      io.Error(e) => report_error(3, "{e}")
    }
  }

  0
}
