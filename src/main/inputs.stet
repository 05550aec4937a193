// Reads the stock, the sales, the outlets and the feeds that were last uploaded.
part of main

// The stock itself is only kept for the proofs, which frees its memory for the feeds.
type Inputs {
  stock: ProofOnly<Stock>,
  sales: Sales,
  items: Items,
  sold_copies: List<SoldCopy>,
  outlets: List<Outlet>,
}
  claim @stock.has_distinct_ids() and @stock.has_no_shared_id() and @items.are_of(@stock, @sales)

fn load_inputs(options: Options) -> Inputs {
  claim if succeeds {
    (any stock.read returned given { identical(result.stock, given) })
      and (any load_sales returned sold { identical(result.sales, sold) })
      and any outlets.read returned all { identical(result.outlets, all) }
  }

  given = load(options.stock.path(), source => stock.read(source))
  sold = load_sales(options.sold.map(file => file.path()), given)
  Inputs {
    stock: proof_only(given),
    items: offers.items(given, sold),
    sold_copies: sold.tally(given),
    sales: sold,
    outlets: load(options.outlets.path(), source => outlets.read(source)),
  }
}

fn read_input(file: Path) -> List<u8> {
  io.read(file) catch e { fail BadInput { message: "{e}" } }
}

fn load<T: Owned, E: Shown>(file: Path, parse: fn([u8]) -> T fails E) -> T {
  source = read_input(file)
  parse(source) catch e { fail BadInput { message: "{file}: {e}" } }
}

fn load_sales(files: [Path], given: Stock) -> Sales {
  claim if succeeds and not files.is_empty() {
    any sales.read(sources, _) returned sold {
      sources.size == files.size and identical(result, sold)
    }
  }

  if files.is_empty() { return Sales {} }

  sources = files.map(file => read_input(file))
  sales.read(sources, given) catch e { fail BadInput { message: "{files[e.at]}: {e.reason}" } }
}

// The folder that --since names. It has a warning for each old feed that belongs to no outlet.
data Upload { folder: Path, feed_names: List<Text>, warnings: List<Text> }

fn find_upload(folder: Path, all: [Outlet]) -> Upload {
  feed_names = io.list_names("{folder}/feeds") catch e { fail BadInput { message: "{e}" } }
  known = all.flat_map(outlet => Format.all.map(format => feed_name(outlet, format)))
  warnings: List<Text> = strays(feed_names, known)
    .map(name => "{folder}/feeds/{name} belongs to no outlet, so nothing in it is withdrawn")
  Upload { folder, feed_names, warnings }
}

fn load_old_feed(since: Path, names: [Text], outlet: Outlet) -> List<Listing> {
  claim if succeeds { changes.has_no_clash(result) }

  match Format.all.filter(format => names.has(feed_name(outlet, format))) {
    [] => []
    [format] =>
      load("{since}/feeds/{feed_name(outlet, format)}", source => old_feeds.read(source, format))
    else => fail BadInput {
      message: "{since}/feeds has both {outlet.name}.csv and {outlet.name}.json",
    }
  }
}
