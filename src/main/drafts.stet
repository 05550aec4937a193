// Works out every file that a run writes, and its summary.
part of main

data Output { path: Path, text: Text }

// All that a run is going to write. The names are those of its files in feeds/ and in changes/.
data Draft {
  outputs: List<Output> = [],
  feed_names: List<Text> = [],
  changes_names: List<Text> = [],
  summaries: List<Text> = [],
}

fn draft_outputs(inputs: Inputs, upload: Upload?, folder: Path) -> Draft {
  // With the claim of load_inputs, this gives the first of the rules in main.stet.
  claim before exports.feed_text(feed, _) {
    any outlet in inputs.outlets { feed.is_true_to(inputs.stock, inputs.sales, outlet) }
  }

  plans = inputs.outlets.map(outlet => (outlet, feeds.plan(inputs.items, outlet)))

  // Every feed keeps the rules, which is what main's claims need of them.
  prove every (outlet, feed) in plans { feed == feeds.plan(inputs.items, outlet) }
  prove every (outlet, feed) in plans { feed.is_true_to(inputs.stock, inputs.sales, outlet) }

  var draft = Draft {}
  for (outlet, feed) in plans {
    name = feed_name(outlet, outlet.format)
    draft.outputs.push(feed_output(folder, outlet, feed))
    draft.feed_names.push(name)
    var line = summary(outlet, feed)
    if upload is some(uploaded) {
      proof feeds.true_feed_has_no_clash(feed, inputs.stock, inputs.sales, outlet)
      changed = changes_since(uploaded, inputs, outlet, feed)
      draft.outputs.push(changes_output(folder, outlet, changed))
      draft.changes_names.push(name)
      line += "; {changes_summary(changed)}"
    }

    draft.summaries.push(line)
  }

  draft.outputs.push(Output {
    path: "{folder}/catalog.html",
    text: catalog.page(inputs.items).text(),
  })

  draft.outputs.push(Output { path: "{folder}/held-back.csv", text: exports.held_back_text(plans) })
  draft
}

fn changes_since(upload: Upload, inputs: Inputs, outlet: Outlet, feed: Feed) -> List<Change> {
  old_feed = load_old_feed(upload.folder, upload.feed_names, outlet)
  if inputs.sales.first_unsold_in_sold_set(old_feed, inputs.items) is some(unsold) {
    fail BadInput { message: unsold_message(unsold, outlet) }
  }

  changes.between(old_feed, feed.listings())
}

// Only the seller knows whether the set's buyer got the copy.
fn unsold_message(unsold: sales.UnsoldInSoldSet, outlet: Outlet) -> Text {
  "the set {unsold.set} is sold, but {outlet.name}'s old feed lists it with {unsold.id}, which "
    + "isn't. Add {unsold.id} to the sales or, if you still have it, record the copies that were "
    + "sold in place of {unsold.set}"
}

fn feed_output(folder: Path, outlet: Outlet, feed: Feed) -> Output {
  Output {
    path: "{folder}/feeds/{feed_name(outlet, outlet.format)}",
    text: exports.feed_text(feed, outlet.format),
  }
}

fn changes_output(folder: Path, outlet: Outlet, changed: [Change]) -> Output {
  Output {
    path: "{folder}/changes/{feed_name(outlet, outlet.format)}",
    text: exports.changes_text(changed, outlet.format),
  }
}

fn feed_name(outlet: Outlet, format: Format) -> Text { "{outlet.name}.{format.name}" }

fn summary(outlet: Outlet, feed: Feed) -> Text {
  listed = (feed.sets.size + feed.singles.size).with_noun("listing", "listings")
  held_copies = feed.held_copies.size.with_noun("copy", "copies")
  held_sets = feed.held_sets.size.with_noun("set", "sets")
  "{outlet.name}: {listed}; {held_copies} and {held_sets} held back"
}

fn changes_summary(changed: [Change]) -> Text {
  Action.all
    .map(action => "{changed.count(one => one.action == action).with_commas()} to {action.name}")
    .join(", ")
}
