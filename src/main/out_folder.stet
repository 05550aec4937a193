// The folder that --out names: each reason to refuse it, and the saving of files in it.
part of main

// With --since, a run writes a file of changes beside each feed, and never overwrites a feed.
data OutFolder { path: Path, input_files: List<Path>, since: Path? }

fn accept_out_folder(options: Options) -> OutFolder {
  path = options.out.path()
  since = options.since?.path()
  if since is some(uploaded) {
    // A second run would compare with the first, and lose its withdrawals.
    refuse_same(uploaded, path)
    refuse_feeds_in(path)
  }

  input_files =
    [options.stock.path(), options.outlets.path()] + options.sold.map(file => file.path())
  OutFolder { path, input_files, since }
}

// Returns a warning for each file that's left from an earlier run.
fn OutFolder.write(self, draft: Draft) -> List<Text> {
  for output in draft.outputs { @refuse_overwriting_input(output.path) }

  io.make_folders(@path)

  // Without this, two runs could leave one's feeds beside the other's list of what's held back.
  _lock = io.lock("{@path}/")
  @save(draft.outputs)
  leftover_feeds(@path, draft.feed_names) + leftover_changes(@path, draft.changes_names)
}

fn OutFolder.save(self, outputs: [Output]) {
  if @since is not none {
    refuse_feeds_in(@path)  // Another run may have written some before this one got the lock.
    io.make_folders("{@path}/changes")
  }

  io.make_folders("{@path}/feeds")
  for output in outputs { io.save(output.path, output.text) }
}

fn OutFolder.refuse_overwriting_input(self, output: Path) {
  for file in @input_files { refuse_same(file, output) }
  if @since is some(uploaded) { refuse_inside(output, "{uploaded}/feeds") }
}

fn refuse_same(input: Path, output: Path) {
  if io.is_same_file(input, output) {
    fail BadInput { message: "{input} would be overwritten, so choose another --out" }
  }
}

fn refuse_inside(file: Path, folder: Path) {
  if io.is_within(file, folder) {
    fail BadInput { message: "{file} is in {folder}, so choose another --out" }
  }
}

// They may be the only record of what an outlet has, which the next run needs for its withdrawals.
fn refuse_feeds_in(out: Path) {
  if io.stat("{out}/feeds") is some(feeds) and feeds.kind is :folder {
    fail BadInput {
      message: "{out} already has a feeds folder. If you uploaded it, use it as --since and choose "
        + "another --out. If you didn't, delete it",
    }
  }
}

// A file that's left over may offer copies that have been sold, but it isn't ours to delete.
fn leftover_feeds(folder: Path, written: [Text]) -> List<Text> {
  strays(io.list_names("{folder}/feeds"), written)
    .map(name => "feeds/{name} belongs to no outlet, and wasn't updated")
}

fn leftover_changes(folder: Path, written: [Text]) -> List<Text> {
  names = io.list_names("{folder}/changes") catch e {
    if e.reason is :missing | :not_folder { return [] }

    // All the files were written, so the run succeeds.
    return ["couldn't look for old changes: {e}"]
  }

  strays(names, written).map(name => "changes/{name} wasn't written by this run")
}

fn strays(names: [Text], known: [Text]) -> List<Text> {
  names.filter(name => not name.starts_with(".") and not known.has(name))
}
