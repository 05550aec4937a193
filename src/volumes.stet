// Which of a work's volumes are there, and which are missing.
import ./details { Positive }

// The volumes from `first` to `last`. Runs keep "1-2, 4-36" short, however many volumes there are.
pub data Run { first: Int, last: Int } where first <= last

pub spec fn includes(runs: [Run], volume: Int) -> Bool {
  any run in runs { run.first <= volume <= run.last }
}

// Returns the volumes from 1 to `count` that aren't `present`.
pub fn missing(present: [Positive], count: Positive) -> List<Run> {
  require present.all(volume => volume <= count)
  claim every volume: Int {
    includes(result, volume) == (1 <= volume <= count and not present.has(volume))
  }

  ascending = present.sorted()
  var gaps = List<Run>(), highest = 0
  for at, volume in ascending {
    invariant highest == if at == 0 { 0 } else { ascending[at - 1] }
    invariant every v: Int {
      includes(gaps, v) == (1 <= v <= highest and not ascending.has(v))
    }

    if volume - 1 > highest { gaps.push(Run { first: highest + 1, last: volume - 1 }) }
    highest = volume
  }

  if count > highest { gaps.push(Run { first: highest + 1, last: count }) }
  gaps
}

pub fn runs_of(volumes: [Positive]) -> List<Run> {
  claim every volume: Int {
    includes(result, volume) == (volume >= 1 and volumes.has(volume))
  }

  ascending = volumes.sorted()
  var runs = List<Run>()
  for at, volume in ascending {
    invariant every v: Int { includes(runs, v) == (v >= 1 and ascending[..at].has(v)) }

    if edit runs.last() is some(run) and volume - 1 <= run.last {
      run.last = volume
    } else {
      runs.push(Run { first: volume, last: volume })
    }
  }

  runs
}

// Runs as a buyer reads them, such as "1-2, 4".
pub spec fn spelled(runs: [Run]) -> [u8] { runs.map(run => spelled_run(run)).join(", ") }

spec fn spelled_run(run: Run) -> [u8] {
  signed_decimal(run.first) + if run.last > run.first { "-" + signed_decimal(run.last) } else { "" }
}

pub fn describe(runs: [Run]) -> Text {
  claim result == spelled(runs)

  runs
    .map(run => if run.first == run.last { "{run.first}" } else { "{run.first}-{run.last}" })
    .join(", ")
}
