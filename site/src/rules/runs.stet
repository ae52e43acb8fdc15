// How a set is cut into runs of pieces, each of which is played with no retuning in between.
import ./fingering { Part }
import ./retuning { Tolerance }
import ./sharing { Press, can_share }

// The pieces from `first` up to `end`, but not that one.
pub data Run { first: Size, end: Size }

pub fn Run.presses(self, parts: [Part]) -> List<Press> {
  require @first <= @end <= parts.size
  claim every press: Press {
    result.has(press) == any at in @first..@end { parts[at].presses.has(press) }
  }

  parts[@first..@end].flat_map(part => part.presses)
}

// The run's pieces, with the one that comes next.
pub fn Run.extended(self) -> Run { Run { first: @first, end: @end + 1 } }

// The key is under a note of one of the run's pieces.
pub spec fn plays(run: Run, parts: [Part], key: Int) -> Bool {
  any at in run.first..run.end { parts[at].presses.any(press => press.key == key) }
}

// Among these pieces, no key's notes span more than twice the tolerance.
pub spec fn can_join(parts: [Part], first: Int, end: Int, tolerance: Int) -> Bool {
  every i in first..end {
    every j in first..end {
      every one in parts[i].presses {
        every other in parts[j].presses {
          one.key != other.key or one.pitch - other.pitch <= 2 * tolerance
        }
      }
    }
  }
}

// The runs take the first `count` pieces in turn, and each goes on for as long as it can.
pub spec fn are_runs(runs: [Run], parts: [Part], count: Int, tolerance: Int) -> Bool {
  (if runs.is_empty() {
    count == 0
  } else {
    runs[0].first == 0 and runs[runs.size - 1].end == count
  })
    and runs.all(
      run => run.first < run.end <= count and can_join(parts, run.first, run.end, tolerance)
    )
    and every i in 1..runs.size {
      runs[i].first == runs[i - 1].end
        and not can_join(parts, runs[i - 1].first, runs[i].first + 1, tolerance)
    }
}

fn Run.fits(self, parts: [Part], tolerance: Tolerance) -> Bool {
  require @first <= @end <= parts.size
  claim result == can_join(parts, @first, @end, tolerance)

  sharing.clashes(@presses(parts), tolerance).is_empty()
}

// Each piece joins the latest run if it can.
pub fn runs_of(parts: [Part], tolerance: Tolerance) -> List<Run> {
  proved require every part in parts { can_share(part.presses, tolerance) }
  claim are_runs(result, parts, parts.size, tolerance)

  var runs = List<Run>()
  for at in 0..parts.size {
    invariant are_runs(runs, parts, at, tolerance)

    joined = runs.last().map(latest => latest.extended())
    if joined is some(run) and run.fits(parts, tolerance) {
      runs[runs.size - 1] = run
    } else {
      runs.push(Run { first: at, end: at + 1 })
    }
  }

  runs
}
