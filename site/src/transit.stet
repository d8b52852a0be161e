// How far the scoops have got from one arrangement to the next.
import ./arrangement { Arrangement }

// The time that a regrouping takes, in milliseconds.
pub const duration = 6000

// If the reader changes their mind, the scoops get out of the aisles this many times as fast.
const hurry = 4

pub type Progress = Int where 0 <= it <= duration

// At rest, `from` and `to` are the same.
pub type Transit {
  pub readonly from: Arrangement,
  pub readonly to: Arrangement,
  pub readonly progress: Progress,
}
  claim @progress < duration

pub fn Transit.resting_in(shown: Arrangement) -> Transit {
  Transit { from: shown, to: shown, progress: 0 }
}

pub fn Transit.is_moving(self) -> Bool { @from != @to }

// Where the scoops will come to rest, which after a change of mind may be where they came from.
pub fn Transit.next_stop(self, wanted: Arrangement) -> Arrangement {
  if wanted == @from or wanted == @to { wanted } else { @nearer_end() }
}

pub fn Transit.nearer_end(self) -> Arrangement {
  if @progress < duration / 2 { @from } else { @to }
}

// A walk always ends at one of its own two ends before another begins, so no scoop has to jump.
pub fn Transit.advance(edit self, wanted: Arrangement, milliseconds: Progress) {
  claim if old @is_moving() and @is_moving() {
    @from == old @from and @to == old @to and (@progress - old @progress).abs() <= 4 * milliseconds
  }

  claim if old @is_moving() and not @is_moving() {
    (@to == old @from and old @progress <= 4 * milliseconds)
      or (@to == old @to and duration - old @progress <= 4 * milliseconds)
  }

  // Unless the reader changes their mind, it goes forward at the usual pace until it arrives.
  claim if old @is_moving() and wanted == old @to {
    @to == wanted
      and if old @progress + milliseconds < duration {
        @is_moving() and @progress == old @progress + milliseconds
      } else {
        not @is_moving()
      }
  }

  // Whatever is wanted, it never stalls, and it stops where the scenery said that it would.
  spec stop = (old self).next_stop(wanted)
  claim if old @is_moving() {
    if not @is_moving() {
      @to == stop
    } else if stop == @to {
      @progress >= old @progress + milliseconds and @next_stop(wanted) == stop
    } else {
      @progress <= old @progress - milliseconds and @next_stop(wanted) == stop
    }
  }

  claim if not old @is_moving() { @from == old @from and @to == wanted and @progress == 0 }

  if not @is_moving() {
    self = Transit { from: @from, to: wanted, progress: 0 }
    return
  }

  pace = @pace_toward(wanted)
  reached = @progress + pace * milliseconds
  if reached >= duration {
    self = Transit.resting_in(@to)
  } else if pace < 0 and reached <= 0 {
    self = Transit.resting_in(@from)
  } else {
    @progress = reached
  }
}

fn Transit.pace_toward(self, wanted: Arrangement) -> Int {
  if wanted == @to { return 1 }
  if @next_stop(wanted) == @from { -hurry } else { hurry }
}

test "whatever was asked for on the way, the last choice is reached" (
  choices: List<(Arrangement, Progress)>,
  last: Arrangement,
) {
  var transit = Transit.resting_in(:cave)
  for (wanted, milliseconds) in choices { transit.advance(wanted, milliseconds) }
  for _ in 0..70 { transit.advance(last, 100) }
  expect transit == Transit.resting_in(last)
}
