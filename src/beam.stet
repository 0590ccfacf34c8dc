// A beam search over mixes. It splits each trial in two by holding something to either side of
// where it is, lets the rest of the mix follow, and goes on with the cheapest few.
import parallel
import ./ladder { Gap }
import ./model { Hold, Mix, Model, ShareHold }

pub data Beam {
  width: Size,  // how many trials are kept
  depth: Int,   // how many times each is split
}

// A mix, and the ranges that some of its fractions and shares are held to.
pub data Trial { holds: List<Hold> = [], share_holds: List<ShareHold> = [], mix: Mix }

// The trials that a search is for. One is finished if it has nothing left to split.
pub type Wanted =
  | cheapest  // the beam at the end, in which a finished trial has to keep its place
  | finished  // all that finish, each of which leaves the beam and makes room for another

// Returns the cheapest first. `split` gives a trial's halves, or none if it's finished, and
// `settle` finds a mix that keeps to a half's holds. A half is dropped unless that's below
// `cutoff`.
pub fn Beam.search(
  self,
  take start: Trial,
  wanted: Wanted,
  cutoff: F64,
  split: fn(Trial) -> [Trial; 2]?,
  settle: pure fn(Trial) -> Mix?,
) -> List<Trial> {
  var trials: List<Trial> = [start], set_aside = List<Trial>()
  for _ in 0..@depth {
    var kept = List<Trial>(), halves = List<Trial>()
    for trial in take trials {
      if split(trial) is some(both) {
        halves.extend(both)
      } else {
        match wanted {
          :cheapest => kept.push(trial)
          :finished => set_aside.push(trial)
        }
      }
    }

    settled = parallel.map(halves, half => settle(half).map(mix => Trial { ..half, mix }))
    kept.append(settled.filter_map(trial => trial))
    trials = kept.filter(trial => trial.mix.cost < cutoff).sorted_by(trial => trial.mix.cost)
    trials.truncate(@width)
  }

  match wanted {
    :cheapest => trials
    :finished => set_aside.sorted_by(trial => trial.mix.cost)
  }
}

pub fn Trial.held(self, model: Model) -> Model {
  Model { ..model, holds: @holds, share_holds: @share_holds }
}

// The halves that hold a fraction below a gap in its ladder, and above it.
pub fn Trial.either_side(self, model: Model, variable: Size, gap: Gap) -> [Trial; 2] {
  ladder = model.ladder(variable)
  [
    @holding(Hold { variable, low: 0.0, high: ladder.fraction(gap.below) }),
    @holding(Hold { variable, low: ladder.fraction(gap.above), high: 1.0 }),
  ]
}

fn Trial.holding(take self, hold: Hold) -> Trial {
  @holds.push(hold)
  self
}

pub fn Trial.holding_share(take self, hold: ShareHold) -> Trial {
  @share_holds.push(hold)
  @mix.shares[hold.stage] = @mix.shares[hold.stage].clamp(hold.low, hold.high)
  self
}
