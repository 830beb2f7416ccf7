// The ring of pigment cells along a shell's lip, and the rule that takes it from one row to the
// next. Close neighbors switch a cell on. Distant ones switch it off, and so does fatigue, which
// builds up while cells are active.
part seamless

pub const full_activity = 1000
pub const full_fatigue = 1_000_000
pub const max_reach = 2000
pub const max_weight = 5000
pub const full_rate = 10_000

pub type Activity = Int where 0 <= it <= full_activity
pub type Fatigue = Int where 0 <= it <= full_fatigue
pub type Reach = Int where 0 <= it <= max_reach    // Cells to each side.
pub type Weight = Int where 0 <= it <= max_weight  // A percentage.
pub type Rate = Int where 0 <= it <= full_rate     // Parts in 10,000, for each row.
pub type Thousandths = Int where 0 <= it <= 1000
pub type Urge = Int where -5000 <= it <= 5000
pub type Lean = Int where -100 <= it <= 100

pub data Cell { activity: Activity, fatigue: Fatigue }

pub data Settings {
  urge: Urge,  // A cell's activity when nothing acts on it.
  excitation: Weight,
  excitation_reach: Reach,
  lean: Lean,  // Above 0, a cell is excited more from its left than from its right.
  inhibition: Weight,
  inhibition_reach: Reach,
  drag: Weight,  // How much the fatigue around a cell holds it back.
  drag_reach: Reach,
  tiring: Rate,
  recovery: Rate,
  stamina: Thousandths,   // An active cell collapses if its fatigue is above this,
  collapse_reach: Reach,  // and switches off every cell this close, which draws a tent's base.
}

// What a cell can sense of another.
type Signal = activity | fatigue | collapse(stamina: Thousandths)

type Total = Int where 0 <= it <= (2 * max_reach + 1) * full_fatigue
type Tilt = Int where -full_activity <= it <= full_activity

// All that a cell knows of the ring. The first four are totals within the reach of the same name.
data Surroundings { excitation: Total, inhibition: Total, drag: Total, collapse: Total, tilt: Tilt }

fn Cell.emits(self, signal: Signal) -> Fatigue {
  match signal {
    :activity => @activity
    :fatigue => @fatigue
    :collapse(stamina) => if @activity >= full_activity / 2 and @fatigue > stamina * 1000 {
      1
    } else {
      0
    }
  }
}

// Positions go on round the ring in both directions.
fn cell_at(ring: [Cell], position: Int) -> Cell {
  require ring.size > 0
  claim result == wrapped(ring, position)

  // Most positions are in range, and testing for that is much faster than dividing.
  if 0 <= position < ring.size { ring[position] } else { ring[position.floor_mod(ring.size)] }
}

// The total signal within reach of cell 0.
fn first_total(ring: [Cell], signal: Signal, reach: Reach) -> Int {
  require ring.size > 0
  claim result == total_around(ring, signal, 0, reach)

  var total = 0
  for position in -reach..reach + 1 {
    invariant total == total_between(ring, signal, -reach, position)

    total += cell_at(ring, position).emits(signal)
  }

  total
}

// How the total signal within reach changes from the cell at `position` to the next one.
inline fn change_in_total(ring: [Cell], signal: Signal, reach: Reach, position: Size) -> Int {
  require ring.size > 0
  claim result
    == total_around(ring, signal, position + 1, reach) - total_around(ring, signal, position, reach)

  cell_at(ring, position + reach + 1).emits(signal) - cell_at(ring, position - reach).emits(signal)
}

// Multipliers that turn each total into a weighted mean, in fixed point.
data Gains { excitation: Gain, inhibition: Gain, drag: Gain }

const gain_bits = 20

type Gain = Int where 0 <= it <= (max_weight << gain_bits) / 100

fn gain(weight: Weight, reach: Reach) -> Gain { (weight << gain_bits) / (100 * (2 * reach + 1)) }

fn Settings.gains(self) -> Gains {
  Gains {
    excitation: gain(@excitation, @excitation_reach),
    inhibition: gain(@inhibition, @inhibition_reach),
    drag: gain(@drag, @drag_reach),
  }
}

// Saved recipes depend on every rounding here.
fn Cell.next(self, around: Surroundings, settings: Settings, gains: Gains) -> Cell {
  push = gains.excitation * (around.excitation + settings.lean * around.tilt / 100)
    - gains.inhibition * around.inhibition
    - gains.drag * (around.drag / 1000)
  drive = settings.urge + (push >> gain_bits)
  activity = if around.collapse > 0 { 0 } else { drive.clamp(0, full_activity) }
  gained = (full_fatigue - @fatigue) * activity * settings.tiring
  shed = @fatigue * (full_activity - activity) * settings.recovery
  Cell { activity, fatigue: @fatigue + (gained - shed) / (full_activity * full_rate) }
}

pub fn step(ring: [Cell], settings: Settings) -> List<Cell> {
  require ring.size > 0
  claim never panics
  claim terminates
  claim result.size == ring.size
  claim every at in 0..ring.size {
    result[at] == ring[at].next(surroundings(ring, settings, at), settings, settings.gains())
  }

  gains = settings.gains()
  collapsing = Signal.collapse(settings.stamina)
  var excitation = first_total(ring, :activity, settings.excitation_reach)
  var inhibition = first_total(ring, :activity, settings.inhibition_reach)
  var drag = first_total(ring, :fatigue, settings.drag_reach)
  var collapse = first_total(ring, collapsing, settings.collapse_reach)
  var next = List<Cell>()
  next.reserve(ring.size)
  for at, cell in ring {
    invariant excitation == total_around(ring, :activity, at, settings.excitation_reach)
    invariant inhibition == total_around(ring, :activity, at, settings.inhibition_reach)
    invariant drag == total_around(ring, :fatigue, at, settings.drag_reach)
    invariant collapse == total_around(ring, collapsing, at, settings.collapse_reach)
    invariant next.size == at
    invariant every done in 0..at {
      next[done] == ring[done].next(surroundings(ring, settings, done), settings, gains)
    }

    tilt = cell_at(ring, at - settings.excitation_reach).activity
      - cell_at(ring, at + settings.excitation_reach).activity
    around = Surroundings { excitation, inhibition, drag, collapse, tilt }
    next.push(cell.next(around, settings, gains))

    excitation += change_in_total(ring, :activity, settings.excitation_reach, at)
    inhibition += change_in_total(ring, :activity, settings.inhibition_reach, at)
    drag += change_in_total(ring, :fatigue, settings.drag_reach, at)
    collapse += change_in_total(ring, collapsing, settings.collapse_reach, at)
  }

  next
}
