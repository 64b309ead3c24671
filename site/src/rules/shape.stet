// What the statistician has chosen for the curve between two pins.
import json { Json }
import ./band { Band, Mark, fits }
import ./groups { Cents, Count, Group, income_of_poorest }
import ./smooth { is_reachable, smoothest, smoothest_through }

// The Fraction that stands for 1.
pub const full_scale = 10_000

pub type Fraction = Int where 0 <= it <= full_scale

// Where the curve is held: how far `along` the band's households, and at what `depth` from the
// highest curve there to the lowest. Both are fractions, so no pull is impossible for any band.
pub data Pull { along: Fraction, depth: Fraction }
pub Pull is Json

pub type Shape = smooth | even | split | pulled(Pull)
pub Shape is Json

pub fn Shape.spread(self, band: Band) -> List<Group> {
  claim fits(result, band)

  match self {
    :even => band.even()
    :split => band.split()
    :pulled(pull) if band.households >= 2 => smoothest_through(band, pull.mark(band))
    else => smoothest(band)
  }
}

fn Pull.mark(self, band: Band) -> Mark {
  require band.households >= 2
  claim is_reachable(result, band)

  rank = rank_at(band, @along)
  (floor, ceiling) = room_at(band, rank)
  Mark {
    rank,
    income: ceiling - Int((i128(ceiling - floor) * @depth + full_scale / 2) / full_scale),
  }
}

// The nearest gap between two of the band's households.
fn rank_at(band: Band, along: Fraction) -> Count {
  ((band.households * along + full_scale / 2) / full_scale).clamp(1, band.households - 1)
}

// The least and the most that the band's first `rank` households can earn between them.
fn room_at(band: Band, rank: Count) -> (Cents, Cents) {
  require rank <= band.households
  claim result.0 <= result.1

  (split, even) = (band.split(), band.even())
  (income_of_poorest(split, rank), income_of_poorest(even, rank))
}

// Where the lowest curve turns from the band's floor to its ceiling.
fn corner(band: Band) -> Count {
  split = band.split()
  is_odd_one_poor = split.size > 1 and split[1].earns <= band.income / band.households
  (split[0].households + if is_odd_one_poor { 1 } else { 0 }).clamp(1, band.households - 1)
}

// False if the band's figures settle what each of its households earns.
pub fn can_bend(band: Band) -> Bool {
  if band.households < 2 { return false }
  (floor, ceiling) = room_at(band, corner(band))
  floor < ceiling
}

// The rank at which the curve's handle sits.
pub fn Shape.handle_rank(self, band: Band) -> Count {
  match self {
    :pulled(pull) => rank_at(band, pull.along)
    :split => corner(band)
    else => rank_at(band, full_scale / 2)
  }
}

// The rank at which a pull takes hold, for a share of the band's households from 0 to 1.
pub fn rank_near(band: Band, share: F64) -> Count { rank_at(band, fraction(share, 1.0)) }

// The shape that comes nearest to a point, whose income is counted from the band's first pin.
pub fn Shape.toward(band: Band, rank: Count, income: F64) -> Shape {
  along = fraction(F64(rank), F64(band.households))
  pulled(band, Pull { along, depth: depth_of(band, rank_at(band, along), income) })
}

// Moves the handle by fractions of its room. A move along the band is at least one household.
pub fn Shape.nudged(self, band: Band, along: Int, deeper: Int) -> Shape {
  from = @as_pull(band)
  step = along.sign() * max(along.abs(), full_scale / band.households)
  to = Pull {
    along: (from.along + step).clamp(0, full_scale),
    depth: (from.depth + deeper).clamp(0, full_scale),
  }

  pulled(band, to)
}

pub fn Shape.as_pull(self, band: Band) -> Pull {
  if self is :pulled(pull) { return pull }

  rank = @handle_rank(band)
  income = income_of_poorest(@spread(band), rank)
  Pull {
    along: fraction(F64(rank), F64(band.households)),
    depth: depth_of(band, rank, F64(income)),
  }
}

// No hand could land on the corner exactly, so a pull that's near it snaps there.
fn pulled(band: Band, pull: Pull) -> Shape {
  is_near_corner = (rank_at(band, pull.along) - corner(band)).abs() <= band.households / 50
  if pull.depth == full_scale and is_near_corner { :split } else { :pulled(pull) }
}

fn depth_of(band: Band, rank: Count, income: F64) -> Fraction {
  (floor, ceiling) = room_at(band, rank)
  fraction(F64(ceiling) - income, F64(max(ceiling - floor, 1)))
}

fn fraction(part: F64, all: F64) -> Fraction {
  (part / all * F64(full_scale)).round().to_int_clamped(0, full_scale)
}
