// What the user knows of the cables between the instrument and the cell.
import ./elements { Amount }
import ./sweep { Point, Sweep }

pub type Leads {
  pub readonly ohms: Amount,   // The resistance, which for a short is that at its lowest frequency.
  pub readonly doubt: Amount,  // How far the resistance may be off, in ohms.
  pub readonly short: Sweep? = none,
  samples: List<Sample> = [],  // One for each of the short's frequencies, from the highest down.
}

type Sample { hz: F64, ohms: F64 }

// The error is a fraction of the resistance.
pub fn Leads.constant(ohms: Amount, error: Amount) -> Leads { Leads { ohms, doubt: ohms * error } }

// Only the real parts count, since the inductance changes whenever the cables are moved.
pub fn Leads.of_short(short: Sweep, error: Amount) -> Leads {
  require not short.used.is_empty()

  samples = short.used.chunks_by(point => point.hz).map(repeats => average(repeats))
  lowest = samples.last() else panic("the short has a point")
  Leads { ohms: lowest.ohms, doubt: lowest.ohms * error, short, samples }
}

// The points share a frequency. Only noise can have made one negative, or it would be left out.
fn average(repeats: [Point]) -> Sample {
  total = repeats.sum(point => max(point.ohms.re, 0))
  Sample { hz: repeats[0].hz, ohms: total / F64(repeats.size) }
}

// The resistance can keep rising with the frequency, so it isn't known above this.
pub fn Leads.highest_hz(self) -> F64? { F64((try (try @short).used.first()).hz) }

// Interpolates linearly in log frequency. Readings above `highest_hz` are left out before this.
pub fn Leads.ohms_at(self, hz: F64) -> F64 {
  at = @samples.partition_point(sample => sample.hz > hz)
  below = @samples.get(at) else return @ohms
  above = @samples.get(at - 1) else return below.ohms
  below.ohms + (above.ohms - below.ohms) * ((hz / below.hz).ln() / (above.hz / below.hz).ln())
}
