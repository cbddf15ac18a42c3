import ./sweep { Filter }

// Each line is a frequency, a real part and an imaginary part.
fn shorted(lines: List<Text>) -> Leads {
  text = "frequency_hz,real_ohm,imag_ohm\n" + lines.join("\n")
  Leads.of_short(sweep.read(text.lines(), Filter { inductive: :unlimited, slack: 0.02 }), 0.1)
}

test "a constant resistance is the same at every frequency" {
  leads = Leads.constant(0.5, 0.25)
  expect leads.ohms_at(each(1e-30, 50.0, 1e30)) == 0.5
  expect leads.doubt == 0.125 and leads.highest_hz() is none
}

test "a short is interpolated in log frequency, and its lowest holds below it" {
  leads = shorted(["1e4,0.4,900", "100,0.2,0", "1e5,0.3,-7"])
  (hz, ohms) = each((1e5, 0.3), (1e4, 0.4), (1e3, 0.3), (100.0, 0.2), (1e-30, 0.2))
  expect leads.ohms_at(hz).is_near(ohms, 1e-15)
  expect leads.ohms_at(F64(10).pow(4.25)).is_near(0.375, 1e-15)
  expect leads.ohms == 0.2 and leads.doubt.is_near(0.02, 1e-15) and leads.highest_hz() == 1e5
}

test "a real part that's negative within noise counts as 0 before it's averaged" {
  leads = shorted(["10,0.5,30", "20,1,0", "10,-0.5,30", "10,0.25,0", "1,-5,0", "30,0,0"])
  expect leads.ohms == 0.25 and leads.ohms_at(10) == 0.25 and leads.highest_hz() == 20.0
}

test "frequencies that are as close or as far apart as can be are interpolated" {
  expect shorted(["1e20,1,0", "1.0000000000000002e20,2,0"]).ohms_at(1e20) == 1
  expect shorted(["1e-30,1,0", "1e30,2,0"]).ohms_at(1).is_near(1.5, 1e-15)
}

// There are few frequencies, so that lines often share one. The real parts are in tenths of an ohm.
type Decade = Int where 0 <= it <= 6
type Tenths = Int where -3 <= it <= 9
type Readings = List<(Decade, Tenths)> where 1 <= it.size <= 12

test "a short agrees with a plain model" (readings: Readings, wanted: Decade) {
  leads = shorted(readings.map(((decade, tenths)) => "1e{decade},{F64(tenths) / 10},100"))
  decades = readings.map(((decade, _)) => decade)
  lowest = decades.min() else panic("there's a reading")
  expect leads.ohms.is_near(mean_at(readings, lowest), 1e-12)

  above = decades.filter(decade => decade >= wanted).min() else return
  below = decades.filter(decade => decade <= wanted).max() else above
  share = if above == below { 0.0 } else { F64(wanted - below) / F64(above - below) }
  expected = share * mean_at(readings, above) + (1 - share) * mean_at(readings, below)
  expect leads.ohms_at(F64(Int(10).pow(wanted))).is_near(expected, 1e-12)
}

fn mean_at(readings: Readings, wanted: Int) -> F64 {
  there = readings.filter(((decade, _)) => decade == wanted)
  F64(there.sum(((_, tenths)) => max(tenths, 0))) / 10 / F64(there.size)
}
