// Fits readings at the ends of the range that a sweep may have.
//
// This is the slowest test of the gate. It makes 1,000 whole fits, and most of the time goes to the
// 200 of Rb-p(Ws,Wo,W). Readings that share a frequency leave that model's valleys flat, so its
// starts can creep on for 45,000 trials in all. Each trial makes five calls to the C library's
// process. Fewer trials, fewer draws or a fake library would check less, so it only has a file to
// itself, which lets the other tests run beside it.
import ./complex { Complex }
import ./fit { fitted }
import ./leads { Leads }
import ./sweep { Point }

table Reading | ohms: Complex {
  tiny        | Complex { re: 1e-30, im: 0 }
  ordinary    | Complex { re: 3, im: -4 }
  backward    | Complex { re: -3, im: 4 }
  huge        | Complex { re: 0, im: -1e30 }
}

table Frequency | hz: F64 {
  lowest        | 1e-30
  ordinary      | 50
  highest       | 1e30
}

type Readings = List<(Frequency, Reading)> where 1 <= it.size <= 5

test "no readings make a value negative or the misfit undefined" (readings: Readings) {
  (circuit, leads) = each<(Str, Leads?)>(
    ("p(Rb,C)-CPE", none),
    ("Rb-p(Ws,Wo,W)", none),
    ("p(Rb,C)-W", Leads.constant(each(0.0, 4.0, 1e30), 0)),
  )

  // The readings are repeated, since a fit needs more points than parameters.
  points = readings.map(((at, reading)) => Point { line: 2, hz: at.hz, ohms: reading.ohms })
  fit = fitted(circuit, List.filled_by(7, i => points[i % points.size]), leads)
  expect fit.misfit.is_finite() and fit.values.all(value => value.amount >= 0)
}
