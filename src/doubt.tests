import ./cells { Scan, coin_cell }
import ./fit { fitted, with_errors }
import ./leads { Leads }

test "an Rb that's in series moves by just the doubt, each way" {
  points = Scan { top_hz: 1e6, noise: 0.002 }.measure(w => coin_cell(1e-6, w))
  fit = fitted("Rb-CPE", points, Leads.constant(0.3, 0.5))
  refits = fit.doubt_refits else panic("there's a doubt")
  expect refits.bulk_if_less.is_near(fit.bulk_ohms + 0.15, 1e-7)
  expect refits.bulk_if_more.is_near(fit.bulk_ohms - 0.15, 1e-7)
}

test "a doubt that's within the tolerance gives a rival if the noise makes up the rest" {
  // This Rb of 2 may be 0.095 less within the tolerance, and the noise leaves it open by about
  // 0.01.
  points = Scan { top_hz: 1e6 }.measure(w => coin_cell(1e-6, w))
  (doubt, has_rival) = each((0.08, false), (0.094, true))
  fit = fitted("Rb-CPE", points, Leads.constant(0.3, doubt / 0.3))
  expect fit.rival_ohms is none and (fit.doubt_refits?.rival_ohms is not none) == has_rival
}

test "a fit may move the leads either way, by their doubt and no more" {
  model = Model.parse("Rb")
  freed = Target.new(with_errors(0)).with_leads_off_by_up_to(1)
  (ohms, leftover) = each((49.0, 0.0), (50.5, 0.0), (51.0, 0.0), (48.0, 0.02), (52.0, -0.02))
  expect freed.leftovers(model, [ohms.ln()])[0].re.is_near(leftover, 1e-12)
}
