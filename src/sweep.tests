const header = "frequency_hz,real_ohm,imag_ohm"

fn reason_for(line: Str, filter: Filter = Filter {}) -> Reason? {
  read([header, line], filter).left_out.first()?.reason
}

test "points are read, and sorted from the highest frequency" {
  sweep = read(["# cell 7", "", header, "10, 5,-2e1", " ", "100,4.5,-2"], Filter {})
  expect sweep.left_out.is_empty()
  expect sweep.used == [
    Point { line: 6, hz: 100, ohms: Complex { re: 4.5, im: -2 } },
    Point { line: 4, hz: 10, ohms: Complex { re: 5, im: -20 } },
  ]
}

test "columns are found by name, and the imaginary part may be negated" {
  sweep = read(["Minus_Imag_Ohm\tnote\treal_ohm\tfrequency_hz", "2\ta, b\t5\t10"], Filter {})
  expect sweep.used == [Point { line: 2, hz: 10, ohms: Complex { re: 5, im: -2 } }]
}

expect read(["", "# nothing"], Filter {}) fails HeaderError.no_header
expect read(["\"frequency_hz"], Filter {}) fails HeaderError.unreadable
expect read(["10,5,-2"], Filter {}) fails HeaderError.frequency
expect read(["{header},real_ohm"], Filter {}) fails HeaderError.real
expect read(["{header},minus_imag_ohm"], Filter {}) fails HeaderError.imaginary

test "each unusable line gets its reason" {
  expect reason_for(each("10,5", "10,5,5,-2,1", "10,\"5,-2")) == :bad_cells
  expect reason_for(each("x,5,-2", "10,,-2", "10,5,nan")) == :not_a_number
  expect reason_for(each("0,5,-2", "-10,5,-2", "9.9e37,5,-2")) == :bad_frequency
  expect reason_for(each("10,0,0", "10,9.9e37,-2")) == :bad_impedance
  expect reason_for("10,5,-2", Filter { skipped_lines: [2] }) == :skipped
}

test "a damaged line is listed as that if it's skipped, and the window comes before a zero" {
  filter = Filter { skipped_lines: [2], min_hz: 20 }
  expect reason_for("10,5", filter) == :bad_cells and reason_for("10,x,0", filter) == :not_a_number
  expect reason_for(each("0,5,-2", "10,0,0"), filter) == :skipped
  expect reason_for("0,0,0", Filter { min_hz: 20 }) == :bad_frequency
  expect reason_for("10,0,0", Filter { min_hz: 20 }) == :below_window
}

test "being commented out comes before every other reason" {
  line = each("#", "# a note", "#10,5,-2", "#10,\"5", "#0,0,0", "#{header}")
  filter = Filter { skipped_lines: each([], [2]) }
  expect read([header, line], filter).left_out
    == [LeftOut { line: 2, hz: none, ohms: none, reason: :commented_out }]
}

test "a # comments a line out only as its first character" {
  sweep = read(["note,{header}", "#1,10,5,-2", "cell #2,10,5,-2", " #3,10,5,-2"], Filter {})
  expect sweep.used.map(point => point.line) == [3, 4]
}

test "a second header may have other columns, or be anywhere in its line" {
  line = each(
    header,
    "\u{feff}{header}",
    "Real_Ohm\t\"FREQUENCY_HZ\"",
    "10,5,-2,a{header}",
    "10,5,-2,see frequency_hz",
  )

  filter = Filter { skipped_lines: each([], [2]) }
  expect read(["{header},note", line], filter).left_out
    == [LeftOut { line: 2, hz: none, ohms: none, reason: :second_header }]
}

test "the window includes its ends" {
  filter = Filter { min_hz: 10, max_hz: 100 }
  expect reason_for(each("10,5,-2", "100,5,-2"), filter) is none
  expect reason_for("9.99,5,-2", filter) == :below_window
  expect reason_for("100.1,5,-2", filter) == :above_window
}

test "a reading that only noise has made unphysical is kept" {
  filter = Filter { slack: 0.02 }
  expect reason_for(each("10,100,1.9", "10,-1.9,-100"), filter) is none
  expect reason_for("10,100,2.1", filter) == :inductive
  expect reason_for("10,-2.1,-100", filter) == :negative_real
}

test "with leads, a reading may be as inductive as 10 microhenries and the noise, and no more" {
  // They have 62.83 ohms at 1 MHz, and 2% of this |Z| is 2.39.
  filter = Filter { inductive: :within_leads, slack: 0.02 }
  expect reason_for(each("1e6,100,65.2", "10,100,1.9"), filter) is none
  expect reason_for(each("1e6,100,65.3", "10,100,2.1"), filter) == :beyond_leads
  expect reason_for("1e6,-2,50", filter) == :negative_real
}

test "no reading of a short is too inductive, but one may be negative" {
  filter = Filter { inductive: :unlimited, slack: 0.02 }
  expect reason_for(each("1,0.3,1e6", "1,-1.9,100"), filter) is none
  expect reason_for("1,-2.1,100", filter) == :negative_real
}

test "being above the short ranks just after --max-hz" {
  filter = Filter { max_hz: 100, short_max_hz: 10, inductive: :within_leads }
  expect reason_for("10,5,-2", filter) is none
  expect reason_for(each("10.1,5,-2", "50,0,0", "50,5,9", "50,-5,0"), filter) == :above_short
  expect reason_for("101,5,-2", filter) == :above_window
}

test "a stray quote spoils only its own line" {
  sweep = read([header, "1,\"5,-2", "2,5,-2", "3,5\",-2"], Filter {})
  expect sweep.used.map(point => point.line) == [3]
  expect sweep.left_out.map(entry => entry.line) == [2, 4]
}
