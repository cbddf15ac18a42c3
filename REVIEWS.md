# Reviews

## 2027-01-07, of commit 2409da2
Two bugs, and each gives a wrong conductivity with exit code 0. All sweeps here are simulated, and
every command also has `--gap-cm 1 --area-cm2 1`.

### Bug 1: 1 µH in the leads gives a conductivity 20 times too low
The cell is `p(Rb,C1)-p(R1,CPE)`, with Rb 50 ohm, C1 3 nF, R1 1000 ohm, Q 2e-8 and n 0.97. The leads
have 1 µH and no resistance. There's no noise, and no reading is inductive.

    frequency_hz,real_ohm,imag_ohm
    1000000,27.24,-31.369
    300000,49.881,-51.855
    100000,68.777,-119.76
    30000,188.58,-324
    10000,599.02,-474.98
    3000,966.8,-253.73
    1000,1036.4,-94.848
    300,1047.7,-29.933
    100,1049.4,-10.339

- **Run:** `-m 'p(Rb,C1)-p(R1,CPE)'`
- **Right answer:** withheld, by rule 3 of NOTES.md. README.md says that a rival fit may include up
  to 10 µH in the leads. With 1 µH, this model fits exactly at Rb 50 ohm: adding `--lead-ohms 0`
  prints 20.00 mS/cm, with a misfit of 0.00%.
- **What it did:** `Conductivity: 1.024 mS/cm`, from Rb 976.9 ohm and a misfit of 1.85%.
- **How often:** of 3,000 two-arc cells with 0.1 to 10 µH, 144 got an answer, and 12 of those were
  off by 2 to 20 times. Some had noise and ten points a decade. All 12 had n of 0.97 or 1.

### Bug 2: leads that are off by less than the doubt give a conductivity 3 times too low
The same model, with Rb 5 ohm, C1 300 nF, R1 15 ohm, Q 1e-5 and n 0.97. The leads have 2.18 ohm and
0.2 µH. There's no noise.

    frequency_hz,real_ohm,imag_ohm
    1000000,2.2369,0.7066
    300000,2.7402,-1.2765
    100000,4.8429,-2.6068
    30000,6.8842,-2.0287
    10000,7.5532,-2.5926
    3000,10.106,-5.7412
    1000,16.912,-6.861
    300,21.32,-3.1652
    100,22.037,-1.1532

- **Run:** `-m 'p(Rb,C1)-p(R1,CPE)' --lead-ohms 2`
- **Right answer:** withheld, by rule 7. The report says that the leads are 2.000 ohm, give or take
  0.2000. With `--lead-ohms 2.18` the program prints the true 200.0 mS/cm, and with 2.2 it prints
  200.2. So the doubt moves the conductivity far beyond the 5% tolerance.
- **What it did:** `Conductivity: 68.90 mS/cm`, from Rb 14.51 ohm and a misfit of 1.73%.
- **How often:** of 3,000 two-arc cells whose leads were off by 5 or 9%, 628 got an answer, and 39
  of those were off by about 2 to 20 times. All 39 had n of 0.95 or more, and leads that were
  understated.

### For the owner to decide
These may be deliberate, but each could hurt. README.md or NOTES.md names the last five.
- **A file that's cut inside its last number is believed.** Take 2000 ohm in series with 500 ohm and
  2 nF in parallel, at 1, 2, 5, 10, 20, 50 and 100 kHz, and `-m 'Rb-p(R1,C1)'`. It gives
  0.5000 mS/cm. With the last `-2.2524e+02` cut to `-2.2524e+0`, it gives 0.4265. Of 1,500 rising
  sweeps cut in their last line, 7 got a wrong answer, one by 27 times. Should a last line with no
  line ending be pointed out?
- **The same sweep twice in one file counts as more evidence.** That turned "withheld" into an
  answer for 12 of 1,500 sweeps, though those 12 were right.
- **With `--row`, a bad header's message names neither the file nor the label.** In README.md's loop
  that sweep just has no row, and left_out.txt doesn't say which it was.
- **Dense sweeps are slow with diffusion.** `-m 'Rb-p(R1-W,CPE)' -m 'Rb-p(R1-Ws,CPE)'` takes 2 s for
  50 points, 22 s for 800 and 144 s for 5,000.
- **Errors that are each within the tolerance add up.** Take 10 ohm in series with 240 ohm and
  200 nF in parallel, with leads of 3.9 ohm given as 3.6. The equivalent circuits `Rb-p(R1,C1)` and
  `p(Rb-C1,R1)` give 93.09 mS/cm for 100. Both fit exactly, so either may be the one that's chosen.
  Of 4,000 mixed cells with leads off by nearly the doubt, 1,535 got an answer. Eleven were off by
  6 to 10%, and one by 14 times, which is bug 2.
- **The doubt comes from the short's lowest frequency alone.** For a 0.5 ohm cell with leads of
  0.33, a short of 0.3 withholds the answer. One more line, of 0.1 ohm at 0.1 Hz, far below the
  sweep, lets 1887 mS/cm through for 2000. A short that rises from 0.056 to 0.65 ohm, with leads 10%
  above it, gives 1884.
- **An arc that no candidate has is counted as electrolyte.** README.md's 20 and 150 ohm give
  5.883 mS/cm for 50. So does the same cell with blocking electrodes and `-m Rb-CPE`, and with the
  wrong sign and `-m Rb`.
- **Leads that aren't given are counted too.** 0.3 ohm on a 2 ohm cell gives 434.8 mS/cm for 500.
- **`--row` takes the next argument, whatever it is.** With an empty, unquoted label,
  `--row $label --lead-ohms=5` gives a row without the leads taken out.

### What else was tried, and found nothing
- 5,000 ordinary cells of 14 circuits, with noise and with or without leads. Of 3,306 answers, one
  was off by more than 5.5%, by 5.6%. Some 9,600 more had an arc that the leads cancel, or a
  circuit of up to 9 parameters, and none was off by more than 6%.
- 1,500 sweeps of extreme numbers, options at their limits, and models nested 5,000 deep. No panic.
- 1,000 awkward labels. Each row was right byte for byte.
- Byte-order marks, UTF-16, tabs, stray quotes, comments, a link, the report piped back in, the
  sweep as its own short, and closed or full outputs.
- A few sweeps with 15 to 100 µH, or with a shared phase error of up to 1%. Each was withheld or
  within the tolerance.
