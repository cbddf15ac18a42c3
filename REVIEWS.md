# Reviews

## 2027-01-07, of commit 2409da2
Two bugs, and each gives a wrong conductivity with exit code 0. All sweeps here are simulated, and
every command also has `--gap-cm 1 --area-cm2 1`.

### Bug 1: 1 µH in the leads gives a conductivity 20 times too low
The cell is `p(Rb,C1)-p(R1,CPE)`, with Rb 50 ohm, C1 3 nF, R1 1000 ohm, Q 2e-8 and n 0.97. The leads
have 1 µH and no resistance. There's no noise, and no reading is inductive.

    frequency_hz,real_ohm,imag_ohm
    1000000,27.24,-31.369
    300000,49.881,-51.855
    100000,68.777,-119.76
    30000,188.58,-324
    10000,599.02,-474.98
    3000,966.8,-253.73
    1000,1036.4,-94.848
    300,1047.7,-29.933
    100,1049.4,-10.339

- **Run:** `-m 'p(Rb,C1)-p(R1,CPE)'`
- **Right answer:** withheld, by rule 3 of NOTES.md. README.md says that a rival fit may include up
  to 10 µH in the leads. With 1 µH, this model fits exactly at Rb 50 ohm: adding `--lead-ohms 0`
  prints 20.00 mS/cm, with a misfit of 0.00%.
- **What it did:** `Conductivity: 1.024 mS/cm`, from Rb 976.9 ohm and a misfit of 1.85%.
- **How often:** of 3,000 two-arc cells with 0.1 to 10 µH, 144 got an answer, and 12 of those were
  off by 2 to 20 times. Some had noise and ten points a decade. All 12 had n of 0.97 or 1.

### Bug 2: leads that are off by less than the doubt give a conductivity 3 times too low
The same model, with Rb 5 ohm, C1 300 nF, R1 15 ohm, Q 1e-5 and n 0.97. The leads have 2.18 ohm and
0.2 µH. There's no noise.

    frequency_hz,real_ohm,imag_ohm
    1000000,2.2369,0.7066
    300000,2.7402,-1.2765
    100000,4.8429,-2.6068
    30000,6.8842,-2.0287
    10000,7.5532,-2.5926
    3000,10.106,-5.7412
    1000,16.912,-6.861
    300,21.32,-3.1652
    100,22.037,-1.1532

- **Run:** `-m 'p(Rb,C1)-p(R1,CPE)' --lead-ohms 2`
- **Right answer:** withheld, by rule 7. The report says that the leads are 2.000 ohm, give or take
  0.2000. With `--lead-ohms 2.18` the program prints the true 200.0 mS/cm, and with 2.2 it prints
  200.2. So the doubt moves the conductivity far beyond the 5% tolerance.
- **What it did:** `Conductivity: 68.90 mS/cm`, from Rb 14.51 ohm and a misfit of 1.73%.
- **How often:** of 3,000 two-arc cells whose leads were off by 5 or 9%, 628 got an answer, and 39
  of those were off by about 2 to 20 times. All 39 had n of 0.95 or more, and leads that were
  understated.

### For the owner to decide
These may be deliberate, but each could hurt. README.md or NOTES.md names the last five.
- **A file that's cut inside its last number is believed.** Take 2000 ohm in series with 500 ohm and
  2 nF in parallel, at 1, 2, 5, 10, 20, 50 and 100 kHz, and `-m 'Rb-p(R1,C1)'`. It gives
  0.5000 mS/cm. With the last `-2.2524e+02` cut to `-2.2524e+0`, it gives 0.4265. Of 1,500 rising
  sweeps cut in their last line, 7 got a wrong answer, one by 27 times. Should a last line with no
  line ending be pointed out?
- **The same sweep twice in one file counts as more evidence.** That turned "withheld" into an
  answer for 12 of 1,500 sweeps, though those 12 were right.
- **With `--row`, a bad header's message names neither the file nor the label.** In README.md's loop
  that sweep just has no row, and left_out.txt doesn't say which it was.
- **Dense sweeps are slow with diffusion.** `-m 'Rb-p(R1-W,CPE)' -m 'Rb-p(R1-Ws,CPE)'` takes 2 s for
  50 points, 22 s for 800 and 144 s for 5,000.
- **Errors that are each within the tolerance add up.** Take 10 ohm in series with 240 ohm and
  200 nF in parallel, with leads of 3.9 ohm given as 3.6. The equivalent circuits `Rb-p(R1,C1)` and
  `p(Rb-C1,R1)` give 93.09 mS/cm for 100. Both fit exactly, so either may be the one that's chosen.
  Of 4,000 mixed cells with leads off by nearly the doubt, 1,535 got an answer. Eleven were off by
  6 to 10%, and one by 14 times, which is bug 2.
- **The doubt comes from the short's lowest frequency alone.** For a 0.5 ohm cell with leads of
  0.33, a short of 0.3 withholds the answer. One more line, of 0.1 ohm at 0.1 Hz, far below the
  sweep, lets 1887 mS/cm through for 2000. A short that rises from 0.056 to 0.65 ohm, with leads 10%
  above it, gives 1884.
- **An arc that no candidate has is counted as electrolyte.** README.md's 20 and 150 ohm give
  5.883 mS/cm for 50. So does the same cell with blocking electrodes and `-m Rb-CPE`, and with the
  wrong sign and `-m Rb`.
- **Leads that aren't given are counted too.** 0.3 ohm on a 2 ohm cell gives 434.8 mS/cm for 500.
- **`--row` takes the next argument, whatever it is.** With an empty, unquoted label,
  `--row $label --lead-ohms=5` gives a row without the leads taken out.

### What else was tried, and found nothing
- 5,000 ordinary cells of 14 circuits, with noise and with or without leads. Of 3,306 answers, one
  was off by more than 5.5%, by 5.6%. Some 9,600 more had an arc that the leads cancel, or a
  circuit of up to 9 parameters, and none was off by more than 6%.
- 1,500 sweeps of extreme numbers, options at their limits, and models nested 5,000 deep. No panic.
- 1,000 awkward labels. Each row was right byte for byte.
- Byte-order marks, UTF-16, tabs, stray quotes, comments, a link, the report piped back in, the
  sweep as its own short, and closed or full outputs.
- A few sweeps with 15 to 100 µH, or with a shared phase error of up to 1%. Each was withheld or
  within the tolerance.

## 2027-01-07, second review, of commit 0d23c75
One new bug, which gives a wrong conductivity with exit code 0. The code is the same as above, so
bugs 1 and 2 still stand. All sweeps are simulated, and every command also has
`--gap-cm 1 --area-cm2 1`.

### Bug 3: with no leads and no noise, a cell with `Ws` gets a conductivity 16 times too low
The cell is `p(Rb,C1)-p(R1-Ws,CPE)`, with Rb 1000 ohm, C1 2 µF, R1 5000 ohm, Ws.R 20000 ohm,
Ws.tau 0.06 s, Q 2e-6 and n 0.7.

    frequency_hz,real_ohm,imag_ohm
    1000000,3.9651,-7.832
    300000,9.2368,-18.235
    100000,20.043,-39.404
    30000,47.162,-91.392
    10000,104.12,-195.35
    3000,252.22,-439.34
    1000,570.2,-882.17
    300,1362.7,-1749.3
    100,2870.4,-2900.7
    30,5317.7,-4291.5
    10,8740.3,-7034.8

- **Run:** `-m 'p(Rb,C1)-p(R1-Ws,CPE)'`
- **Right answer:** withheld, by rule 3 of NOTES.md, since this model fits exactly at the true
  1.000 mS/cm, and nearly as well at a sixteenth of that. The program agrees if the same circuit is
  written as `p(Rb,C1)-p(Ws-R1,CPE)`. It then finds a misfit of 0.00%, and withholds because it
  "fits about as well with 15760 ohm as with 999.8".
- **What it did:** `Conductivity: 0.06344 mS/cm`, from Rb 15760 ohm and a misfit of 0.13%. Nothing
  in the report looks wrong. It's as far off at ten points a decade, with or without 0.2% noise.
- **How often:** I drew 4,000 noise-free cells to provoke it, with two overlapping arcs and finite
  diffusion. Of 1,177 answers, 21 were off by more than 6%, and 11 of those were too low by 2.5 to
  16 times. All 21 had `p(R1-Ws,CPE)`, with n from 0.7 to 0.9. With ten points a decade and 0.2%
  noise, 15 of the 21 were still wrong.
- **Also seen:** seven exact sweeps got "no model is adequate" from their own model, each with `Ws`
  inside `p(…,CPE)`. README.md does say that the search can miss the best fit, but I count bug 3
  all the same, since it breaks rule 3.

### For the owner to decide
These are new, and may be deliberate, but each could hurt.
- **Two different sweeps in one file can be averaged.** Take `Rb-CPE` with Q 2e-6 and n 0.9, from
  1 kHz to 0.1 Hz at ten points a decade. Rb 40 ohm gives 25.00 mS/cm, and 60 gives 16.67. The two
  files joined give 20.10, with a misfit of 1.34%. The second header is listed only as a line that
  isn't a number. Should a second header, or repeats that disagree, withhold the answer?
- **Noise can turn "withheld" into a wrong answer, if the candidate is slightly wrong.** Take
  `Rb-p(R1,CPE)` with Rb 1000 ohm, R1 2000 ohm, Q 2e-8 and n 0.95, from 10 kHz to 1 Hz at ten points
  a decade, and `-m 'Rb-p(R1,C1)'`. Without noise it's withheld. With 0.7% noise, 60 of 100 sweeps
  got an answer, from an Rb that was 9 to 16% too high. Adding the true model withheld all 100.
- **One bad reading can move the answer beyond the tolerance.** Take 10 ohm and 1 µF, from 10 kHz to
  10 Hz at ten points a decade, and `-m Rb-C`. If the top real part reads 8 for 10, it gives
  107.5 mS/cm for 100. The report shows that line's leftover of 7.31%, but a row doesn't.
- **A reading that's commented out with `#` is still used, if the first column is an ignored one,**
  such as a point number. So commenting out that bad reading still gives 107.5. If the frequency
  comes first, the line is left out, and the answer is 100.0.
- **A quote in an ignored column loses the line, even between tabs.** With a note of `1/2" cell` on
  each line, all are left out as "its cells don't match the header's", though the cells do match in
  number. README.md says that other columns are ignored.
- **A comment that a spreadsheet has put in quotes is taken for the header.** With `"# a, b",,` or a
  blank `,,` above it, a good header gets "the header needs one column named frequency_hz".

### What else was tried
Errors here are in Rb, and I looked for any that were more than 1.1 times the tolerance.
- 8,900 cells of 28 circuits, most with Rb inside a parallel part, at tolerances of 1 to 50%. And
  5,500 sweeps that were linear, had a gap, repeated one frequency 100 times, spanned 11 decades or
  had the fewest points allowed. No answer was wrong.
- 8,000 cells with overlapping arcs or parts that can change places. One was wrong, which is bug 3.
- 13,400 cells with leads that were exact or off by less than the doubt, most with several
  candidates. Two answers were off, by under 7%. Rerunning 2,810 answers with the leads at each end
  of the doubt moved none too far.
- 21,900 sweeps with the wrong sign, a glitch, a loose `--max-misfit` or up to 9 µH. Four with a
  glitch were off by 6 to 13%. One more was 37% off, and looks like bug 1, though it had 1 µH and
  went no higher than 10 kHz.
- 3,500 answers rerun at wider tolerances. One, with bug 3's circuit, was withheld only at 100%.
- Every Unicode character in a label, odd spellings of models and numbers, pipes for both files, a
  file name that isn't UTF-8, and a link to the program. Also 60 runs appending to one file at once,
  a run suspended for 70 s, a missing `main.foreign`, and 100,000 points, which took 30 s with
  `Rb-CPE`. None went wrong.
