# Reviews

## 2027-01-09, at 3c4765b

I drove the built page in Chromium with odd pastes, lots that were read at different times, two tabs,
full storage, the largest prices, 100,000 lines and 50,000 lines with ranges (under 10 seconds). On
60 random curves, factories and requirements, the mark and the dollar differences matched a separate
working. Of 360 simulated tests of a rising rate, in six kinds of readout, none got early failures.

Below, ` / ` is a new line, and each case starts from the first example, with "Fit the curve to them"
left on.

### Bugs, worst first

1. **The page says that a curve agrees with records that rule it out, and advises no burn-in.**
   - Input: `0-48 F 12 / 48 S 188 / 0-1000 F 228 / 1000 S 1772`, aged 25× faster. That's one lot read
     at 48 hours and a larger one read at 1,000, with the failures to expect of the first example's
     curve, under which 35 hours saves $168,060.
   - Right: the weak parts are found, or at least the page says that the curve disagrees. The fitted
     curve expects 1.2 failures in the first lot, and 12 failed, a chance of under one in ten million.
     README.md admits that the fit can miss this, but says that the page then usually disagrees.
   - Seen: a steady rate, "The curve agrees with the records, to within chance" and "Don't burn in.
     The failure rate never falls". The only warning is that the records end before the warranty.
     Of 40 random draws of these two lots, all missed the weak parts, and 39 were said to agree.

2. **With overlapping ranges the records' survival is too low, and the page says that it's too high.**
   - Input: `0-48 F 500 / 48 S 9500 / 0-1000 F 60 / 1000 S 940`, and a warranty of 1,000.
   - Right: 94% at 1,000 hours, since 940 of the only 1,000 parts that were tested that long still
     worked. If the life table's rule has to stand, the page should say that it can be too low.
   - Seen: "Your curve 94%" beside "The records 89.7%", and 89.7% in the life table. The note under the
     chart says only that between readouts the records are "too high, so a good curve can look too
     low". So a right curve looks too high, at a readout. `0-500 F 500 / 500 S 500 / 0-1000 F 75 /
     1000 S 25` gives 13.6% for 25%.

3. **Undo doesn't always bring back replaced records, though the page promises that it will.**
   - Input: paste `120 F / 500 S 9`, choose Motor drives, and press Replace. Then either (a) hold the
     right arrow on the slider up to 168 hours, and the left one back to 54, or (b) press "Go to the
     cheapest" in a second tab. Undo as far as it goes, with no reload.
   - Right: the pasted records come back. The question says "Undo brings your records back, but only
     until this page is closed or reloaded", and README.md that "every change can be undone".
   - Seen: in (a), Undo stops after 200 steps, at Motor drives and 82 hours. In (b), it's disabled in
     the first tab, and the second only undoes its own click. The records are gone.

4. **The first click on "Go to the cheapest" is lost after typing a requirement.**
   - Input: in a window 1,280 or 1,400 pixels wide, type 48 in "Required burn-in". Without pressing
     Enter, click the middle of "Go to the cheapest".
   - Right: the slider goes to 48, as in the ticket's first case, and as it does at 1,920 pixels.
   - Seen: the advice becomes 48 hours, the button moves out from under the pointer, and the slider
     stays at 8. A second click works.

### For the owner to decide

These follow README.md's rules or limits, but could hurt someone.

- **Should one early failure lift the caution about a range from 0?** `0-600 F 12 / 25000 S 219` gets
  27 hours. Add `5 F` and it gets 2 hours, "$227,174 cheaper", with no note about an earlier readout,
  though nothing more is known of the twelve. Under the first example's curve, 2 hours saves $63,967.
- **Should one late failure be fitted as a wall of wear-out?** `990 F / 1000 S 230` gives 10,000
  returns of 10,000 shipped, where `900 F / 1000 S 230` gives about 1,080. The page says only that
  returns after the test are the curve's guess. README.md's limits don't mention this.
- **Should one or two readouts get firm advice?** At 25×, `0-48 F 12 / 48 S 188` gets "Don't burn in.
  The failure rate never falls", which one readout can't show. With the second lot of bug 1 read at 48
  hours too (`0-48 F 116 / 48-1000 F 112 / 1000 S 1772`), it gets 168 hours, where 35 is cheapest.
- **Should failures that share an age get a warning?** At 25×, `168 F 10 / 500 F 1 / 1000 F 1 /
  1000 S 219` gets 103 hours and saves $15,734. Written as ranges, it gets 37 and saves $122,069.
- **Should these pastes be refused?** Each is read without a warning.
  - `Time (K Hours),Status / 1.2,F` is 1.2 hours, and `1.500;F` is 1.5, where thousands may be meant.
  - `120+,240` is 240 survivors, where a survivor and a failure may be meant.
  - `Good hours / 100 / 200` is two failures, and so is `Hours,Good / 120, / 500,`.
  - `Hours,Failed / 24,0 / 168,1 / 500,0 / 1000,1` is four parts, where it may be four readouts.

## 2027-01-09, second review, at 467b906

The code is as it was in the review above, whose findings I don't repeat. I drove the built page in
Chromium, and these showed nothing wrong:

- About 1,100 random pastes with extreme ages and counts, for errors and NaN, and some 50 odd
  headings and lines, apart from the last question below.
- Files with a byte order mark, bare CRs, UTF-16 or Latin-1, and odd temperatures.
- Returns by cause on 60 random curves, against a separate working (within 11 parts of 10,000).
- The arrow keys on each curve's dots, Ctrl+Z behind a dialog, sorting the life table, going Back to
  the page after another tab's paste, a phone's width, and drags over 20,000 records.

I also fitted about 2,200 simulated tests of known curves, with exact ages, ranges or both. Of the 473
that had failures but no weak parts, one got a burn-in. The second question below came from these.

As above, ` / ` is a new line, and each case starts from the first example, with the fit left on.

### Bugs, worst first

1. **Weak parts that fail close together are missed, and the page says that the curve agrees.**
   - Input: `20 F / 24 F 15 / 2000 S 215`, aged 25× faster. That's one lot, in which 16 parts failed
     in the first day and none in the other 1,976 hours.
   - Right: a burn-in, or at least a warning that the curve disagrees. The fitted curve expects 0.2
     failures by 24 hours, and 16 came. `24 F 16 / 2000 S 215` gets 78 hours, "$223,283 cheaper".
   - Seen: a steady rate, "The curve agrees with the records, to within chance" and "Don't burn in.
     The failure rate never falls", with no caution at all. The chart beside it draws the records'
     early rate nearly 80 times as high as the curve.
   - README.md's limits don't cover it, since it needs no second lot and no shared age. At 25×, these
     get the same two sentences: `48-72 F 1 / 72-96 F 15 / 2000 S 215`, and
     `18 F / 19 F / 20 F / 21 F / 22 F / 23 F / 24 F / 25 F / 2000 S 92`. So did 22 of 40 random tests
     of 231 parts, with 5% weak ones whose lives were 20 hours with a spread of 10%. With a spread of
     20%, 1 of 40 did.

2. **The right arrow can shorten the burn-in.**
   - Input: paste `1 F / 2 F / 3 F / 8 F / 20 F / 168 S 200`, and move the slider to 168 hours. Focus
     the oven's dot on the failure rate chart, and press the right arrow.
   - Right: it stays at 168. The dot's tip says "Right for a longer burn-in".
   - Seen: the burn-in drops to 80 hours, and the right arrow won't take it any higher.

3. **A curve that's far too high is called too low.** This takes an extreme curve.
   - Input: set "Wear shape" to 15, and drag the wear-out life's dot to the chart's left edge. Or
     type a shape of 30 and a life of 20.
   - Right: "Too high", as with a shape of 4 and a life of 65. The curve has every part dead within
     hours.
   - Seen: "Too low from 7,094 to 10,155 h: 5 failed, and the curve expects under 1", while the curve's
     survival reads 0%. The typed curve gets the same for 59,683 to 72,000 h.

### For the owner to decide

These follow README.md's rules or limits, but could hurt someone.

- **Should readouts that are written as single ages be able to get a burn-in for a rising rate?**
  README.md warns only that they can hide weak parts, but with two lots they can invent them. At 25×
  and a warranty of 8,760, take `48 F 42 / 1000 F 856 / 1000 S 1102 / 48 F 4 / 168 F 12 / 500 F 33 /
  1000 F 41 / 1000 S 110`. Those are the failures to expect of a Weibull of shape 1.1 and life 40,000,
  whose rate only rises. The page says that the curve agrees, and "Burn in for 47 hours", $18,801
  cheaper, with no caution. It would really cost about $59,000 more. Written as ranges, it gets none.
- **Should the least life for weak parts stand where the records rule it out?** At 25×,
  `0-168 F 120 / 1000 S 1880` gets 102 hours. Let three of the survivors fail later (`168-500 F 1 /
  500-1000 F 2 / 1000 S 1877`), and it gets 41, with an early shape of 0.2. So the rule no longer
  guards against a short burn-in. The page does say that its own fit disagrees with the records, but
  "Fit to the records" only answers "This is already the fitted curve".
- **Should "Burn-in doesn't pay" carry the note about an earlier readout?** At 25× and $75 a return,
  `0-168 F 12 / 2000 S 219` gets it with no caution, though it rests on the life that the fit assumes.
  If the same twelve were found at 24 hours, 10 hours would save $8,407.
- **Should renaming the records refit the curve?** Set "Weak parts" to 9, press Edit, change only the
  name and press Enter. "Fit the curve to them" starts ticked, so the curve that was shaped by hand is
  replaced, and the advice goes from 43 hours to 37. Undo brings it back.
- **Should the survival's 95% range have no width until the first failure?** `30000 S 5` draws it as
  exactly 100%, though five survivors would allow about 50%.
- **Should a table of passes at each readout be refused?** `Hours,Status,Qty / 24,Pass,231 /
  168,Pass,230 / 168,Fail,1 / 500,Pass,230 / 1000,Pass,230` is read as 922 parts, where 231 may be meant.
