# Reviews

## 2027-01-08, of 4ca8dcc

I found one small bug, and no wrong stretch, verdict, headline or row.

### Bug: a double press from the keyboard takes back two calls, or records two

- **Input.** In a new round, sample GP1 and record 7.0. Press **No answer**, and then **I reached them**. Put the focus on **Take back last call**, and press Enter twice, about 0.1 s apart. Space does the same.
- **Right answer.** The "No answer" call is left. README.md says "A double press records one call, or takes back one", and a call's time can't be entered again.
- **What it did.** Both calls went with no warning, and were still gone after a reload. Likewise, Enter twice on **No answer** recorded two calls. A double click or a quick double tap counts once, as it should.

### For the owner to decide

I saw each of these. Most look deliberate, but each could hurt a user. In 1 to 5, the other eleven probes are low, dry and finished.

1. **A skip hides an urgent reading from the report's reader.** GP1 reads 40.0, and she changes Access to skipped, "Unsafe to reach". The alert goes with no call made, and the page says "Round complete" and "No high methane found, but 1 probe gave no usable reading". The only warning is on GP1's form, which isn't printed.
2. **A high repeat can end in an all-clear.** GP1 reads 7.0, with a repeat of 8.0 and a home at 10 m, and she corrects the first reading to 0.7. No call is due, and the headline is "Methane is at or below the trigger at all 12 probes". Again, only GP1's form warns her.
3. **Leaving hides a repeat that she typed and didn't record.** GP1 reads 2.0. She types 12 for the repeat, and presses **I had to leave**, under the words "Your answers stay in the report". The round is complete at 2.0%, with no call due, no mark on GP1 and no mention of the 12.
4. **A half-typed correction doesn't hold back the all-clear.** She types 12 over GP1's 0.2, and opens GP5. The form sends her back, but the explainer, which is what's printed, says "Round complete" and gives the all-clear.
5. **Readings never expire.** Lows from December 1 bounded a 3.0 on January 8. The page gives the range of dates, but not which readings are old.
6. **Changing the building keeps the old one's distance.** "A home" at 45 m, changed to "A school", gives "45 m from a school" in the headline and the alert. She isn't asked to pace it out.
7. **A slow second tap on Healthy can answer about water.** At 340 and 390 pixels, two taps on one spot, about half a second apart, recorded Healthy and then Dry or Flooded, since those offers move under her finger. That Dry would later close a stretch unasked. Taps a quarter of a second apart count once.
8. **A tab whose save failed can be cut off from the round.** With storage full, tab A records 0.3 at GP2. Space is freed, and tab B saves 40.0 at GP5. Tab A still saves nothing, and still says "No high methane so far". Its warning stays up, but tells her to download that report, and doesn't say that it lacks the other tab's answers.
9. **A build from before calls erases them at a mere look at another probe.** Back on this build, the call is due again, and Calls no longer lists it.
10. **A reload with no signal leaves her without the form** until the signal is back. The round is kept.

### What I tried

All of it was on the built site, in Chromium.

- About 4,400 random steps over 47 rounds, in two tabs: answers, corrections, half-typed numbers, leaving, calls, taking back, reloads and new rounds. After each, the rows, verdicts, brackets, map's bars, urgent headline, "is bounded", "Round complete" and the numbers of alerts and calls matched a model that I wrote separately. Readings included 1.0, 1.1, 4.9, 5.0 and 100, with ties.
- Thirty odd spellings of a reading. None was rounded or misread.
- Double presses by mouse, touch and keyboard.
- Full storage, a saved round cut short, a killed browser, a rollback, no signal, a late yes to a new round, and the worked example's CSV.
- Pictures of six stretches and of twelve urgent probes, the latter in the print layout. A crowded report didn't scroll sideways at widths from 340 to 1,580 pixels.

## 2027-01-08, of 6003755

I looked where the review above didn't, and found one more small bug. The code hasn't changed since that review, so its bug and its ten cases are still open.

### Bug: on a touch screen, the report scrolls sideways and cuts off Action

- **Input.** Use a touch screen 834 pixels wide, such as a tablet held upright. I used Chromium's mobile and touch emulation. In a new round, GP1 is 7.0, with a repeat of 8.0, Flooded, A workplace at 20 m and Healthy. Press **I reached them**. Go to GP12, skip it as Overgrown, and look at the report.
- **Right answer.** All ten columns fit, or each probe is a card. README.md says of the report, "From 340 pixels up, it never scrolls sideways."
- **What it did.** The table was 46 pixels too wide, and had to be swiped. GP1's Action read "Repor", "2027-0" and the time. This round overflows at widths from 830 to 880 and from 1,259 to 1,308, which take in a phone on its side (844) and a tablet on its side (1,280). A fuller round overflowed by up to 62 pixels, and cut off "Call due" too. With a mouse, both rounds fit.

### For the owner to decide

I saw each of these. None breaks a rule in README.md, but each could hurt a user.

1. **A slow second press on Dry can call off the alert.** GP1 reads 7.0, with a repeat of 8.0. At 360 × 640 by touch, and 1,280 × 720 by mouse, two presses on the upper half of **Dry**, 0.6 s apart, recorded Dry and then **No building**. The alert and the urgent headline went, with no call made. At 340 and 390 pixels it recorded **A school**. This is case 7 above, with more at stake.
2. **A bounded finding doesn't mention gaps elsewhere.** GP2 is 3.0, GP1 and GP3 are low and dry, and the other nine are skipped. The page says "Round complete" and "High methane is bounded between GP1 and GP3". Neither the headline nor the paragraph says that nine probes gave no reading, as they would in a round with no high reading. The drawings and the table do show them.
3. **A school that wasn't paced out gives way to a farther building.** GP2 is 4.0 with A school, and she leaves before giving its distance. GP3 is 1.5, with a workplace at 50 m. The headline and the paragraph name only the workplace, though the school can't be any farther. The map's note and the table have the school.
4. **"Nobody answered" can be about another probe.** She presses No answer for GP1, and then rules out a building there. When GP5 reads 40.0, its alert at once says "Nobody answered at…", though nobody has been phoned about GP5.
5. **On a phone, the worked example can pass for her round.** At 390 × 664, its notice scrolls out of sight as she answers, and the form and the alert look just like her own. A 40.0 that she enters there is gone after a reload. While it's open, her own due call isn't shown.
6. **The warning that nothing is saved scrolls away too.** With storage full at that size, a notice covers the **Go to…** button. Once she has dismissed it, it doesn't come back, and by the next high probe the red warning is above the screen. A reload then lost that probe's 40.0.
7. **"Bounded between GP2 and GP1" can mean nearly the whole fence.** GP7 is 3.0, GP1 and GP2 are low and dry, and the rest are skipped. The headline reads as the 90 m between those two neighbors, which is the one part that's clear. The paragraph gives 1060 m.

### What I tried

All of it was on the built site, in Chromium. Apart from the above, it behaved as README.md says.

- 1,200 random saved rounds, against a model of my own for words that are only tested: each stretch's paragraph and length of fence, the headline's building and ends, the alert's lines, the highest usable reading and the cross-section's probe.
- A crowded round at widths from 340 to 1,492 pixels, by touch and by mouse. Taps on each of the map's probes, and a swipe across the cutaway.
- Real PDFs on A4 and on Letter with wide margins, and a downloaded CSV.
- Eight time zones and languages, and a page left open over midnight, a change of clocks and New Year.
- Two dozen spellings of a distance, editing the middle of a number, typing ahead, a held Enter, and repeated keys on New round.
- Storage that's blocked outright, a frozen tab, and going Back after another tab's correction. A browser killed just after a new round, and one used before its last answers had come back.
