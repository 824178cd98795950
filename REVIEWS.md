# Reviews

## 2027-01-08, of 4ca8dcc

I found one small bug, and no wrong stretch, verdict, headline or row.

### Bug: a double press from the keyboard takes back two calls, or records two

- **Input.** In a new round, sample GP1 and record 7.0. Press **No answer**, and then **I reached them**. Put the focus on **Take back last call**, and press Enter twice, about 0.1 s apart. Space does the same.
- **Right answer.** The "No answer" call is left. README.md says "A double press records one call, or takes back one", and a call's time can't be entered again.
- **What it did.** Both calls went with no warning, and were still gone after a reload. Likewise, Enter twice on **No answer** recorded two calls. A double click or a quick double tap counts once, as it should.

### For the owner to decide

I saw each of these. Most look deliberate, but each could hurt a user. In 1 to 5, the other eleven probes are low, dry and finished.

1. **A skip hides an urgent reading from the report's reader.** GP1 reads 40.0, and she changes Access to skipped, "Unsafe to reach". The alert goes with no call made, and the page says "Round complete" and "No high methane found, but 1 probe gave no usable reading". The only warning is on GP1's form, which isn't printed.
2. **A high repeat can end in an all-clear.** GP1 reads 7.0, with a repeat of 8.0 and a home at 10 m, and she corrects the first reading to 0.7. No call is due, and the headline is "Methane is at or below the trigger at all 12 probes". Again, only GP1's form warns her.
3. **Leaving hides a repeat that she typed and didn't record.** GP1 reads 2.0. She types 12 for the repeat, and presses **I had to leave**, under the words "Your answers stay in the report". The round is complete at 2.0%, with no call due, no mark on GP1 and no mention of the 12.
4. **A half-typed correction doesn't hold back the all-clear.** She types 12 over GP1's 0.2, and opens GP5. The form sends her back, but the explainer, which is what's printed, says "Round complete" and gives the all-clear.
5. **Readings never expire.** Lows from December 1 bounded a 3.0 on January 8. The page gives the range of dates, but not which readings are old.
6. **Changing the building keeps the old one's distance.** "A home" at 45 m, changed to "A school", gives "45 m from a school" in the headline and the alert. She isn't asked to pace it out.
7. **A slow second tap on Healthy can answer about water.** At 340 and 390 pixels, two taps on one spot, about half a second apart, recorded Healthy and then Dry or Flooded, since those offers move under her finger. That Dry would later close a stretch unasked. Taps a quarter of a second apart count once.
8. **A tab whose save failed can be cut off from the round.** With storage full, tab A records 0.3 at GP2. Space is freed, and tab B saves 40.0 at GP5. Tab A still saves nothing, and still says "No high methane so far". Its warning stays up, but tells her to download that report, and doesn't say that it lacks the other tab's answers.
9. **A build from before calls erases them at a mere look at another probe.** Back on this build, the call is due again, and Calls no longer lists it.
10. **A reload with no signal leaves her without the form** until the signal is back. The round is kept.

### What I tried

All of it was on the built site, in Chromium.

- About 4,400 random steps over 47 rounds, in two tabs: answers, corrections, half-typed numbers, leaving, calls, taking back, reloads and new rounds. After each, the rows, verdicts, brackets, map's bars, urgent headline, "is bounded", "Round complete" and the numbers of alerts and calls matched a model that I wrote separately. Readings included 1.0, 1.1, 4.9, 5.0 and 100, with ties.
- Thirty odd spellings of a reading. None was rounded or misread.
- Double presses by mouse, touch and keyboard.
- Full storage, a saved round cut short, a killed browser, a rollback, no signal, a late yes to a new round, and the worked example's CSV.
- Pictures of six stretches and of twelve urgent probes, the latter in the print layout. A crowded report didn't scroll sideways at widths from 340 to 1,580 pixels.
