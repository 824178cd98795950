# Gas Probe Round

A field form for the twelve gas probes round Hollin Pit, a made-up closed landfill. Most probes take three answers. When methane reads above the site's trigger of 1.0%, the form asks more, and then sends you outward until a low, dry reading closes each side. Your answers draw a newspaper explainer beside it: a headline, a map, two soil cutaways and a report. At 5.0% or more, unless you've ruled out a building, it tells you to phone the duty officer, and keeps a record of your calls.

Answer each question, and press **Go to…** for the next probe. Press an answer to correct it, or a probe's number to open that probe. **See a worked example** opens a search that's half done, and leaves your own round alone. A round is saved in the browser at every answer, and can be printed or downloaded as CSV.

It's written in Stet, whose pages are experimental. It has no server, and has been tried only in Chromium. It isn't guidance for a real site: **the 5.0% rule is made up, and the page phones nobody.**

    stet run --watch    # serves the page
    stet prove          # proves the claims
    stet test           # runs the tests, with the page's in Chromium
    stet test --scripts # also checks the built page's colors and dashes, with Python 3
    stet release        # writes the site to site/dist

## The rules

A *valid low* reading is at or below the trigger, from a probe that was sampled and found dry. A *stretch* is an unbroken run of high, flooded and skipped probes with a high one among them. It can run from GP12 on to GP1.

- **A low probe is "Low and dry" while its Dry is in the report.** It's marked as an end, in the Stretch column and on the map, only while it closes a stretch. A search that reaches it doesn't ask about water again.
- **A Dry is a follow-up if its probe was high, or reached by a search, when she last answered about its water.** It's in the report only while one of those is true. Otherwise it's listed as left out, and a low probe shows both offers. Any search that reaches the probe restores it unasked.
- **Any other Dry, such as one from It's dry, stays in the report** with or without a search. So does every Flooded.
- **Neither a low repeat nor water cancels a high reading.** The probe stays high, and the drawings show the higher of its readings. Correcting the first reading does drop the repeat, with a warning if that was high.
- **She can leave a high probe that has a question waiting,** by **I had to leave**. Nothing more is asked there until she presses **Carry on here**. It counts as finished, its result is "High: left unfinished", and its stretch's paragraph says so. Leaving takes no answer out of the report, and changes no stretch, verdict or headline.
- **She can't leave a number that's typed for a waiting question there.** The form shows that field, and says "Record this number, or clear it, before you leave." A blank field counts as cleared. A half-typed correction doesn't hold her.
- **Leaving is a follow-up.** It's set aside by a correction after which the probe isn't high, or lacks no answer. Changing back restores it.
- **Skipping a probe that read high is a correction,** since she may have had the wrong probe. The form warns that the reading is being left out, and says how to keep it.
- **A low probe is asked about water only when a search reaches it.** Until then it offers **It's dry** and **It's flooded**, which are optional, and both go once she presses either. With no answer about water, it shows as "Low", and closes nothing. At any probe, Dry or Flooded can be changed to **Not checked**, which counts as no answer.
- **One probe can close both ends,** if the stretch takes in the other eleven. The headline then says "bounded only by" it.
- **The headline names the nearest building at the open stretches,** and none if they have none with a distance. Once every stretch is bounded, it names the nearest of all. At equal distances, the lower probe number wins, there and in a stretch's paragraph.
- **The words under the headline name every flooded or skipped probe that isn't high.** After the stretches' paragraphs, a line that begins "Elsewhere," names any that are in no stretch.
- **The cross-section goes through the probe that she's at if it's high,** or else the urgent headline's probe, or else the one whose building the headline names. If it names none, that's the probe nearest a building, or else the highest reading, or else the one that she's at.
- **The report has the same answers on a phone, on a wide screen, on paper and in the CSV.** From 340 pixels up, by touch as by mouse, it never scrolls sideways. Where a screen has no room for the table, each probe is a card that labels its answers and leaves out the blank ones. Paper always gets the table, and the whole cutaway however it's zoomed.
- **A reading is refused if it has an exponent, or three or more digits after its decimal mark,** which may be a point or a comma.
- **A half-typed number stays with its probe** while she looks at another. It's saved and erased with its round, so it outlasts a reload and is the same in every tab.
- **A half-typed correction stays open until she records it or keeps the old answer.** Its probe is marked, and the form sends her back there before it ends the round. The explainer and the report go by recorded answers alone.
- **A double press records one thing, or takes back one.** For one second after a press that counted, another within 20 pixels of it, or on the same button, records nothing and takes nothing back. That goes for finger, mouse and keyboard. A press elsewhere, or after typing, counts at once.
- **A warning stays above the form** while the browser won't save her round, or has one that can't be read.
- **A yes to "Start a new round?" erases nothing if her recorded answers or calls differ from when it opened.** The page says why, until her next answer or new round.
- **A report whose answers span several days gives the earliest and the latest,** in the masthead, in a line under the headline and in the CSV's name. Whatever she records counts: a correction, leaving, carrying on, the same answer again, a call, or taking one back. Looking and half-typing don't. The worked example has no date.
- **A round that was begun on an earlier day has a notice above the form,** which gives that date and offers a new round. She may carry on.

### Urgent probes and calls

A high probe is *urgent* when the higher of its reading and its repeat is 5.0% or more, unless she answered "No building". Only answers in the report count. A call *covers* a probe if it reached the duty officer and was about that probe, the highest reading is no higher than it was then, and the building and distance are the same, blanks included. A call is *due* while any urgent probe isn't covered.

- **The urgent probe with the highest reading takes the headline,** reported or not. The headline that the rules above describe then stands beneath it. A tie for the highest reading goes to the lower probe number, there and in a stretch's paragraph.
- **"Urgent" marks each urgent probe** on the map and in its note, and its stretch's paragraph.
- **While a call is due, an alert above the form lists each uncovered probe.** The questions and the route don't change. Each answer or move brings the alert back into sight, as far as the screen has room for both it and her question.
- **I reached them** and **No answer** record a call about just what the alert showed, even if another tab has just changed the round. The call keeps her local date and time, to the minute. In the worked example it has neither. The alert says so if her last call got no answer.
- **The report's last column is Action,** which is blank unless the probe is urgent. Then it's "Call due", or "Reported" with the time of the first recorded call that covers it.
- **Calls, under the report, lists any calls in the order recorded.** No correction removes one, but it marks a probe that's no longer urgent.
- **Take back last call** removes the last one. If another tab has changed the calls and this one hasn't shown that yet, it removes none, and shows them as they are now.
- **While a call is due, nothing says that the round is complete.** "Start a new round?" warns of it, and she may still say yes.
- **Calls are saved and erased with their round,** and are the same in every tab.

## Limits

- **Readings never expire.** Last month's lows can bound today's high reading, and the report doesn't say which readings are old.
- **A round that was saved with just its first date** loads with that one, even if its answers took several days.
- **A Dry that an older build saved counts as a follow-up,** even if it came from **It's dry**. So does every Dry once such a build has saved the round again. Outside a search, **It's dry** puts it back.
- **Tabs share the current probe,** so a look at GP7 in one moves the form in the others.
- **A second press counts if it's a second or more later, or over 20 pixels away on another button.** One that's ignored gives no sign, even if she meant it, and doesn't start the second again. Each tab goes by its own presses, and a reload forgets them.
  - The pixels are the window's, in a straight line, so scrolling doesn't move the spot. A key has no spot. Buttons with the same words are the same button.
  - Enter in a number's field is the same as any key press just before it, since that press may have put the focus there.
  - Buttons that only move the form, zoom, print or download aren't held back, though they do start the second. **Keep** is held back, since it gives up what she typed.
- **A call's time is when she presses the button,** by her device's clock. It can't be entered or corrected.
- **A build from before there were calls drops them when it saves,** as after a rollback, or in a tab that hasn't been reloaded. The call is then due again.
- **A number can still wait unseen at a probe that she has left,** until she carries on there. That's so if she left before there was a rule against it, or if it's a distance whose building she names only afterward.
- **A reload needs a signal.** The page works without one once it's loaded, and the round is kept either way.
- **A correction can hide an urgent reading.** If you skip its probe, or correct the first reading to a low one despite a high repeat, the alert goes with no call made. Only that probe's form warns of it, and the form isn't printed.
- **A half-typed correction doesn't hold back the all-clear** or "Round complete" in the explainer, though the form sends you back to it.
- **Changing the building keeps the old one's distance,** and you aren't asked to pace it out again.
- **A building with no distance gives way to any that has one,** in the ordinary headline and the paragraphs, even if it's nearer.
- **"Bounded between GP2 and GP1" runs clockwise,** so it means nearly the whole fence. The paragraph gives the length.
- **"Nobody answered" can be about another probe,** since it goes by your last call.
- **A tab whose save failed can be cut off from the round,** if another tab saves in the meantime. It goes on warning that it isn't saving, but not that its report lacks the other's answers.
- **On a phone, the notices above the form scroll out of sight.** You can then miss that nothing is being saved, or take the worked example for your own round. While the example is open, your own due call isn't shown.

## What's proved

These hold for any answers at all, with three gaps in common. The files are in site/src.

- **Only recorded answers count.** A number that's typed and not recorded isn't yet a reading.
- **A *high reading* is a first reading above the trigger, at a probe that's still marked as sampled.** If she skips that probe, or corrects its first reading to a low one, neither the old reading nor its repeat counts. The round can then end with no stretch and no call.
- **The proofs stop short of the screen.** They say which buttons are due and what a drawing should show, but drawing them is only tested. So is putting the right building and distance into a headline or the alert, the right ends into "bounded between…", and the right probe beside a paragraph's highest reading.

| The round | Where |
|-|-|
| A stretch is bounded exactly when valid low readings close both ends. | round.stet |
| Every high reading is in a stretch, each stretch runs as far as it can, and no two overlap. | stretch.stet, round.stet |
| A probe that was skipped, or found flooded, never counts as low. It's dry only if that's the last thing that she said about its water, and a new round has no answers. | entry.stet, round.stet |
| Every probe is asked about access. A skipped one is asked why, and a sampled one its methane and its ground. A high one is asked for a repeat and a building, and a named building its distance. Once a probe is read, the question about water applies if it's high, a search has reached it, or it has a Flooded or a Dry that isn't a follow-up. Leaving applies at a high probe that lacks one of these answers. Nothing else applies. | round.stet |
| The report has exactly the answers to those questions. Every other answer is listed as set aside. | round.stet |
| A follow-up Dry is in the report exactly while its probe has a reading, and is high or reached by a search, whatever she has answered since. Any other Dry needs only the reading. | round.stet |
| A correction to an answer in the report erases no other answer, and changing it back puts the report's answers back as they were. | round.stet |
| Leaving is offered at any high probe that has a question waiting, which is then finished and still high. Leaving takes no answer out of the report, and changes no stretch, verdict or headline. | route.stet, round.stet, story.stet |
| A sampled probe with a reading gets either the question about water or the offers **It's dry** and **It's flooded**, and never both. | route.stet |
| Once she has said that a probe is dry, it has no question waiting about water until she changes that answer, whatever else she answers there or elsewhere. If it's low and she has answered Ground too, it's never the next stop. | route.stet |
| The form suggests a routine probe only when the search has nothing left to ask. | route.stet |
| When no probe is left to visit, every question that applies is answered, except at probes that she left, and every stretch is bounded or goes right round the site. | route.stet |
| A press is taken for a double exactly when it's less than a second after one that counted, and within 20 pixels of it, on the same button, or an Enter in a field after a key. Reading a press, holding it back, and starting afresh when she types are only tested. | presses.stet |
| A typed number is refused or read at its exact value, and never rounded. A reading with an exponent or a third decimal place is refused. Every valid one is accepted when it's written as the form writes it, such as 0.4 or 25. | questions.stet |

| What a reader is told | Where |
|-|-|
| The ordinary headline is always given, beneath the urgent one if there is one. It says "is bounded" exactly when there's a high reading and every stretch is bounded. It gives the all-clear exactly when all twelve probes were read at or below the trigger and none was found flooded. | finding.stet, story.stet |
| The building chosen for that headline is the nearest at the open stretches, or the nearest of all once every stretch is bounded. Whether the headline says "is bounded" is right for the stretch beside that building. | finding.stet |
| The cross-section's probe is the high one that she's at, or else the urgent headline's, or else the one whose building the headline names, if it names one. | captions.stet |
| Of any list of days, the dates chosen for a report are the earliest and the latest. It's one date only if they're all the same day. | days.stet |
| A stretch's paragraph, its cells in the Stretch column and its bracket on the cutaway say "Bounded" if it is, and otherwise "Not bounded". | story.stet, report_rows.stet, unrolling.stet |
| The paragraph ends by naming the probes that close the stretch, or just the ends that are open, or by saying that no probe is left. | story.stet |
| There's an "Elsewhere" line exactly when there's a stretch, and a flooded or skipped probe that's in none. Which probes it names is only tested. | story.stet |
| The highest reading that the paragraph gives was taken in that stretch, and no reading or repeat there is higher. A tie goes to the lower probe number. The drawings' figure for a high probe is the higher of its two. | finding.stet, story.stet, annotations.stet |
| An end is closed exactly when it has a valid low reading, and otherwise open: in the Stretch column, the map's bars and notes, the lengths of fence, and the bracket. A bracket's ends are in their own probes' columns. | report_rows.stet, annotations.stet, unrolling.stet |
| Each probe's row has its own figures and its answer about water. Its result is "High" exactly when it has a high reading, with "left unfinished" added if she left it. It's "Low and dry" exactly when it has a valid low reading whose Dry is in the report, and never low if it was flooded or skipped. The CSV's text has all twelve rows, with each cell under its heading. | report_rows.stet |

These hold for any list of calls too.

| Urgent probes and calls | Where |
|-|-|
| The headline begins "Urgent" exactly when a probe is urgent. It then gives the highest reading at any urgent probe, and names that probe. A tie goes to the lower probe number. | story.stet, urgency.stet |
| A probe's note on the map begins "Urgent" exactly when it is, and a stretch counts as urgent exactly when one of its probes is. | annotations.stet, urgency.stet |
| An urgent probe's Action is "Reported" exactly when a call that reached them covers it, with the first such call's time. Otherwise it's "Call due". Any other probe's is blank. The rows and the CSV have that cell. | calls.stet, report_rows.stet |
| The alert's list has exactly the urgent probes that no call covers, each with its highest reading, building and distance. A call about that list empties it if it reached them, and otherwise leaves the same probes due. | calls.stet, urgency.stet |
| The line above the headline is "Round complete" exactly when every probe is finished and no call is due. By then, every urgent probe is in a call that reached them, at its highest reading or more. | story.stet |
| Recording a call, or taking one back, changes no answer, stretch, verdict or headline. A new call goes at the end of the list, and only the last can be taken back. Nothing else that she does within a round changes the calls. | notebook.stet |

The claims in app.stet cover every handler on the page, including any that's added later. They rest on Stet's model of a page, which is experimental. The *notebook* is what's saved: her answers, calls, dates and half-typed numbers, and the probe that she's at.

| What the page does | Where |
|-|-|
| Only `save` and `erase` write to the browser's storage, and neither runs while that tab has the worked example open. | app.stet, notebook.stet |
| `erase` runs only after she has said yes in a dialog. That doesn't protect a saved round that can't be read, which is replaced as soon as she uses the form. | app.stet |
| Erasing is given a copy of her answers and calls. It goes ahead exactly when the notebook still matches that copy, and otherwise changes nothing. | notebook.stet |
| Each answer adds its day to the notebook, as does a call or taking one back. Nothing else adds a day, and a round never loses one. | notebook.stet |
| An answer goes to the probe in the form's heading, and changes no other answer. Opening another probe, or half-typing a number, changes none. | app.stet, notebook.stet |
| Within a round, the notebook keeps a half-typed number until she types over it, gives it up or answers its question. Until then its question stays on the form, unless she changes that probe's Access, Methane or Building. | notebook.stet |
| Leaving changes nothing while a waiting question there has a field that isn't blank. Otherwise it's recorded. | notebook.stet |

## What's only tested

- **What's drawn.** whole_page.tests reads back the paragraphs, the table, the downloaded file, the map and the cutaway on generated rounds, and compares them with a plain walk round the fence. That includes naming each flooded or skipped probe once under the headline. test/open-or-bounded.py asks Chromium for the colors and dashes of the example's bracket, and the dashes of one length of fence, open and then bounded. No test looks at the other colors.
- **Saving.** No claim says that an answer does get saved, or looks at what `save` and `erase` hand to the browser. Nor does one follow a number from its field to the notebook. notebook.tests compares what's stored with a plain list, while two tabs take turns, and checks the warning while storage fails.
- **It's dry, It's flooded and Not checked on the form.** That they're drawn, and that each records its own answer, is tested in dipping.tests. It compares the offers and the report with a plain model while two tabs dip and correct, and checks that a double click or a stray Enter calls no probe dry, and that an older build's Dry is a follow-up.
- **Double presses on the page.** double_press.tests presses drawn buttons twice, by finger, mouse and keyboard, and checks that the second press changes no answer or call. It also tries the edges of the second and the 20 pixels, typing, a miss and the dialog.
- **A yes that comes late.** That the copy of her answers and calls is from when the dialog opened, and that the page says why nothing was erased, is tested in erasing.tests.
- **Calls on the page.** calls.tests compares the alert, the Action column, the lines of Calls and the urgent headline with a plain model, while two tabs call, correct and take back. call_alert.tests and call_log.tests check that a press records what the alert showed, with her local time, that the alert is in sight, and that the form doesn't call the round complete. urgency.tests reads back the marks on the map and the paragraphs, and erasing.tests the dialog's warning.
- **Dates.** Reading the clock, the notice, and the dates in the masthead, under the headline and in the file's name are tested in days.tests.
- **Half-typed numbers on the form.** That one is shown again, and marks its probe, is tested in drafts.tests, as is the way back to it at the round's end. leaving.tests checks that the form shows one that holds her, and says why.
- **Other spellings of a number,** such as "0,4" and ".4 %". That they're accepted is tested for every reading from 0 to 100%.
- **The rest of the words and figures,** such as the probes, the building and the counts as the headline words them, a quiet round's highest usable reading, a paragraph's lists of probes, its building and its length of fence, the words for a row's building and ground, the directions, the form's warnings, the rest of the cross-section, and the dialog's question.
- That the report fits the screen, what's printed, which of several waiting probes comes first, and the form's controls.

One thing is checked at run time: a stretch that a view asks to have described is one of its report's. The claims are about calls that return, so that the page doesn't panic is only tested.

## How it's built

What was typed is a `Round`, where an answer stays until she changes it. `Round.report()` works out what applies, and the whole explainer is drawn from that `Report`. Calls are kept beside the round, and whether one covers a probe is worked out afresh each time. The state is in notebook.stet. press_guard.stet stops a double press before any handler hears it, so a new button is covered unless it says `data-records-nothing`. The site is in landfill.stet, and its trigger is in entry.stet. The claims spell out 1.0% for themselves, so a new trigger has to be written there too. So does a new urgent level, which is in urgency.stet.

It uses Stet's look, icons, dialog, data_table (the report) and zoomable (the long cutaway). It leaves out these:

- **tabs,** since the drawings are meant to be read and printed together.
- **tooltips,** since a note in the margin also works on a touch screen and on paper.
- **toasts,** since what a correction sets aside should stay in sight.
- **zoomable on the map and the cross-section,** which are laid out again for a phone instead.
