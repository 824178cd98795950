# Gas Probe Round

This web page is a field form for the technician who checks the twelve gas probes round Hollin Pit, a closed landfill. When a probe reads high for methane, it follows the gas along the fence until both of its edges are known, so that you don't find out at your desk that you stopped one probe short. Beside the form, your answers draw a newspaper explainer, with a headline, a map, two soil cutaways and a report.

**The site and its 5.0% rule are made up, and the page phones nobody.** It isn't guidance for a real site.

## Walking a round

Answer each question, and then press **Go to…** for the next probe. Most probes take three answers. When methane is above the site's trigger of 1.0%, the form asks more, and sends you outward until a low, dry reading closes each side. At 5.0% or more, unless you've ruled out a building, it tells you to phone the duty officer.

Press an answer to correct it, or a probe's number to open that probe. Your round is saved in the browser at every answer, and you can print the report or download it as CSV. **See a worked example** opens a search that's half done, and leaves your own round alone.

### Try it

You need Stet, and node 22.15 or later. Run this in the project's folder, and open http://127.0.0.1:8080.

    stet run --watch

If the browser already has a round, press **New round** and **Erase and start**. Go at an easy pace, since a second press on one spot within a second is ignored.

1. At GP1, press **Yes, sample it**. Type 0.2 and press **Record**, and then press **Healthy**.
2. Press **Go to GP2** and **Yes, sample it**, and record 3.0. That's high, so the form grows.
3. Record 3.2 for the repeat, and press **Dry** and **A home**. Record 20 for the distance, and press **Dead grass**. The headline says "High methane 20 m from a home has not yet been traced to its edges".
4. Press **Go to GP1**, and then **Dry**. The form sent you back because water in a probe can fake a low reading.
5. Press **Go to GP3** and **Yes, sample it**. Record 0.1, and press **Dry** and **Healthy**.

The headline now says "High methane 20 m from a home is bounded between GP1 and GP3", and the form goes on to GP4.

## What's proved and what's only tested

The page is written in Stet, whose compiler proves claims about a program for every input. In short, **the page's verdicts on your recorded answers are proved, while showing and saving them are only tested.**

It's proved that a stretch of gas is called bounded exactly when low, dry readings close both ends, and that a flooded or skipped probe never counts as low. So is which answers a correction drops from the report, and that it erases none of them. The line above the headline can't say "Round complete" while a question is waiting or a call is due.

The drawings, the buttons, most of the wording and the browser's storage are only tested. Stet's pages are experimental, and this one has been tried only in Chromium. [The checks in detail](#the-checks-in-detail) has the rest.

## The rules

### Readings and stretches

A probe is *high* when it's marked as sampled and its first reading is above the trigger. A *valid low* reading is at or below the trigger, from a probe that was sampled and found dry. A *stretch* is an unbroken run of high, flooded and skipped probes with a high one among them, and it can run from GP12 on to GP1. A search has *reached* each probe in a stretch, and the *end* on either side.

- **Every probe is asked about access.** A skipped one is asked why, and a sampled one its methane and its ground. A high one is also asked for a repeat and any building, with its distance.
- **A stretch is bounded when valid low readings close both ends.** One probe can close both, and the headline then says "bounded only by" it.
- **Neither a low repeat nor water cancels a high reading.** The drawings show the higher of the two readings.
- **A correction sets aside the follow-ups that no longer apply,** and changing back restores them. Skipping a probe is a correction too, since you may have had the wrong one. The form warns you if that sets aside a high reading, and says how to keep it. It also warns if a corrected reading drops a high repeat.

### Water

- **The form asks about water at a probe that's high or reached,** unless you've already answered. Any other low probe offers **It's dry** and **It's flooded**, until you press either. You can change either answer to **Not checked**, which counts as none.
- **A low probe is "Low and dry" while its Dry is in the report.** With no answer about water there, it's "Low", and closes nothing. It's marked as a closed end only while it closes a stretch.
- **A Dry is a follow-up if its probe was high or reached when you last answered about its water.** It's in the report only while one of those is true. Otherwise it's listed as left out and the offers return, until any search restores it unasked. Every other Dry, and every Flooded, stays with or without a search.

### Typing and pressing

- **A reading is refused if it has an exponent, or three or more digits after its decimal mark,** which may be a point or a comma. It's never rounded.
- **A half-typed number stays with its probe, and counts for nothing until you record it.** A half-typed correction stays open until you record it or keep the old answer. Its probe is marked, and the form sends you back there before it ends the round.
- **A double press records one thing, or takes back one,** by finger, mouse or keyboard. For one second after a press that counted, another is ignored if it's within 20 pixels in a straight line across the window, or on a button with the same words. A key has no spot, but Enter in a field repeats any key press just before it. A press after typing counts at once. Buttons that only move the form, zoom, print or download start the second but aren't held back. **Keep** is held back, since it gives up what you typed.

### Leaving a probe unfinished

- **You can press I had to leave at a high probe that has a question waiting.** It then counts as finished, and nothing more is asked there until you press **Carry on here**. Its result is "High: left unfinished", and its paragraph says so. Leaving changes no other answer, stretch, verdict or headline.
- **You have to record or clear a waiting question's number first.** The form shows that field, and says so. A blank field or a half-typed correction doesn't hold you.
- **Leaving is a follow-up,** which is set aside while the probe isn't high, or lacks no answer.

### Urgent probes and calls

A high probe is *urgent* when its reading or its repeat is 5.0% or more, unless you answered "No building". Only answers in the report count. A call *covers* a probe if it reached the duty officer and was about that probe, the highest reading is no higher than it was then, and the building and distance are the same, blanks included. A call is *due* while any urgent probe isn't covered.

- **"Urgent" marks each urgent probe** on the map and in its note, and marks its stretch's paragraph.
- **While a call is due, an alert above the form lists each uncovered probe.** Each answer or move brings it back into sight, as far as there's room for your question too. Nothing says that the round is complete, and "Start a new round?" warns you, though you may still say yes.
- **I reached them and No answer record a call about just what the alert showed,** even if another tab has just changed the round. It keeps your local date and time, to the minute. The alert says so if your last call got no answer.
- **The report's last column, Action, is blank unless the probe is urgent.** Then it's "Call due", or "Reported" with the time of the first recorded call that covers it.
- **Calls, under the report, lists them in the order recorded,** and marks a probe that's no longer urgent. No correction removes one. **Take back last call** does, unless another tab has changed the calls unseen, and then it only shows them as they are now.

### The explainer

- **The urgent probe with the highest reading takes the headline,** reported or not. The ordinary headline then stands beneath it.
- **The ordinary headline names the nearest building at the open stretches,** if any has a distance. Once every stretch is bounded, it names the nearest of all.
- **A tie for the nearest building or the highest reading goes to the lower probe number,** in a headline or a paragraph.
- **The words under the headline name every flooded or skipped probe that isn't high.** After the stretches' paragraphs, a line that begins "Elsewhere," names those in no stretch.
- **The cross-section goes through the probe that you're at if it's high.** Otherwise it takes the first that there is of the urgent headline's probe, the one whose building the headline names, the one nearest a building, the highest reading and the one that you're at.
- **The report has the same answers on any screen, on paper and in the CSV.** From 340 pixels up, by touch or mouse, it never scrolls sideways. Where the table has no room, each probe is a card that labels its answers and leaves out the blanks. Paper always gets the table, and the whole cutaway however it's zoomed.

### Saving and dates

- **Answers, calls and half-typed numbers are saved and erased together,** and are the same in every tab. A warning stays above the form while the browser won't save your round, or has one that can't be read.
- **A yes to "Start a new round?" erases nothing if your answers or calls differ from when it opened.** The page says why, until you next record something or start a new round.
- **A report whose answers span several days gives the earliest and the latest,** in the masthead, under the headline and in the CSV's name. Whatever you record counts, even the same answer again, leaving, a call or taking one back. Looking and half-typing don't. The worked example has no dates or times.
- **A round that was begun on an earlier day has a notice above the form,** which gives that date and offers a new round. You may carry on.

## Limits

### What the report may not tell you

- **Readings never expire.** Last month's lows can bound today's high reading, and the report doesn't say which are old.
- **A correction can hide an urgent reading.** If you skip its probe, or correct the first reading to a low one despite a high repeat, the alert goes with no call made. Only that probe's form warns of it, and the form isn't printed.
- **A half-typed correction doesn't hold back the explainer's all-clear,** or its "Round complete".
- **Changing the building keeps the old one's distance,** and you aren't asked to pace it out again.
- **A building with no distance gives way to any that has one,** in the ordinary headline and the paragraphs, even if it's nearer.
- **"Bounded between GP2 and GP1" runs clockwise,** so it means nearly the whole fence. The paragraph gives the length.
- **A call's time is when you press the button,** by your device's clock. It can't be entered or corrected.

### On the form

- **A second press counts if it's a second or more later, or over 20 pixels away on another button.** One that's ignored gives no sign, even if you meant it, and doesn't start the second again. Scrolling doesn't move the spot. Each tab goes by its own presses, and a reload forgets them.
- **A number can still wait unseen at a probe that you've left,** until you carry on there. That's so if you left before there was a rule against it, or if it's a distance whose building you name only afterward.
- **"Nobody answered" can be about another probe,** since it goes by your last call.
- **On a phone, the notices above the form scroll out of sight.** You can then miss that nothing is being saved, or take the worked example for your own round. While the example is open, your own due call isn't shown.

### Tabs, reloads and older builds

- **Tabs share the current probe,** so a look at GP7 in one moves the form in the others.
- **A tab whose save failed can be cut off from the round,** if another tab saves in the meantime. It goes on warning that it isn't saving, but not that its report lacks the other's answers.
- **A reload needs a signal.** The page works without one once it's loaded, and the round is kept either way.
- **A round that was saved with just its first date loads with that one,** even if its answers took several days.
- **A Dry that an older build saved counts as a follow-up,** even if it came from **It's dry**. So does every Dry once such a build has saved the round again. Outside a search, **It's dry** puts it back.
- **A build from before there were calls drops them when it saves,** as after a rollback, or in a tab that hasn't been reloaded. The call is then due again.

## The checks in detail

    stet prove          # proves the claims
    stet test           # runs the tests, with the page's in Chromium
    stet test --scripts # also checks the built page's colors and dashes, with Python 3
    stet release        # writes the site to site/dist

### Proved

These hold for any recorded answers and calls. They stop short of the screen, and they leave out a reading and its repeat once you've skipped that probe or corrected it to a low one. The files are in site/src.

| What's proved | Where |
|-|-|
| Every high reading is in a stretch, which runs as far as it can and overlaps no other. It's bounded exactly when valid low readings close both ends. A flooded or skipped probe never counts as low, and one is dry only if you last said so. | stretch, entry, round |
| The report has exactly the answers whose questions apply, and the rest are set aside. A correction erases no other answer, and changing back restores the report's. A follow-up Dry comes and goes as its rule says. | round, follow_ups, follow_up_dry |
| A probe with a reading gets either the question about water or the offers, and one that's dry isn't asked again. The search comes before routine probes. When none is left to visit, only those that you left lack an answer, and every stretch is bounded or goes right round. | route |
| You're offered leaving at any unfinished high probe, and only a waiting question's number stops it. The probe stays high, and no other answer, stretch, verdict or headline changes. | leaving, notebook |
| A typed number is refused or read exactly, and any valid one is accepted as the form writes it. A press is taken for a double exactly when it's within a second of one that counted, and repeats its spot, its button or, in a field, its key. | questions, presses |
| The ordinary headline is always given. It says "is bounded" exactly when there are stretches and all are bounded, and gives the all-clear exactly when all twelve probes read low and none was flooded. The choice of its building follows the rules, as does that of the cross-section's probe if you're at a high one or a headline names one. | finding, headline, buildings, captions |
| A stretch's verdict and its open or closed ends are right in its paragraph, the report and what the drawings are given. So are its highest reading, each high probe's figure, the bracket's columns, and whether there's an "Elsewhere" line. | verdict, paragraphs, peaks, annotations, unrolling |
| Each row has its own probe's figures, water, Stretch and Action, and says "High" or "Low and dry" exactly when that's so. The CSV has all twelve, with each cell under its heading. | report_rows |
| The headline, notes and stretches are marked urgent exactly when they are, and the headline has the highest urgent reading and its probe. The alert's list has exactly the uncovered probes, and a call about that list empties it if it gets through. "Round complete" means exactly that every probe is finished and no call is due. | urgency, headline, annotations, calls, progress |
| An answer changes no other, and a call changes none. Only the last call can be taken back. Just what you record adds a day, and the dates chosen are the earliest and latest. A half-typed number is kept until you type over it, give it up or answer. Its question stays on the form unless you change that probe's Access, Methane or Building. | notebook, days |
| An answer goes to the probe in the form's heading. The worked example never writes to storage. Erasing needs a yes in a dialog, and goes ahead only if your answers and calls match the copy that it's given. That doesn't protect a saved round that can't be read. | app, state, notebook |

The last row covers every handler, including any that's added later, and rests on Stet's experimental model of a page. That a stretch to be described is one of its report's is checked on every call. The claims are about calls that return, so that the page doesn't panic is only tested.

### Only tested

- **What's drawn is only tested.** whole_page.tests compares the paragraphs, report, CSV, map and cutaway with a plain walk round the fence, on generated rounds. test/open-or-bounded.py checks the colors and dashes of one bracket, and the dashes of one length of fence. No test looks at the other colors.
- **So are the other words and figures.** They include the building, distance and ends as a headline or the alert words them, the probes that a paragraph or "Elsewhere" lists, the probe beside a highest reading, the length of fence, the directions and the warnings.
- **So is saving.** No claim says that an answer does get saved, follows a number from its field, or says when the copy for erasing is taken. Tests compare saves, drafts, calls and water with plain models while two tabs take turns.
- **So are the controls and the clock.** That covers which answer a button records, reading a press, holding back a double and starting afresh when you type, other spellings such as "0,4", the dates and times shown, which waiting probe comes first, fitting the screen and printing.

## How it's built

| To change | Start in |
|-|-|
| Which questions apply, or their words | entry.stet, questions.stet |
| The report. A `Round` keeps all that was typed, and the whole explainer is drawn from its `Report` of what applies. | round.stet, stretch.stet |
| What's saved, and the steps that change it | notebook.stet |
| The page's state, its storage and the worked example | state.stet, example.stet |
| The form, and where it sends you | field_form.stet, route.stet |
| The explainer | explainer.stet |
| The site | landfill.stet |

The trigger is in entry.stet, and the urgent level in urgency.stet. The claims spell out 1.0 and 5.0 for themselves, so a new level has to be written there too. press_guard.stet stops a double press before any handler hears it, so a new button is covered unless it says `data-records-nothing`.

Tests are filed by subject. They share steps.tests for what you do, read_back.tests for what the page shows, saves.tests for its storage and sketches.tests for ready-made rounds. Press with `click` from steps.tests, which waits a second first.

The page has no server. It uses Stet's look, icons, dialog, data_table (the report) and zoomable (the long cutaway), and leaves out these parts:

- **tabs,** since the drawings are meant to be read and printed together.
- **tooltips,** since a note in the margin also works on a touch screen and on paper.
- **toasts,** since what a correction sets aside should stay in sight.
- **zoomable on the map and the cross-section,** which are laid out again for a phone instead.
