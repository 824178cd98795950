# Gas Probe Round

A field form for the twelve gas probes round Hollin Pit, a made-up closed landfill. Most probes take three answers. When methane reads above the site's trigger of 1.0%, the form asks more, and then sends you outward until a low, dry reading closes each side. Your answers draw a newspaper explainer beside it: a headline, a map, two soil cutaways and a report.

Answer each question, and press **Go to…** for the next probe. Press an answer to correct it, or a probe's number to open that probe. **See a worked example** opens a search that's half done, and leaves your own round alone. A round is saved in the browser at every answer, and can be printed or downloaded as CSV.

It's written in Stet, whose pages are experimental. It has no server, and has been tried only in Chromium. It isn't guidance for a real site.

    stet run --watch    # serves the page
    stet prove          # proves the claims
    stet test           # runs the tests, a few of them in Chromium
    stet release        # writes the site to site/dist

## The rules

A *valid low* reading is at or below the trigger, from a probe that was sampled and found dry. A *stretch* is an unbroken run of high, flooded and skipped probes with a high one among them. It can run from GP12 on to GP1.

- **A flood still applies once the high reading that led to it is corrected.** A "Dry" answer is dropped, but "Flooded" stays in the report, or the probe would look low.
- **Neither a low repeat nor water cancels a high reading.** The probe stays high, and the drawings show the higher of its readings. Correcting the first reading does drop the repeat, with a warning if that was high.
- **A low probe is checked for water only when a search reaches it.** The rest show as "Low", and close nothing.
- **One probe can close both ends,** if the stretch takes in the other eleven. The headline then says "bounded only by" it.
- **The headline names the nearest building at the open stretches,** and none if they have none with a distance. Once every stretch is bounded, it names the nearest of all. At equal distances, the lower probe number wins.
- **The report has the same answers on a phone, on a wide screen, on paper and in the CSV.** From 340 pixels up, it never scrolls sideways. Where a screen has no room for the table, each probe is a card that labels its answers and leaves out the blank ones. Paper always gets the table.

These are proved, for any answers at all:

| Rule | In site/src |
|-|-|
| A stretch is bounded exactly when valid low readings close both ends. | round.stet |
| Every high reading is in a stretch, and each stretch runs as far as it can. | stretch.stet, round.stet |
| A flooded or skipped probe never counts as low. | entry.stet |
| The report has exactly the answers that apply. It has a repeat or a building only where the reading is high. | round.stet |
| A correction erases no other answer, and changing it back restores the whole round. | round.stet |
| The form suggests a routine probe only when the search has nothing left to ask. | route.stet |
| When no probe is left to visit, every high reading has had its follow-ups, and every stretch is bounded or goes right round the site. | route.stet |
| The finding is "bounded" exactly when there's a high reading and every stretch is bounded. It's "all clear" exactly when all twelve probes were read at or below the trigger and none was found flooded. | finding.stet |
| The headline's building is chosen by the rule above. The finding, bounded or not, is true of the stretch beside that building. | finding.stet |

The rest is only tested: the words of the headline and the notes, the figures in them, what the drawings, the table and the CSV show, that the report fits the screen, which of several waiting probes comes first, reading typed numbers, saving, and the form's controls.

## How it's built

What was typed is a `Round`, and nothing is removed from it. `Round.report()` works out what applies, and the whole explainer is drawn from that `Report`. The state is in notebook.stet. The site is in landfill.stet, and its trigger is in entry.stet. The claims spell out 1.0% for themselves, so a new trigger has to be written there too.

It uses Stet's look, icons, dialog, data_table (the report) and zoomable (the long cutaway). It leaves out these:

- **tabs,** since the drawings are meant to be read and printed together.
- **tooltips,** since a note in the margin also works on a touch screen and on paper.
- **toasts,** since what a correction sets aside should stay in sight.
- **zoomable on the map and the cross-section,** which are laid out again for a phone instead.
