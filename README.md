# Vowel Lab

A phonetics lab in a web page. It synthesizes three and a quarter minutes of a man, a woman and a child reading 180 labeled words. You measure each vowel's pitch and formants on a spectrogram, and build a vowel chart.

    stet run --watch    # serves it at http://127.0.0.1:8080
    stet release        # writes the site to site/dist

It's written in Stet, whose pages are experimental. It has been tried only in Chromium.

## Using it

1. Click a vowel where its dark bands are steady, or drag the teal window there. Check that the colored dots sit on the bands, and press **Accept**.
2. Drag, pinch or Ctrl-scroll to move and zoom. **Sharp timing** shows the voice's pulses, and **Sharp frequency** its harmonics.
3. An orange flag marks a sudden jump in a track. Move the window clear of it, or fit another number of formants. The meter marks any figure that it doubts, with or without a flag, and so do the table and the CSV.
4. **Measure the rest** takes the chart's remaining vowels at their midpoints, unchecked. Click a ringed outlier to return to its moment and see what went wrong. The recording has squeaks, creaks, whispers, clipped vowels and misread words to find.
5. Click an empty part of the chart to hear the vowel there.
6. For a lab report, read the **Summary**, choose **Normalized** to put the speakers on one scale, and download the chart, the summary and the measurements.

Measurements stay in the browser, can be undone, and download as CSV. **Help** has a short lesson and the keys, and all of this can be done without a mouse, except scrolling the summary in a narrow window.

After any click or tap, **Space** plays or stops, except in a field, or while a menu or a dialog is open. It presses a control only once the keyboard has moved the focus there.

## The report

- **What counts.** A measurement is counted unless it's an outlier, or its F1, F2 or F3 is doubted. Its pitch then counts too, unless that's doubted or there's none. One that's left out stays in the table, the CSV and the chart, where its dot is hollow. Outliers and doubts are judged in hertz.
- **The summary** has a row for each measured vowel of each speaker whose chart is chosen, and `vowel-summary.csv` has every speaker's. Each standard deviation (SD) divides by n − 1. Figures are rounded to whole hertz, halves up. A mean of nothing, or an SD of fewer than two, is blank.
- **Normalized,** F1 is z = (F1 − m) / s, where m and s are the mean and SD of that speaker's ten unrounded vowel means, and so is F2. That takes a counted measurement of each vowel, and neither s may be zero. Until then the normalized chart omits the speaker and says why, and their `f1_z` and `f2_z` in the CSV are blank. The chart opens in Hertz.
- **An ellipse** lies two SDs from the mean of a vowel's counted measurements, if it has three or more, and is tilted by their covariance. Everyone has ellipses only when normalized, and they pool the speakers shown.
- **Download chart** gives `vowel-chart.svg`: the chart as shown, without the crosshair, on white, with a title and a key. The key says that each letter is beside its vowel's median in Hertz, and beside its mean when Normalized.

## F2 near each end of the vowel

- Each measurement has **F2 at 10%** and **F2 at 90%** of the way through its vowel, in hertz. They follow F3 in the table, where they sort as numbers, and end the CSV as `f2_10_hz` and `f2_90_hz`.
- Each is read as the meter reads F2, with the measurement's own number of formants, wherever its own window is. The 40 ms window is centered on the nearest 10 ms frame that keeps it inside the vowel, and a tie goes to the later frame.
- So in a short vowel the window stays on the nearest frame that fits, and the figure isn't marked, though it may understate the bend. That moves 35 of a full notebook's 348 figures, in 23 words, by one frame each, to at most 17% from the vowel's end.
- Where three formants can't be found, the table says "none" and the CSV's cell is blank. The measurement can still be accepted.
- They're unchecked: they get no doubt marks, and have no say in the outliers, the summary or the chart.
- They aren't saved but worked out from the recording, so older measurements have them too.

## The rules that it keeps

Under each rule, "proved" and "checked by the compiler" hold for every input, and "only tested" holds for the cases that were tried. Most proofs are about the calculations. That the page hands them the right word and measurements, and shows their answers, is only tested.

**Silent and unvoiced stretches never get a pitch.**
- Proved: a measurement, or a frame of a track, has a pitch only if all of its 40 ms window is in sounds of that word that are labeled as voiced. The puff of air in the last 40 ms of a final b, d or g doesn't count as voiced. No pitch is found in a window that's all zeros, or is quiet enough to count as silence. A whispered vowel has no pitch, even in a notebook that's been loaded. Each point of the pitch track is a frame's, and a row of the table has its measurement's pitch.
- Checked by the compiler: nothing calls the pitch finder except the function that consults the labels.
- Only tested: the level that counts as silence, which consonants are voiced, that each word's voiced stretch is just where the synthesizer's voice is on, that the dots and the cells are drawn from those values, and that a voiced vowel does get its true pitch.

**A measurement uses only samples inside the vowel's labeled boundaries, and a vowel that's too short is refused.**
- Proved: two recordings that agree inside a vowel give the same measurement or the same refusal, whatever is outside it, both by hand and in Measure the rest. A vowel is refused as too short exactly when it's under 50 ms, and otherwise only if the formant finder gives no three formants. A measurement records the window that it used. That window's middle is within 5 ms of the chosen moment, unless the moment is within 25 ms of the vowel's edge. Measure the rest gives what measuring at the midpoint by hand would, with the speaker's own number of formants. A track has formants only where the whole window is inside the vowel, and they come from that window alone.
- Proved of every notebook: each measurement's window lies inside the labeled vowel of the word that it's filed under, and that vowel lasts at least 50 ms.
- That proof rests on a check at run time: each measurement is compared with its word's labels as it's added to the notebook, and again as it's loaded. A saved one that doesn't agree is left out, and the page says so. The damaged text is kept under `vowel-lab-notebook.unread` at the next save. That the others are still loaded is only tested.
- Only tested: that every vowel that's long enough can be measured, and how accurately. At the midpoint of each plain vowel, F1 to F3 are within 0.3 of the speaker's pitch of what the synthesizer was given, which is about 35 Hz for the man and 75 Hz for the child.

**Zoom, sharpness and listening never change a saved measurement.**
- Checked by the compiler: only Accept, Measure the rest, Remove, Start over, Undo and Redo can save. They can be set off only by a keyboard shortcut, or from the small parts of the page that hold their buttons, and never from the toolbar, the scope, the overview or the chart. In turn, those buttons and shortcuts never work out a new zoom or set the sharpness. The function that measures is given neither the zoom nor the sharpness.
- Proved: a keyboard shortcut saves only if it stands for Accept, Undo or Redo.
- Only tested: which command each key stands for, that those parts of the page save only when their buttons are pressed, and that looking leaves the reading in hand alone. A page test tries the keys, the buttons, the wheel, a drag, a pinch and the overview, while there's something to accept, to undo and to redo, and a script tries Ctrl-scroll. Another clicks and taps each kind of control, and checks that Space then only plays or stops.

**Opening the page never loses work that it had saved, however soon you act.**
- After a crash, the notebook comes back a moment after the page opens. Any change that's made before then waits. If nothing comes back, it's made. Otherwise it's declined with a notice, and the meter goes to the chosen word's saved measurement.
- Proved: nothing is saved except after a yes from the function that does that waiting.
- Only tested: that it waits long enough, and says no when work has come back. It waits for a file to be read, which Stet does only after the recovery, though its guide doesn't promise that. A script holds up the disk, and tries each kind of change.

**The page never looks saved while a save has failed.**
- Until a save succeeds, a warning at the top says so and points to Download CSV, and the meter and the tally are marked "Changes not saved". None of these can be dismissed, or covers a control.
- Only tested: a page test compares the warning with what's really stored, after each of a shuffled run of steps.

**The meter, the table and the CSV doubt the same figures of a measurement, whatever is being looked at.**
- Proved: a formant is doubted exactly when it differs from its track's median by enough to count as a jump. The same goes for a pitch, but only if the pitch track also has a jump. A formant that's at least double, or at most half, of each of its track's values is always doubted, unless the track has none. The figures that are judged are the measurement's own, unless they were edited by hand.
- Checked by the compiler: only one function on the page works out doubts. It takes just the measurement.
- Only tested: collecting a track's values and finding whether it jumps, that the track is that word's with the speaker's own number of formants, that the marks and the CSV's cells are drawn from that function's answer, and that they're complete as the page opens. In every frame of every plain vowel, with any number to fit, a formant that's over 50% from what the synthesizer was given is doubted, and one that's within 10% isn't.

**A doubt never changes, drops or refuses a measurement.**
- Checked by the compiler: Accept, Remove, Measure the rest and the keyboard's accept, undo and redo never ask for a doubt.
- Only tested: that a doubted figure is on the chart, among the outliers and in the CSV like any other.

**A speaker's summary and z-scores come from their own counted figures alone.**
- Proved of the summary: a measurement is counted exactly when it's no outlier and has no doubted formant. Each row's figures come from just that speaker's counted measurements of that vowel, and the others make up its Left out. A missing or doubted pitch is never averaged in. Each mean and SD is rounded halves up, and is blank just when there are too few measurements.
- Proved of the z-scores: a speaker's m and s depend only on their counted measurements, and on the medians that those were compared with to find outliers. The vowels that are named as missing are just those with no counted measurement.
- Only tested: the sums behind every mean, SD, z-score and ellipse, and that the medians, which take in left-out measurements, aren't used in them. Also only tested: that another speaker has no say in which measurements are outliers, the order and labels of the rows, the check for an s of zero, and that each z is by its own speaker's m and s. Both CSVs are compared with a spreadsheet's way of working them out, on made-up notebooks.

**Choosing a scale or downloading never changes a saved measurement, an outlier or a doubt.**
- Checked by the compiler: none of those buttons can save.
- Only tested: that the outliers and the doubts stay as they were.

**The summary, the chart and the three files agree, whatever is being looked at, and none is ever unfinished.**
- Proved: each measurement that the finished chart is given for a chosen speaker has a dot within the axes' ranges, and it's hollow just if it's left out. Only the normalized chart may omit a speaker.
- Only tested: all the rest, including that the chart and the summary are given every measurement, whom the chart omits and where each dot goes. The page and the files are worked out by the same functions, but the SVG file has its own markup, so a script opens it and compares each dot, ring, ellipse and letter with the page's.

**F2 at 10% and at 90% use only the vowel, and are the same in the table and the CSV, whatever is being looked at.**
- Proved: two recordings that agree inside a vowel give the same two figures. Each is the F2 that measuring by hand at that moment gives, with the measurement's own number of formants, and is missing just if that's refused. Its window is on the nearest frame that has room for one, or the later of two.
- Checked by the compiler: the Accept button, the summary's file and the chart's file never ask for them.
- Only tested: that the page remembers each pair under its own measurement, that the cells of the table and the CSV are drawn from those, their sorting, and that they have no marks.

Also proved:
- Accepting or removing one word's measurement leaves the others alone. Measure the rest replaces none, and adds only those that it's given. That a button acts on the word that's shown is only tested.
- Start over empties the notebook only after a yes.
- Each measurement becomes one point for the chart, under its own word, and the chart's ranges include every point. Drawing them is only tested.
- The view never leaves the recording.
- A value that halves or doubles counts as a jump, and a change of up to 10% doesn't. A track has a frame every 10 ms through its word, lists every jump between neighboring points, and lists no change that's too small to be one. Picking those points out in order, the exact thresholds, the flags and the advice are only tested.

The proofs don't rule out an error that stops a calculation partway (a panic). Those about keys, Start over and opening the page rest on Stet's experimental model of a page.

The outliers, the pictures, the clicks on the chart, high contrast, the layout, the table, the CSV, Undo and the sharing between tabs are only tested. Page tests read them back, and compare them with what the synthesizer was given or with made-up measurements. The scripts in test/ drive a real Chromium. They kill it and find the measurements again, open the downloaded chart, try each pixel near a dot, and compare screenshots of the themes. High contrast is Chromium's emulation of it, and hasn't been tried on Windows. One script checks the length, rate and level of the sound that's played, though no test listens to it.

## What the brief left open

- A jump is a change of over 25% in pitch, 30% in F1, 20% in F2 or 15% in F3, from one frame that has a value to the next. Frames are 10 ms apart. Here and for outliers, the percentage is of the smaller value.
- An outlier is over 30% in F1 or 20% in F2 from the median of that speaker's vowel. Until there are three measurements of it, the textbook value stands in: Peterson and Barney's average for men, scaled up for the woman and the child.
- F1, F2 or F3 is doubted whenever it's a jump away from the word's median, as tracked with the speaker's own number of formants. A pitch is doubted if it's that far from its median and its track also jumps somewhere in the word. The meter marks each doubted figure, and the advice names it, speaking of a jump only if its track has one. Flags mark only jumps. A doubted reading can still be accepted, since the student is the judge. A vowel is also refused where three formants can't be found.
- The table puts "doubted" in the cell of each figure that the meter doubts at that measurement's window and number of formants. The CSV gives that number, as `formants_fitted`, and those figures, as `doubted`: any of `pitch`, `f1`, `f2` and `f3`, in that order, with a space between. A doubted figure keeps its value, is on the chart, and has its say in which are outliers. Doubts aren't saved but worked out from the recording, so older measurements have them too.
- The report waits for the measured words to be tracked, which takes about a second as a full notebook opens. Until then the summary shows that it's loading, the dots in hertz are faint, and there are no ellipses or normalized dots. A download doesn't wait, but does that work on the spot.
- An ellipse in hertz is worked out in hertz, so the logarithmic axes bend it a little. Measurements that lie in a line get a flat one. The axes grow to take in the ellipses too, and the normalized ones reach at least from -2 to 2.
- A letter is drawn just beside its place, so as not to hide the dots. On the normalized chart it takes the clearest side, and Everyone has one for each vowel, at the mean of the pooled dots.
- A speaker has no vowel at a place on the normalized chart if they can't be normalized, or if it stands for a formant outside 1 to 8000 Hz. The chart then says so, and plays nothing.
- The chart file's title leaves out a speaker who's omitted, unless all are, and a line under its key says why. Its rings are never filled, so that they hide no dot.
- A click on a dot opens its word, even inside another's ring, and a click elsewhere in a ring opens that outlier. Where dots overlap, an outlier wins over a plain dot. The tooltip names the word that a click would open. In Hertz a ring's fill can hide a dot, so the fills clear while the pointer is on the chart.
- A word has at most one measurement. The labels can't be edited.
- In a window of 1366 by 680 or more, the whole scope, the readings, Accept and the advice are in view as the page opens.
- In a high-contrast theme the scope stays ink on paper, and the flags and the keys keep their colors. A doubted figure in the meter gets an outline, and so does advice that warns.
- Notices show at the top of the window, on the scope's side, clear of the outliers' buttons.
- The notebook is kept in Stet's `:unsent` area, which outlasts a crash. One that an earlier version saved in `:local` is carried over by the first save. That copy is left as it was, so an earlier version doesn't see later work, and what it saves after that isn't picked up.
- If a save fails, the work stays on the screen, and the next change tries again. If another tab saves meanwhile, this one won't save over it, and its own work can only be downloaded.

## Limits

- Loading doesn't measure again, so a figure that's edited by hand in the browser's storage is believed, in the table and the CSV too. Its marks are those of the true reading at that window, which the meter shows, with an offer to Replace.
- A change that's waiting for the page to open is lost if the page is closed first. It isn't shown as made until then. A crash can take a save from its last instant, and nothing comes back if the browser refuses IndexedDB, or if the site's storage has no room left for the notebook.
- If two dots' middles are under 3 pixels apart, and both or neither are outliers, a click may open either. So may a click where two rings overlap. The outliers' buttons and the table's words always open their own.
- Two tabs that save at the very same instant may lose one change, since a browser has no lock on its storage.
- The keyboard can't scroll the summary sideways, since the arrow keys move the measuring window. So in a narrow window its last columns take a mouse, a finger or Download summary.
- The table's search goes by the values, and not by all that the cells show. `16.4` finds the time 16.40, but `16.40` doesn't, and "outlier", "doubted" and "none" find nothing.
- In a window under 1056 pixels wide the page is one column, so anything that's scrolled to the very top passes under a notice, for the five seconds that it shows.

## The code

| In site/src | |
|-|-|
| speech/ | The script, its labels and the synthesizer |
| analysis/ | Pitch, formants, tracks, jumps and measuring |
| results/ | The notebook of measurements, outliers, the summary, z-scores and the CSVs |
| picture/ | The sums behind each drawing, and the chart's file |
| state/ | The vars, and what changes them |
| views/ | The markup, and most of the page tests |

The first four have no vars or views. To check it all, run `stet prove --thorough` and `stet test --thorough --scripts`, which needs Chromium and Python 3.10 or later.

It uses Stet's look, data_table, gestures, undo, icons, dialog, toasts, tabs, tooltips and shortcuts. It leaves out three parts that might have fit. extra/zoomable scales a finished picture both ways, but here only time zooms, and the spectrogram is worked out again. widgets/range_slider has thumbs that never overlap, which is too coarse for a tenth of a second in three minutes. With extra/panes there would be little to gain, since the chart has a fixed shape and moves under the scope on a narrow screen.
