# Vowel Lab

Vowel Lab is a web page where phonetics students learn to measure vowels. It synthesizes three and a quarter minutes of a man, a woman and a child (Tom, Ines and Pip) reading 180 labeled words. You measure each vowel's pitch and formants on a spectrogram, and build a vowel chart. The formants, F1 to F3, are the mouth's resonances, and show as dark bands.

It has no server. It's written in Stet, whose pages are experimental, and has been tried only in Chromium.

## Measure a vowel

1. Run `stet run --watch` in this folder, and open http://127.0.0.1:8080.
2. The teal window starts in Tom's "heed", at 0.49 s. The meter under the spectrogram reads F1 305 Hz, F2 2209 Hz, F3 2959 Hz and a pitch of 114 Hz.
3. Check that the colored dots sit on the bands, and press **Accept**. A dot lands on the chart.
4. Press **Download CSV**, near the bottom of the page. The file `vowels.csv` holds:

```
speaker,word,vowel,time_s,length_ms,pitch_hz,f1_hz,f2_hz,f3_hz,outlier,formants_fitted,doubted,counted,f1_z,f2_z,f2_10_hz,f2_90_hz
Tom,heed,i,0.49,294,114,305,2209,2959,no,8,,yes,,,2222,2158
```

Go on by clicking another vowel where its bands are steady, or press **Measure the rest** and look over the ringed outliers. The recording has squeaks, creaks, whispers, clipped vowels and misread words to find. **Help** has a short lesson and the keys.

## The rules

Below, what's *proved* holds for every input, by a proof or a check of the compiler's. Every other rule is *only tested*, on the cases that were tried. Most proofs are about the calculations, so that the page hands them the right values, and shows their answers, is only tested. No proof rules out an error that stops a calculation partway, and those about keys, Start over and opening the page rest on Stet's experimental model of a page.

### Measuring

A word has at most one measurement, and the labels can't be edited. A measurement uses a 40 ms window, centered on one of the frames, which are 10 ms apart. Measure the rest takes the chart's remaining vowels, unchecked. These rules are proved:

- **A measurement uses only samples inside its vowel,** and so does each formant of a track. It records its window, which is centered within 5 ms of the chosen moment, unless that's within 25 ms of the vowel's edge.
- **A vowel under 50 ms is refused.** Any other is refused only if three formants can't be found.
- **Silent and unvoiced stretches never get a pitch,** in a track, a measurement or the table. The whole window has to be labeled as voiced, which a whisper and the last 40 ms of a final b, d or g aren't, and it can't be all zeros or count as silence. Nothing goes around that check.
- Measure the rest gives what measuring each midpoint by hand would, with the speaker's own number of formants.

The level that counts as silence, which sounds are voiced, and that every long enough vowel can be measured are only tested. So is accuracy. A voiced vowel gets its true pitch, and at the midpoint of each plain vowel, F1 to F3 are within 0.3 of the speaker's pitch of what was synthesized, which is about 35 Hz for Tom and 75 Hz for Pip.

### F2 near each end

Each measurement has F2 at 10% and at 90% of its vowel, in hertz. They follow F3 in the table, where they sort as numbers, and are the same in the CSV. They get no doubts, and have no say in the outliers, the summary or the chart. A missing one is "none" in the table and blank in the CSV, and doesn't stop Accept.

It's proved that they use only the vowel, and are what the meter would read there with the measurement's number of formants, or are missing if it would refuse. Each is on the nearest frame that keeps the window inside the vowel, or the later of two. It's also proved that Accept and the summary's and chart's files never ask for them.

### Flags and doubts

A *jump* is a change of over 25% in pitch, 30% in F1, 20% in F2 or 15% in F3, as a share of the smaller value. An orange flag marks each jump from one frame that has a value to the next, and nothing else.

A figure is *doubted* when it's a jump away from its median in that word, as tracked with the speaker's own number of formants. A pitch's track also has to jump somewhere. The meter, the table and the CSV mark the same figures, by the measurement's own window and number of formants (`formants_fitted`), whatever is being looked at. The advice names them, and speaks of a jump only if their track has one. The CSV's `doubted` lists any of `pitch`, `f1`, `f2` and `f3`, in that order, with spaces between.

The student is the judge, so a doubt never changes, drops or refuses a measurement. It stays on the chart, and has its say in which are outliers.

It's proved that halving or doubling is always a jump and 10% never is. A track covers its word, and lists every jump between neighboring points and no smaller change. A measurement's own figures are doubted exactly by the rule, given their track, and a formant that's double or half of all its track's values always is, if there are any. One function gives every doubt, from the measurement alone, and Accept, Remove, Measure the rest and the keys that save never ask it.

The exact thresholds, choosing the track, and collecting its points and values are only tested. In every frame of every plain vowel, a formant that's over 50% wrong is doubted, and one within 10% isn't.

### Outliers and the summary

An *outlier* is over 30% in F1 or 20% in F2, in hertz, from the median of that speaker's vowel, again as a share of the smaller value. Until there are three measurements, the textbook value stands in, which is Peterson and Barney's average for men, scaled up for Ines and Pip.

The summary has a row for each measured vowel of the chosen speakers, and `vowel-summary.csv` has everyone's. A standard deviation (SD) divides by n − 1. These rules are proved:

- A measurement is *counted* unless it's an outlier or has a doubted formant. Its pitch counts too, unless that's doubted or missing.
- A row's figures come from just that speaker's counted measurements of that vowel, and the others are its Left out.
- Figures are rounded to whole hertz, halves up. A mean of nothing, or an SD of fewer than two, is blank.

Normalized, F1 is z = (F1 − m) / s, where m and s are the mean and SD of the speaker's ten unrounded vowel means, and so is F2. That takes a counted measurement of each vowel, and neither s may be zero. Until then the chart omits the speaker and says why, and their z-scores in the CSV are blank. It's proved that just the missing vowels are named, and that m and s depend only on the speaker's counted measurements and the medians that those were judged by.

The sums behind each mean, SD, z-score and ellipse are only tested. So is that the medians aren't used in them, and that one speaker has no say in another's outliers or z-scores. Both CSVs are compared with a spreadsheet's way of working them out.

### The chart

- It opens in Hertz, on logarithmic axes that grow to take in the ellipses. The normalized axes reach at least from -2 to 2.
- A left-out measurement stays in the table, the CSV and the chart, where its dot is hollow.
- An ellipse lies two SDs from the mean of three or more counted measurements, tilted by their covariance. It's flat if they're in a line, and the axes in hertz bend it a little. Everyone has ellipses only when normalized, pooling the speakers shown.
- A letter is beside its vowel's median in Hertz, or the value that stands in. Normalized, there's one for each vowel, on the clearest side of the pooled mean.
- A click on a dot returns to its moment, even inside another's ring, and a click elsewhere in a ring opens that outlier. An outlier wins over a plain dot, and the tooltip names the winner. The rings lose their fill while the pointer is on the chart.
- A click anywhere else plays the vowel there. If the speaker can't be normalized, or a formant would be outside 1 to 8000 Hz, the chart says so and plays nothing.
- `vowel-chart.svg` is the chart as shown, on white, with no crosshair and unfilled rings. It has a title, and a key that says where the letters are. An omitted speaker is explained under the key, and isn't in the title unless all are omitted.
- The summary, the chart and the three files agree, and none is ever unfinished. Until the measured words are tracked, which takes about a second, the summary shows that it's loading, dots in hertz are faint, and there are no ellipses or normalized dots. A download does that work on the spot.

It's proved that the finished chart has a dot within its axes for each measurement of a speaker that it shows, under its own word, and hollow just if it's left out. Only the normalized chart may omit a chosen speaker.

### Saving

Measurements stay in the browser, in a *notebook* that outlasts a crash, and changes can be undone. Doubts and F2 near the ends aren't saved, but are worked out from the recording. These rules are proved:

- **Zoom, sharpness, listening, the scale and downloads never change a saved measurement.** Only Accept, Measure the rest, Remove, Start over, Undo and Redo can save, from the small views that hold their buttons or the keys for Accept, Undo and Redo. Those never zoom or set the sharpness.
- Accepting or removing a measurement leaves the others alone, and Measure the rest replaces none and adds only those that it's given. Start over empties the notebook only after a yes.
- Nothing is saved without a go-ahead from the function that waits for the notebook to open.
- Every saved window lies inside its word's vowel, which lasts at least 50 ms, and no whisper has a pitch. This rests on a check of each measurement as it's added or loaded.

Which command each key and button stands for is only tested, and so are these rules:

- Looking and downloading change no outlier, no doubt and no reading in hand.
- **Opening the page never loses saved work.** After a crash the notebook comes back a moment late, so an early change waits. If work comes back, the change is declined with a notice, and the meter goes to the chosen word's saved measurement. The wait relies on Stet reading no file until then, which its guide doesn't promise.
- A damaged measurement is left out as the others load, and the page says so. The next save keeps the damaged text under `vowel-lab-notebook.unread`.
- **The page never looks saved while a save has failed.** The work stays on the screen, and the next change tries again. Until one succeeds, a warning points to Download CSV, and the meter and the tally say "Changes not saved". None of these can be dismissed, or covers a control. If another tab saves meanwhile, this one won't save over it, and its own work can only be downloaded.
- The first save copies an earlier version's notebook from Stet's `:local` area to `:unsent`. After that, neither version sees the other's work.

### Keys and the screen

- Drag, pinch or Ctrl-scroll to move and zoom. It's proved that the view never leaves the recording. **Sharp timing** shows the voice's pulses, and **Sharp frequency** its harmonics.
- Everything can be done without a mouse, except scrolling the summary (see Limits).
- After a click or a tap, Space plays or stops, except in a field, or while a menu or a dialog is open. It presses a control only once the keyboard has moved the focus there.
- In a window of 1366 by 680 or more, the waveform, the spectrogram, their tracks and labels, the readings, Accept and the advice are in view as the page opens. Notices show at the top, on the spectrogram's side, clear of the outliers' buttons.
- In a high-contrast theme the recording stays ink on paper, and the flags and color keys keep their colors. A doubted reading and advice that warns get an outline.

## Limits

- A wrong reading that's less than a jump from its word's median isn't doubted, even if one band is read as two formants.
- Two wrong measurements of three can make the right one the outlier.
- In a short vowel, F2 near an end is read further in, unmarked, and may understate the bend. That moves 35 of a full notebook's 348 figures, in 23 words, by one frame each, to at most 17% from the end.
- Undo ends at a reload, or at another tab's save. Two tabs that save at the same instant may lose one change.
- A saved text that's cut short loads nothing. A figure that's edited by hand in storage is believed, though its doubts are those of the true reading, which the meter offers as a replacement.
- A change that's waiting for the page to open isn't shown as made, and is lost if the page closes first. A crash can take a save from its last instant, and nothing comes back if the browser refuses IndexedDB or the site's storage is full.
- If two dots are under 3 pixels apart, and both or neither are outliers, a click may open either. So may a click where rings overlap. The outliers' buttons and the table's words always open their own.
- The keyboard can't scroll the summary sideways, since the arrows move the measuring window. In a narrow window, its last columns take a mouse, a finger or Download summary.
- The table's search goes by the values. `16.4` finds the time 16.40, but `16.40`, "outlier", "doubted" and "none" find nothing.
- In a window under 1056 pixels wide, a notice covers whatever is at the very top for five seconds.
- High contrast has been tried only in Chromium's emulation, and not on Windows. A script checks the length, rate and level of the sound, but no test listens to it.

## The code

| In site/src | |
|-|-|
| speech/ | The script, its labels and the synthesizer |
| analysis/ | Pitch, formants, tracks, jumps and measuring |
| results/ | The notebook, outliers, the summary, z-scores and the CSVs |
| picture/ | The sums behind each drawing, and the chart's layout and file |
| state/ | The vars, and what changes them |
| views/ | The markup |

The first four have no vars or views. Tests are beside their subjects, and the scripts in test/ drive a real Chromium. To check it all, run `stet prove --thorough` and `stet test --thorough --scripts`, which needs Chromium and Python 3.10 or later. `stet release` writes the site to site/dist.

The page uses Stet's look, data_table, gestures, undo, icons, dialog, toasts, tabs, tooltips and shortcuts. It leaves out extra/zoomable, since only time zooms and the spectrogram is worked out again, and widgets/range_slider, whose thumbs are too coarse for a tenth of a second in three minutes. It has no use for extra/panes, since the chart has a fixed shape.
