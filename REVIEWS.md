# Reviews

## 2027-01-09, at 557e1ea

I drove the built page in Chromium. No measurement broke any of SPEC.md's three rules. There are four bugs, and the first is rare.

### Bugs, worst first

1. **After a crash, a save that's made just as the page opens erases the work that was about to come back.**
   - Input: in an empty notebook, press Measure the rest (58 measurements), wait 3 s and kill the browser. Open the page again, and press A as soon as the meter is there, while the tally still says "0 of 58".
   - Right: 58 measurements, since README.md says that the notebook outlasts a crash. With no key, or a later one, all 58 do come back.
   - Seen: only "heed" is left, with no notice. Undo gives an empty notebook, a reload doesn't help, and localStorage has no other copy. It happened in all five tries that sent the key the moment that the meter appeared. A key that came 0.15 s after the meter was safe, though not one at 0.2 s with the processor slowed four times. So it takes someone who's already typing.
2. **In a narrow window, the keyboard can't scroll the summary sideways.**
   - Input: Everyone and Measure the rest, in a window 683 pixels wide, which is a 1366-pixel laptop at 200%. Tab from Download summary to the table, and press →.
   - Right: the table scrolls. README.md says that reading the summary "can be done without a mouse".
   - Seen: the table stays put, and the measuring window moves, out of sight. Shift, Ctrl and Alt don't help, and no cell takes the focus. So the three pitch columns can't be reached, and F3 SD is cut off. The table also overflows and won't scroll at 390, 768 and 900 pixels.
3. **A click on one outlier can return to another's moment.**
   - Input: Everyone, Measure the rest, Normalized, in a window of 1280 by 940. Click the middle of the ringed square for Ines's "net", at F1 0.48 and F2 -0.32. It shows beside Pip's triangle, 4 pixels away.
   - Right: Ines's "net", at 127.98 s. SPEC.md says that clicking an outlier returns to its moment.
   - Seen: Pip's "set". A plain dot that's near an outlier goes astray too: Ines's "hod", 8 pixels from her "soot", opens "soot". The buttons under the chart are all right.
4. **Searching the table for a time that it shows can find nothing.**
   - Input: Everyone and Measure the rest. Search for `16.40`, which is in the row for Tom's "surf".
   - Right: that row, as `0.49` finds "heed".
   - Seen: "No results", though `16.4` finds it. All 23 times that end in 0 fail. Nor are `outlier`, `doubted` or `none` found, though the cells show them.

### For the owner to decide

README.md names each of these, or the rule behind it.

- **Should doubted measurements have a say in which are outliers?** Accept Tom's "who'd" with 8 formants, and "suit" and "boot" with 5. The two wrong ones are doubted, but it's the right one (312 and 868 Hz) that's ringed and left out. The meter says "Tom's u usually has F1 near 645 Hz", and the summary has no figures for u.
- **Should a wild F2 near the ends be marked?** Accept Tom's "hawed" with 6 formants. It's counted, with no doubt and an F2 of 869 Hz, but its F2 at 10% is 2610, against 866 with 8 formants. At their midpoints, ten more words are over 20% off like that with two formants too few or too many, and none with just one.
- **Short vowels** are read further in than 10% and 90%, unmarked, as in Tom's "soot". This is README.md's open question.
- **Two tabs** that accept 50 ms apart or less lose one of the two, with no notice. At 100 ms, both were kept.
- **Damage to what's saved.** A figure that's edited by hand is believed. Cutting the last 40 bytes off a full notebook leaves none of its 174 loaded. The page says so, and keeps the text.

### What else I tried

- Every frame of all 180 words, with 3 to 12 formants. With the speaker's own number, each pitch that's over 8% from the synthesizer's is doubted.
- Both CSVs and the summary on 14 random notebooks of real readings, against a model in Python of the outliers, means, SDs, z-scores and F2 near the ends. Every cell agreed. The chart's file had no bad number in either scale.
- Sorting and filtering, each outlier's button at three zooms, zoom and sharpness against what's saved, and drags that end outside the scope or the overview.
- Start over, Undo, Redo and reloads, a second tab, storage that's really full, keys in fields and dialogs, and a phone's width in the dark theme.
- Ten slips in a scratch copy, to see what the claims permit. Five still proved: a wrong sum behind a mean, another behind an SD, z-scores from medians that take in left-out measurements, outliers dropped before the report, and Remove given the wrong word. The program has none of them, and README.md now says that those parts are only tested.

## 2027-01-09, a second review, at 097597a

I drove the built page in Chromium, looking where the first review didn't. The code hasn't changed since then, so its four bugs are still open. There are two more, each of which needs an uncommon setting. Nothing broke SPEC.md's three rules.

### Bugs, worst first

1. **In a dark high-contrast theme, the spectrogram can't be seen at all.**
   - Input: open the page with `forced-colors: active` and `prefers-color-scheme: dark`, as Windows' dark contrast themes set them. I emulated both in Chromium's developer tools.
   - Right: the bands show. SPEC.md has students measure by them, and README.md's first step is to check that the dots sit on them.
   - Seen: the lane is solid black in either sharpness, with only the tracker's dots and the flags on it. The waveform is nearly black on black, and the labels lose their boundaries. On Everyone in Hertz, the three speakers' keys are all white, so the chart's colors stand for nobody.
2. **Once the notice of a failed save is dismissed, later saves fail without a word.**
   - Input: accept "heed", and fill the site's localStorage. Accept "hid", and press Dismiss on "Your changes couldn't be saved on this device". Accept "head", wait 35 s, press Measure the rest, and reload.
   - Right: the page says that those didn't save either. README.md says "If a save fails, the page says so", and the first notice spoke only of changes that had been made already.
   - Seen: "Accepted", "Measured 55 vowels" and "58 of 58", with no sign of trouble. The reload asks nothing, and leaves 1 of 58. If the notice isn't dismissed, it stays up.

### For the owner to decide

- **Should the meter go quiet while the window is still on a flag?** Measure the rest, go to Tom's "fish", and press → until the warning stops, at 49.18 s. The window still takes in the squeak, and F1 is 510 Hz, where the synthesizer made 409 and the next frame reads 418. Replace, and it's counted with no mark. Tom's ɪ goes from an F1 of 397 with an SD of 15, to 419 with an SD of 52. It's within README.md's 30%.
- **Should one band that's read as two formants be doubted?** Measure the rest, and replace Tom's "bought" at 28.38 s with 6 formants. F1 and F2 are 728 and 753 Hz, against 506 and 971 with 8. The word has ten flags, but the reading is counted with no mark, and the F1 SD of his ɔ goes from 8 to 63.
- **Should Space press a button that was last clicked with the mouse?** Help says that it plays or stops. On Everyone, click Measure the rest, Remove and Undo, and press Space to listen. It undoes again, with no notice, and 174 measurements become none. Redo is offered until the next Accept, and after that they're gone.
- **Should the page say when Undo ends?** README.md says that measurements "can be undone", but a reload or another tab's save ends that. Start over, and then accept a word in a second tab, and the old notebook can't be had back. Also, "Remove all 58 measurements?" removed 174, when another tab had added the rest while it was asking. Undo did bring those back.

### What else I tried

- About 5,000 random keys, clicks, drags, wild turns of the wheel, resizes and changes to a full notebook. No way of looking changed what was saved, nothing threw an error, and the CSV was the same after a reload.
- The formants of every frame, with up to two too few or too many, against what the synthesizer was making at that moment. Also the pitch in voiced consonants, and Next flag all the way round.
- A crash after Start over, Remove or Replace, crashes during the recovery, and two tabs opened after one. Each time the latest work came back. Also Back to the page after another tab's save, cleared site data, and storage that throws an error.
- The playhead against the sound's clock, in a hidden tab too, playing to the end, and the sound at the chart's corners.
- Taps and a pinch on a phone, double taps on Accept, double clicks on outliers and the table's words, and windows from 320 to 2560 pixels wide. Near 1056 the meter runs up to 12 pixels into the chart's column, but its buttons still work.
- German and Arabic locales, the table's last page as its rows are undone, scrolling Help by keyboard, and the chart's file with nobody or only Tom normalized.
