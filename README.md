# Vowel Lab

A phonetics lab in a web page. It synthesizes three and a quarter minutes of a man, a woman and a child reading 180 labeled words. You measure each vowel's pitch and formants on a spectrogram, and build a vowel chart.

    stet run --watch    # serves it at http://127.0.0.1:8080
    stet release        # writes the site to site/dist

It's written in Stet, whose pages are experimental. It has been tried only in Chromium.

## Using it

1. Click a vowel where its dark bands are steady, or drag the teal window there. Check that the colored dots sit on the bands, and press **Accept**.
2. Drag, pinch or Ctrl-scroll to move and zoom. **Sharp timing** shows the voice's pulses, and **Sharp frequency** its harmonics.
3. An orange flag marks a sudden jump in a track. Move the window clear of it, or fit another number of formants.
4. **Measure the rest** takes the chart's remaining vowels at their midpoints, unchecked. Click a ringed outlier to return to its moment and see what went wrong. The recording has squeaks, creaks, whispers, clipped vowels and misread words to find.
5. Click an empty part of the chart to hear the vowel there.

Measurements stay in the browser, can be undone, and download as CSV. **Help** has a short lesson and the keys.

## The rules that it keeps

**Silent and unvoiced stretches never get a pitch.**
- Proved, of the function that finds every pitch: it gives none unless each sample of its 40 ms window is in a sound of that word that's labeled as voiced, and none if the window is silent. A whispered vowel is measured with no pitch.
- Only tested: the level that counts as silence, that the labels agree with the synthesized sound, that the pitch track is drawn in the right place, and that a voiced vowel does get its true pitch.

**A measurement uses only samples inside the vowel's labeled boundaries, and a vowel that's too short is refused.**
- Proved: two recordings that agree inside a vowel give the same measurement or the same refusal, whatever is outside it. A vowel is refused as too short exactly when it's under 50 ms. Every measurement's window lies inside the boundaries that are saved with it, which is also checked when it's loaded.
- Only tested: that every other vowel in the recording can be measured, and how accurately. At the midpoint of each plain vowel, F1 to F3 are within 0.3 of the speaker's pitch of what the synthesizer was given, which is about 35 Hz for the man and 75 Hz for the child.

**Zoom and sharpness never change a saved measurement.**
- Checked by the compiler: the functions that zoom or set the sharpness, and all of the toolbar, can't write to storage. Nothing else in the page can either, except through accept, measure the rest, remove, start over, undo and redo. The function that measures isn't given the zoom or the sharpness.
- Only tested: that the keys for zoom and sharpness set off none of those six.

Also proved:
- Accepting or removing one word's measurement leaves the others alone, and filling in the rest replaces none.
- Each measurement becomes one point for the chart, and the chart's ranges include every point. Drawing them is only tested.
- The view never leaves the recording.
- A value that halves or doubles counts as a jump, and a change of up to 10% doesn't. Finding the jumps along a track is only tested.

The outliers, the pictures, the table and the CSV are only tested. Page tests read them back, and compare them with what the synthesizer was given or with made-up measurements. No test listens to the playback, and the Ctrl-scroll zoom has none, since the test browser can't send it.

## What the brief left open

- A jump is a change between neighboring frames, 10 ms apart, of over 25% in pitch, 30% in F1, 20% in F2 or 15% in F3.
- An outlier is over 30% in F1 or 20% in F2 from the median of that speaker's vowel. Until there are three measurements of it, the textbook value stands in: Peterson and Barney's average for men, scaled up for the woman and the child.
- A flagged reading gets a warning, but can be accepted, since the student is the judge. A vowel is also refused where three formants can't be found.
- A word has at most one measurement. The labels can't be edited.

## The code

| In site/src | |
|-|-|
| speech/ | The script, its labels and the synthesizer |
| analysis/ | Pitch, formants, tracks, jumps and measuring |
| results/ | The notebook of measurements, outliers and the CSV |
| picture/ | The sums behind each drawing |
| state/ | The vars, and what changes them |
| views/ | The markup, and most of the page tests |

The first four have no vars or views. To check it all, run `stet prove --thorough` and `stet test --thorough --scripts`, which needs Chromium.

It uses Stet's look, data_table, gestures, undo, icons, dialog, toasts, tabs, tooltips and shortcuts. It leaves out three parts that might have fit. extra/zoomable scales a finished picture both ways, but here only time zooms, and the spectrogram is worked out again. widgets/range_slider has thumbs that never overlap, which is too coarse for a tenth of a second in three minutes. With extra/panes there would be little to gain, since the chart has a fixed shape and moves under the scope on a narrow screen.
