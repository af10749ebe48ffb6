// A short lesson, and the list of keys.
import widgets/dialog
import widgets/shortcuts
import ../analysis/measurement { shortest_vowel_ms }
import ../state/commands

pub view Help() {
  <dialog.Dialog class="help" aria-label="How to measure a vowel" on.close={commands.close_help()}>
    <header>
      <h2>"How to measure a vowel"</h2>
      <button on.click={commands.close_help()}>"Close"</button>
    </header>
    <div class="lesson">
      <p>
        <b>"Formants"</b>
        " are the mouth’s resonances, and show as dark bands. The lowest, F1, rises as the jaw opens. The next, F2, rises as the tongue moves forward. Those two are enough to place a vowel on the chart."
      </p>
      <p>
        <b>"Sharp timing"</b>
        " shows each pulse of the voice as an upright stripe, and makes the bands easy to see. "
        <b>"Sharp frequency"</b>
        " shows the harmonics of the pitch instead. Neither one changes a measurement."
      </p>
      <p>
        <b>"To measure,"</b>
        " click a vowel where its bands are steady, check that the dots sit on them, and accept. The window never leaves the vowel’s label, and a vowel under {shortest_vowel_ms} ms is refused."
      </p>
      <p>
        <b>"A flag"</b>
        " marks a jump that’s too sudden for a tongue or a voice. Move the window away from it, or fit another number of formants."
      </p>
      <p>
        <b>"A doubted figure"</b>
        " is far from what’s usual in its word, with or without a flag. You can accept it, and it stays marked in the table and the CSV."
      </p>
      <p>
        <b>"F2 at 10% and at 90%"</b>
        " of the way through a vowel show, in hertz, how F2 bends toward the consonant on each side. They’re unchecked, and in a short vowel they’re read a little further in, to keep the window inside it."
      </p>
      <p>
        <b>"The summary"</b>
        " averages each vowel. One squeak would spoil an average, so it leaves out the outliers and any measurement with a doubted formant, and their dots are hollow. A doubted or missing pitch is left out by itself. SD, the standard deviation, says how much the rest vary."
      </p>
      <p>
        <b>"Normalized"</b>
        " puts the speakers on one scale, since a smaller mouth raises every formant. A z-score of 0 is the middle of that speaker’s own ten vowels, and 1 is one SD above it. A speaker needs a counted measurement of every vowel first."
      </p>
      <p>
        <b>"An ellipse"</b>
        " shows a vowel’s spread, two SDs out from its mean, once three measurements count. Everyone has them only when normalized."
      </p>
      <p>
        <b>"For your lab report,"</b>
        " Download chart gives the chart as a picture, Download summary the averages, and Download CSV every measurement with its z-scores."
      </p>
      <p>
        <b>"This session didn’t go perfectly."</b>
        " A chair squeaks, voices creak, and each speaker whispers one word and misreads another. Can you find them all?"
      </p>
      <p class="muted">
        "Drag the picture to move along it. Pinch, or turn the wheel with Ctrl held, to zoom. Click an empty part of the chart to hear the vowel that belongs there."
      </p>
      <p class="muted">
        "Without a mouse, Tab to the spectrogram and move a ruler with ↑ and ↓, or Tab to the chart and hear it with the arrow keys."
      </p>
    </div>
    <shortcuts.Sheet commands={commands.all}/>
  </dialog.Dialog>
}
