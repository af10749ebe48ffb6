// A phonetics lab in a page: measure the vowels in a recording, and build a vowel chart.
import widgets/tooltips
import ./views/overview { Overview }
import ./views/scope { Scope }
import ./views/toolbar { Toolbar }

view Page() {
  <div class="lab">
    <header class="masthead">
      <h1>"Vowel Lab"</h1>
      <p>"Find the dark bands in each vowel, measure them, and watch the chart take shape."</p>
    </header>
    <Overview/>
    <main>
      <section class="recording" aria-label="Recording">
        <Toolbar/>
        <Scope/>
      </section>
    </main>
    <tooltips.Tooltips/>
  </div>
}
