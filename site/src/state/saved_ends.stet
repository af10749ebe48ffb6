// F2 near the ends of each saved measurement's vowel. The table sorts by it, so it needs them all.
import ../analysis/ends { Ends }
import ../analysis/measurement { Measurement }
import ./recording
import ./saved

// Reading a full notebook's again would slow each change to it. The key is the whole measurement,
// and the recording never changes, so nothing here can be out of date.
var earlier = Map<Measurement, Ends>()

pub live by_entry = Map.of(saved.in_order, entry => {
  (entry, @earlier.get(entry) else ends.ends_of(recording.samples, entry))
})

task remember {
  restart on @by_entry

  @earlier = @by_entry
}
