import ../analysis/ends
import ../speech/script
import ../speech/synthesis
import ./columns { pick, rows_of }
import ./made_up { judged_midpoints, made_up }
import ./sheet

fn csv_of(judged: [Judged]) -> Text {
  samples = synthesis.recording()
  sheet.to_csv(judged, entry => ends.ends_of(samples, entry))
}

test z_text {
  -1.366 => "-1.37"
  1.5    => "1.50"
  -0.004 => "0.00"
  -0.0   => "0.00"
  -0.006 => "-0.01"
}

test "at everyone's midpoints, each row has its z-scores by its own speaker's means" {
  set_time_limit(120s)
  full = judged_midpoints(script.word_count)
  norm = outcome(full, :tom).norm() else panic("Tom has every vowel")
  expect [norm.mean.f1, norm.sd.f1, norm.mean.f2, norm.sd.f2].map(figure => figure.to_fixed(2))
    == ["508.52", "148.91", "1423.23", "507.86"]

  file = csv_of(full)
  for line in [
    "Tom,heed,i,0.49,294,114,305,2209,2959,no,8,,yes,-1.37,1.55,2222,2158",
    "Tom,head,ɛ,2.52,393,115,1125,1776,2543,yes,8,f1,no,4.14,0.69,1789,1775",
    "Tom,hod,ɑ,4.69,392,60,749,1076,2457,no,8,pitch,yes,1.61,-0.68,1089,1135",
    "Ines,heed,i,66.00,305,189,355,2668,3543,no,7,,yes,-1.45,1.77,2711,2625",
    "Pip,heed,i,130.90,321,240,399,3010,4051,no,6,,yes,-1.43,1.68,3008,2959",
  ] {
    expect file.lines().has(line)
  }

  expect file.lines()
    .any(line => line.starts_with("Ines,bird,") and line.ends_with("yes,-0.14,0.00,1569,1672"))
}

test "a vowel whose only measurement is left out is missing" {
  first_ten = judged_midpoints(10)
  expect outcome(first_ten, :tom) == :blocked(:lacks([:dress]))
  expect outcome(first_ten, :pip) == :blocked(:lacks(Vowel.all))
  expect rows_of(csv_of(first_ten)).all(row => pick(row, ["f1_z", "f2_z"]) == ["", ""])
}

test "a speaker whose vowels all have the same mean F1, or F2, can't be normalized" {
  is_f1 = each(true, false)

  // These rounds have no clipped vowel. The mean is a number of thirds, which a float can't hold.
  base = each(900..910)
  entries = [0, 2, 3].flat_map(round => script.words[10 * round..10 * round + 10].map(word => {
    same = base + if round == 0 { 1 } else { 0 }
    varied = 500 + 100 * Int(word.syllable.vowel)
    (f1, f2) = if is_f1 { (same, varied) } else { (varied, same) }
    made_up(:tom, word.syllable.spelling, f1, f2)
  }))

  expect outcome(counting.judge(vowel_space.tokens(entries), _ => []), :tom) == :blocked(:no_spread)
}
