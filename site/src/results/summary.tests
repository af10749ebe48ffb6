import ../speech/script
import ./columns { lines_of }
import ./made_up { judged_midpoints, made_up }
import ./vowel_space

test "at everyone's midpoints, the summary leaves out the squeaks and the misread words" {
  set_time_limit(120s)
  full = judged_midpoints(script.word_count)
  all = rows(full, Speaker.all)
  expect all.sum(row => row.n) == 165 and all.sum(row => row.left_out) == 9
  expect all.map(row => "{row.speaker} {row.vowel}") == ["Tom", "Ines", "Pip"].flat_map(
    name => "i ɪ ɛ æ ɑ ɔ ʊ u ʌ ɝ".words().list().map(vowel => "{name} {vowel}")
  )

  for line in [
    "Tom,i,6,0,282,16,2251,50,2969,15,6,120,4",
    "Tom,ɪ,4,1,397,15,2016,13,2534,40,4,120,5",
    "Tom,ɛ,4,2,532,24,1853,65,2482,23,4,118,2",
    "Tom,ɑ,6,0,728,26,1104,26,2449,28,5,118,4",
    "Pip,i,6,0,380,13,3058,75,3993,72,5,243,8",
  ] {
    expect lines_of(to_csv(full)).has(line)
  }
}

test "a mean of nothing, or an SD of one, is blank" {
  found = lines_of(to_csv(judged_midpoints(10)))
  expect found.size == 10
  expect [found[0], found[2], found[4]] == [
    "Tom,i,1,0,305,,2209,,2959,,1,114,", "Tom,ɛ,0,1,,,,,,,0,,", "Tom,ɑ,1,0,749,,1076,,2457,,0,,",
  ]
}

test "only measured vowels have rows, in the chart's order and not the recording's" {
  entries = [
    made_up(:tom, "heard", 490, 1350), made_up(:tom, "seat", 270, 2290),
    made_up(:pip, "hid", 520, 2650),
  ]
  judged = counting.judge(vowel_space.tokens(entries), _ => [])
  expect rows(judged, Speaker.all).map(row => row.speaker + row.vowel) == ["Tomi", "Tomɝ", "Pipɪ"]
  expect rows(judged, [:ines]).is_empty()
}

expect to_csv([])
  == "\u{feff}speaker,vowel,n,left_out,f1_mean,f1_sd,f2_mean,f2_sd,f3_mean,f3_sd,pitch_n,pitch_mean,pitch_sd\r\n"
