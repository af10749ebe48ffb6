import ./made_up { made_up }

fn heed(f1: Int, doubts: List<Quantity>) -> Judged {
  judge(vowel_space.tokens([made_up(:tom, "heed", f1, 2290)]), _ => doubts)[0]
}

test "an outlier or a doubted formant is left out, but a doubted pitch leaves the rest counted" {
  expect heed(270, []).is_counted() and heed(270, [:pitch]).is_counted()
  expect not heed(600, []).is_counted()
  formant = each(Quantity.f1, :f2, :f3)
  expect not heed(270, [formant]).is_counted() and not heed(270, [:pitch, formant]).is_counted()
}

test "a pitch counts only if its measurement does, and it isn't doubted itself" {
  expect heed(270, []).counted_pitch() == 120 and heed(600, []).counted_pitch() is none
  expect heed(270, [each(Quantity.all)]).counted_pitch() is none
}
