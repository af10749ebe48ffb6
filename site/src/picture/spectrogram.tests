import math { tau }
import ../speech/span { seconds }

// This shows the tenth of a second from sample 1,600.
const closeup = Viewport(1600, 1600)

fn is_dark(image: [u8], sharpness: Sharpness, at: Int, hertz: Int) -> Bool {
  row = sharpness.rows() - 1 - hertz * sharpness.rows() / top_hertz
  column = (at - 1600) * sharpness.columns / 1600
  image[4 * (row * sharpness.columns + column) + 3] > 85
}

test "only sharp frequency separates two tones that are 120 Hz apart" {
  tones = List.filled_by(4800, i => {
    0.1 * ((tau * 2000.0 * seconds(i)).cos() + (tau * 2120.0 * seconds(i)).cos())
  })

  sharpness = each(Sharpness.all)
  image = pixels(tones, closeup, sharpness)
  expect is_dark(image, sharpness, 2400, 2000) and is_dark(image, sharpness, 2400, 2120)
  expect not is_dark(image, sharpness, 2400, 1000) and not is_dark(image, sharpness, 2400, 3000)
  expect is_dark(image, sharpness, 2400, 2060) == (sharpness == :timing)
}

test "only sharp timing separates two clicks that are 8 ms apart" {
  clicks = List.filled_by(4800, i => if i == 2000 or i == 2128 { 2.0 } else { 0.0 })
  sharpness = each(Sharpness.all)
  image = pixels(clicks, closeup, sharpness)
  expect is_dark(image, sharpness, 2000, 3000) and is_dark(image, sharpness, 2128, 3000)
  expect not is_dark(image, sharpness, 2800, 3000)
  expect is_dark(image, sharpness, 2064, 3000) == (sharpness == :frequency)
}
