fn vertical(place: Place, mtf50: Mtf50 = 2000) -> Reading {
  Reading { place, direction: :vertical, mtf50 }
}

fn horizontal(place: Place) -> Reading { Reading { place, direction: :horizontal, mtf50: 900 } }

test "a place with several edges in one direction is judged by its softest" {
  readings = [
    vertical(:top_left, 2000),
    horizontal(:top_left),
    vertical(:center),
    vertical(:top_left, 1800),
    vertical(:top_left, 1900),
  ]
  expect softest_of_each(readings)
    == [vertical(:top_left, 1800), horizontal(:top_left), vertical(:center)]
}

test "the frame is covered only by all five places in one direction" {
  expect not covers_frame([])
  expect covers_frame(Place.all.map(place => vertical(place)))
  expect covers_frame(Place.all.map(horizontal))

  odd = each(Place.all)
  mixed = Place.all.map(place => if place == odd { horizontal(place) } else { vertical(place) })
  expect not covers_frame(mixed)
}
