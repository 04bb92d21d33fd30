// The side that's ripened in each second in which there's a sweep.
fn sweeps(edit sunbeam: Sunbeam, seconds: Int) -> List<(Int, F32)> {
  var seen = List<(Int, F32)>()
  for second in 1..=seconds {
    sunbeam.advance(1)
    if sunbeam.stroke() is some(stroke) { seen.push((second, stroke.to.x.sign())) }
  }

  seen
}

test "the sun ripens each side in turn" {
  var sunbeam = Sunbeam()
  expect sweeps(edit sunbeam, 100) == [(30, -1), (31, -1), (32, -1), (93, 1), (94, 1), (95, 1)]
}

test "the sun keeps out of the way for a minute once it's put off" {
  var sunbeam = Sunbeam()
  sunbeam.put_off()
  expect sweeps(edit sunbeam, 59) == []
}
