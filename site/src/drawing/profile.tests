test "every pitch is on the sheet, at its slope and to one scale" (pitches: Pitches) {
  drawn = legs(pitches)
  scale = drawn[0].run.hypot(drawn[0].rise) / F64(pitches[0].haul_length)
  expect drawn.size == pitches.size and scale > 0.0
  for i, leg in drawn {
    expect (leg.run.hypot(leg.rise) - scale * F64(pitches[i].haul_length)).abs() < 1e-6
    expect (leg.rise.atan2(leg.run).to_degrees() - F64(pitches[i].slope)).abs() < 1e-6
    expect i == 0 or drawn[i - 1].top() == (leg.x, leg.y)
    for (x, y) in [(leg.x, leg.y), leg.top()] {
      expect 20.0 < x < sheet_width - 20.0 and 20.0 < y < sheet_height - 20.0
    }
  }
}
