import ./samples { dragged_shape, pair_text }

test "a song of tangles reads back exactly" (settings: Settings, seed: u8, beats: [Beats; 3]) {
  var song = Song(settings: settings)
  for i, count in beats {
    expect song.add(dragged_shape(u16(Int(seed) + i), 1), beats: count)
  }

  expect read(write(song)) == song
}

test "a song with any part out of its range is refused" {
  step = "/8~{pair_text}"
  expect read("11_folk_200{step.repeat(16)}")?.steps.size == 16
  expect read("11_folk_200{step.repeat(17)}") is none
  for settings in ["12_folk_200", "0_folk_201", "0_folk_49", "0_jig_120", "0_folk", "0_folk_60_1"] {
    expect read("{settings}{step}") is none
  }

  for last in ["9~{pair_text}", "0~{pair_text}", "4~300x300-1c360", "4", ""] {
    expect read("0_folk_60{step}/{last}") is none
  }
}
