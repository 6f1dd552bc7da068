expect choose_notes([60.2, 60.9, 67.0], :chord(0, :major)) == [60, 64, 67]
