import ../../share/music { read_notes }

test "each note is on its own line or space, in either clef" {
  expect read_notes(:right, "C4 E4 F#4 Gb4 B4 F5").map(note => height_on_staff(:right, note))
    == [-6, -4, -3, -2, 0, 4]
  expect read_notes(:left, "G2 D3 A3 C4").map(note => height_on_staff(:left, note)) == [-4, 0, 4, 6]
}

test "a note beyond the staff has a ledger line for each line that it's on or past" {
  expect ledger_lines(each(-5, 0, 5)).is_empty()
  expect ledger_lines(each(-6, -7)) == [-6]
  expect ledger_lines(10) == [6, 8, 10]
}

test "a natural is written only where it cancels a sharp or a flat" {
  notes = read_notes(:right, "D5 D#5 E5 D#5 D4 D5 D5")
  expect [0, 1, 2, 3, 4, 5, 6].map(at => sign_before(notes, at)) == ["", "♯", "", "♯", "", "♮", ""]
}
