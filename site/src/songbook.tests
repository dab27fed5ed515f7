import ../../share/music { Melody }

test "every tune can be saved as it is" {
  for tune in tunes { expect not (Melody.read(tune.hand, tune.notes) fails _) }
}
