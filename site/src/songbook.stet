// Well-known openings for a teacher to start from, roughly from easy to hard.
import ../../src/planning { Tune }

pub const tunes: List<Tune> = [
  Tune { title: "Ode to Joy", notes: "E4 E4 F4 G4 G4 F4 E4 D4 C4 C4 D4 E4 E4 D4 D4" },
  Tune { title: "Frère Jacques", notes: "C4 D4 E4 C4 E4 F4 G4 G4 A4 G4 F4 E4 C4 C4 G3 C4" },
  Tune { title: "D major scale", notes: "D4 E4 F#4 G4 A4 B4 C#5 D5" },
  Tune { title: "B flat major scale", hand: :left, notes: "Bb2-3 C3 D3 Eb3-4 F3 G3 A3 Bb3" },
  Tune { title: "Minuet in G", notes: "D5 G4 A4 B4 C5 D5 G4 G4 E5 C5 D5 E5 F#5 G5 G4 G4" },
  Tune {
    title: "Greensleeves",
    notes: "A4 C5 D5 E5 F5 E5 D5 B4 G4 A4 B4 C5 A4 A4 G#4 A4 B4 G#4 E4",
  },
  Tune { title: "Pachelbel's bass", hand: :left, notes: "D3 A2 B2 F#2 G2 D2 G2 A2" },
  Tune { title: "Für Elise", notes: "E5 D#5 E5 D#5 E5 B4 D5 C5 A4 / C4 E4 A4 B4 / E4 G#4 B4 C5" },
  Tune {
    title: "Boogie bass",
    hand: :left,
    notes: "C3 E3 G3 A3 Bb3 A3 G3 E3 F3 A3 C4 D4 Eb4 D4 C4 A3",
  },
  Tune {
    title: "The Entertainer",
    notes: "D4 D#4 E4 C5 E4 C5 E4 C5 C5 D5 D#5 E5 C5 D5 E5 B4 D5 C5",
  },
]
