// The melodies that tests in several files use.

pub const arpeggio = "C4 E4 G4 C5"
pub const c_major_scale = "C4 D4 E4 F4 G4 A4 B4 C5"

// For the left hand.
pub const b_flat_scale = "Bb2-3 C3 D3 Eb3-4 F3 G3 A3 Bb3"

pub const fur_elise = "E5 D#5 E5 D#5 E5 B4 D5 C5 A4 / C4 E4 A4 B4 / E4 G#4 B4 C5"

// This has as many notes, breaks and given fingers as a melody can.
pub const fullest_melody: Text = "F#4-1 / ".repeat(23) + "G4"

// This has the longest staff, with the highest and lowest notes, and the longest bill.
pub const longest_melody: Text = "F#3 / C6 / ".repeat(11) + "F#3 / C6"
