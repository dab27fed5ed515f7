// Fingers, and how far apart a pupil can comfortably put them. Distances are in half steps.

// Pianists number the fingers of either hand from the thumb.
pub type Finger = Int where 1 <= it <= 5, "Fingers are numbered from 1 to 5."

pub const thumb = 1
pub const little_finger = 5

pub type Gap = Int where 1 <= it <= 12, "Choose from 1 to 12 half steps."
pub type Span = Int where 4 <= it <= 16, "Choose from 4 to 16 half steps."

// `span` is from the thumb to the little finger. It's usually less than the gaps add up to, since
// a hand can't open them all at once.
pub data Reach { one_two: Gap, two_three: Gap, three_four: Gap, four_five: Gap, span: Span }
  where one_two <= span and two_three <= span and three_four <= span and four_five <= span,
    "The whole hand has to reach at least as far as any two of its fingers."

// What a teacher can start from. The large hand is close to Parncutt's figures for an adult (1997).
pub table HandSize | label: Str | reach: Reach {
  small            | "Small"    | Reach { one_two: 4, two_three: 2, three_four: 2, four_five: 2, span: 7 }
  medium           | "Medium"   | Reach { one_two: 6, two_three: 3, three_four: 2, four_five: 2, span: 10 }
  large            | "Large"    | Reach { one_two: 8, two_three: 3, three_four: 2, four_five: 3, span: 13 }
}

// How far two fingers reach when they aren't crossed.
pub fn Reach.between(self, a: Finger, b: Finger) -> Int {
  claim 0 <= result <= @span
  claim (result == 0) == (a == b)
  claim if max(a, b) - min(a, b) == 4 {
    result == @span
  } else {
    result == min(@gaps()[min(a, b) - 1..max(a, b) - 1].sum(), @span)
  }

  if min(a, b) == thumb and max(a, b) == little_finger { return @span }
  min((@from_thumb(a) - @from_thumb(b)).abs(), @span)
}

// Nobody is charged for a stretch that their teacher recorded as comfortable, or let off a wider
// one.
pub proof fn fingers_reach_what_was_recorded(reach: Reach) {
  claim reach.between(1, 2) == reach.one_two and reach.between(2, 3) == reach.two_three
  claim reach.between(3, 4) == reach.three_four and reach.between(4, 5) == reach.four_five
  claim reach.between(1, 5) == reach.span and reach.between(5, 1) == reach.span
}

spec fn Reach.gaps(self) -> [Int] { [@one_two, @two_three, @three_four, @four_five] }

fn Reach.from_thumb(self, finger: Finger) -> Int {
  match finger {
    1 => 0
    2 => @one_two
    3 => @one_two + @two_three
    4 => @one_two + @two_three + @three_four
    else => @one_two + @two_three + @three_four + @four_five
  }
}

// How far the thumb reaches under a finger, or a finger over the thumb.
pub fn Reach.crossing(self) -> Int {
  claim @one_two <= 2 * result <= @one_two + 1

  (@one_two + 1) / 2
}

test "two fingers reach as far as the gaps between them, but no further than the hand" {
  reach = Reach { one_two: 7, two_three: 3, three_four: 1, four_five: 2, span: 12 }
  expect [reach.between(1, 2), reach.between(1, 3), reach.between(1, 4)] == [7, 10, 11]
  expect [reach.between(5, 2), reach.between(5, 3), reach.between(5, 4)] == [6, 3, 2]
  expect reach.between(1, 5) == 12
  expect reach.crossing() == 4
}
