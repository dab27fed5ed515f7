// A day's puzzle. Whoever holds one that's marked may ask for its cheapest fingering, so no other
// file can mark one, or give a marked one another melody. Keep this file small.
import server/store
import ../share/costs { Costs }
import ../share/music { Melody }
import ../share/reach { Reach }
import ./scoring { Exercise }

// A form shows the message that follows the `where`.
pub type Title = Text
  where not it.is_blank() and it.char_count() <= 60, "Enter a title of up to 60 characters."

// A puzzle has its own copy of what the studio's settings decide, so that changing those can't
// alter a day that has been played.
pub type Puzzle {
  pub title: Title,
  pub readonly melody: Melody,
  pub readonly costs: Costs,
  pub readonly opens: Moment,
  pub readonly closes: Moment,
  pub readonly is_marked: Bool = false,
}

pub Puzzle is store.Row

pub fn Puzzle.new(
  title: Title,
  melody: Melody,
  costs: Costs,
  opens: Moment,
  closes: Moment,
) -> Puzzle {
  claim not result.is_marked

  Puzzle { title, melody, costs, opens, closes }
}

// The only way to a marked puzzle. A claim in main.stet says who may call it.
pub fn Puzzle.marked(self) -> Puzzle {
  claim result.is_marked and result.title == @title and result.melody == @melody
  claim result.costs == @costs and result.opens == @opens and result.closes == @closes

  Puzzle { ..self, is_marked: true }
}

pub fn Puzzle.is_open(self, now: Moment) -> Bool { @opens <= now and not @is_over(now) }

// A day that has been marked stays over, even if the server's clock is set back.
pub fn Puzzle.is_over(self, now: Moment) -> Bool { @is_marked or @closes <= now }

pub fn Puzzle.exercise_for(self, reach: Reach) -> Exercise {
  Exercise { melody: @melody, costs: @costs, reach }
}
