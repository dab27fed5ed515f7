// A month of puzzles. Pupils look back at their results here, and the teacher plans ahead.
import icons { Icon }
import locale
import time { Date }
import ../../src/account
import ../../src/calendar { Listing, Square }
import ./layout { Shell }
import ./scores { Stars }

view CalendarScreen(around: Date? = none) at "/calendar" in Shell {
  live me = await Server.account.me()
  live month = await Server.calendar.month(around)
  live first_column = time.days_between(@month.first.monday(), @month.first) + 1

  <title>"Calendar"</title>
  <main class="flow">
    <header>
      <h1>{locale.date(@month.first, :month_and_year)}</h1>
      <div class="row">
        if @month.first.plus_months(-1) is some(before) {
          <a class="button ghost icon" href="/calendar?around={before}" aria-label="Previous month">
            <Icon name={icons.chevron_left}/>
          </a>
        }
        if @month.first.plus_months(1) is some(after) {
          <a class="button ghost icon" href="/calendar?around={after}" aria-label="Next month">
            <Icon name={icons.chevron_right}/>
          </a>
        }
      </div>
    </header>
    <div>
      <div class="weekdays wide-only" aria-hidden="true">
        for name in ["Mon", "Tue", "Wed", "Thu", "Fri", "Sat", "Sun"] { <span>{name}</span> }
      </div>
      <ol class="month" data-first-column="{@first_column}" style.--first-column="{@first_column}">
        for square in @month.squares {
          <DaySquare square={square} today={@month.today} is_teacher={@me.role is :teacher}/>
        }
      </ol>
    </div>
    if @month.squares.all(square => square.puzzle is none) {
      <p class="muted">"There are no puzzles to show for this month."</p>
    }
  </main>
}

view DaySquare(square: Square, today: Date, is_teacher: Bool) {
  live date = square.date

  <li class.today={@date == today}>
    if square.puzzle is some(puzzle) {
      <a class="square set" href="/days/{@date}">
        <DayNumber date={@date}/>
        <span class="title">{puzzle.title}</span>
        <span class="detail">
          if is_teacher { <EntryCount puzzle={puzzle}/> } else { <OwnProgress puzzle={puzzle}/> }
        </span>
      </a>
    } else if is_teacher and @date >= today {
      <a
        class="square free"
        href="/plan/{@date}"
        aria-label="Add a melody for {locale.date(@date)}"
      >
        <DayNumber date={@date}/>
        <span class="add"><Icon name={icons.plus}/>"Add"</span>
      </a>
    } else {
      <div class="square blank"><DayNumber date={@date}/></div>
    }
  </li>
}

view DayNumber(date: Date) {
  <span class="when">
    <span class="narrow-only">{locale.date(date, :short_weekday)}</span>
    <span class="day-number">"{date.day}"</span>
  </span>
}

view EntryCount(puzzle: Listing) {
  if puzzle.phase is :upcoming {
    "Planned"
  } else {
    "{puzzle.entry_count.with_noun("entry", "entries")}"
  }
}

view OwnProgress(puzzle: Listing) {
  if puzzle.stars is some(stars) {
    <Stars stars={stars}/>
  } else if puzzle.has_handed_in {
    <span class="badge success">"Handed in"</span>
  } else if puzzle.phase is :open {
    <span class="badge primary">"Play now"</span>
  } else {
    "Missed"
  }
}
