// One day's puzzle. What's shown depends on whether the day is over, and on who is looking.
import icons { Icon }
import locale
import time { Date }
import ../../src/account { Me }
import ../../src/days { Day, Shown }
import ./layout { Shell }
import ./play { Play }
import ./preview { Preview }

view TodayScreen() at "/" in Shell {
  live me = await Server.account.me()
  live day = await Server.days.show(none)

  <DayView me={@me} day={@day} key={@day.date}/>
}

view DayScreen(date: Date) at "/days/{date}" in Shell {
  live me = await Server.account.me()
  live day = await Server.days.show(date)

  <DayView me={@me} day={@day} key={date}/>
}

view DayView(me: Me, day: Day) {
  <title>{day.puzzle?.title else locale.date(day.date)}</title>
  <main class="flow">
    <DayHeader day={day}/>
    match day.puzzle {
      none => <NoMelody me={me} day={day}/>
      some(puzzle) => {
        if puzzle.phase is :over {
          <p>"This day is over."</p>
        } else if me.reach is some(reach) {
          <Play date={day.date} puzzle={puzzle} reach={reach} entry={day.entry}/>
        } else {
          <Preview date={day.date} puzzle={puzzle}/>
        }
      }
    }
  </main>
}

view DayHeader(day: Day) {
  <header>
    <hgroup>
      <p class="eyebrow">
        if day.date == day.today { "Today, " }
        {locale.date(day.date, :full)}
      </p>
      <h1>{day.puzzle?.title else "No melody"}</h1>
    </hgroup>
    <div class="row">
      if day.puzzle is some(puzzle) {
        <span class="badge">{puzzle.melody.hand.label}</span>
        <Deadline puzzle={puzzle}/>
      }
      if day.date.plus_days(-1) is some(before) {
        <a class="button ghost icon" href="/days/{before}" aria-label="The day before">
          <Icon name={icons.chevron_left}/>
        </a>
      }
      if day.date.plus_days(1) is some(after) {
        <a class="button ghost icon" href="/days/{after}" aria-label="The day after">
          <Icon name={icons.chevron_right}/>
        </a>
      }
    </div>
  </header>
}

view Deadline(puzzle: Shown) {
  match puzzle.phase {
    :upcoming => <span class="badge"><Icon name={icons.eye_off}/>"Hidden from pupils"</span>
    :open => <span class="badge primary">
      <Icon name={icons.clock}/>"Locks {locale.date_time(puzzle.closes)}"
    </span>
    :over => <span class="badge"><Icon name={icons.lock}/>"Over"</span>
  }
}

view NoMelody(me: Me, day: Day) {
  <div class="empty">
    <Icon name={icons.music}/>
    if day.date < day.today {
      <p>"There was no puzzle on this day."</p>
    } else if me.role is :teacher {
      <p>"Your pupils have nothing to play on this day yet."</p>
      <a class="button primary" href="/plan/{day.date}">"Enter a melody"</a>
    } else if day.date == day.today {
      <p>"Your teacher hasn't set today's melody yet. It will appear here by itself."</p>
    } else {
      <p>"No peeking! Each melody appears on its own day."</p>
    }
  </div>
}
