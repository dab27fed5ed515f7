// One day's puzzle. What's shown depends on whether the day is over, and on who is looking.
import icons { Icon }
import locale
import time { Date }
import widgets/relative_time { RelativeTime }
import ../../src/account { Me }
import ../../src/days { Day, OpenDay, Shown }
import ../../src/results { Latest }
import ./layout { Shell }
import ./outcome { OutcomeView }
import ./play { Play }
import ./preview { Preview }
import ./reminders { Reminders }
import ./trying { TryView }

view TodayScreen() at "/" in Shell {
  live me = await Server.account.me()
  live day = await Server.days.show(none)
  live open_days = await Server.days.all_open()
  live latest = await Server.results.latest()

  <title>"Today"</title>
  <main class="flow">
    <DayHeader day={@day}/>
    if @me.role is :teacher { <Reminders today={@day.today}/> }
    for other in @open_days if other.date != @day.date { <AlsoOpen day={other}/> }
    if @latest is some(last) { <LatestResults latest={last}/> }
    <Unmarked me={@me} day={@day} key={@day.date}/>
  </main>
}

view DayScreen(date: Date, pupil: Text? = none, trying: Bool = false) at "/days/{date}" in Shell {
  live me = await Server.account.me()
  live day = await Server.days.show(date)
  live outcome = await Server.results.of_day(date, pupil)

  <title>{@day.puzzle?.title else locale.date(date)}</title>
  <main class="flow" id="day">
    <DayHeader day={@day}/>
    if @outcome is some(outcome) and @day.puzzle is some(puzzle) {
      // There's no review while the day's fingerings are hidden, and so no try either.
      if trying and @me.reach is not none and outcome.review is some(review) {
        <TryView
          date={date}
          melody={puzzle.melody}
          entry={@day.entry}
          reviewed={review.pupil_id}
          key={(puzzle.melody, @day.entry)}
        />
      } else {
        <OutcomeView me={@me} date={date} melody={puzzle.melody} outcome={outcome}/>
      }
    } else {
      <Unmarked me={@me} day={@day} key={date}/>
    }
  </main>
}

// A day whose results aren't on the screen.
view Unmarked(me: Me, day: Day) {
  match day.puzzle {
    none => <NoMelody me={me} day={day}/>
    some(puzzle) => {
      if puzzle.phase is :over {
        <p class="empty">"This day is over, and its entries are locked."</p>
      } else if me.reach is some(reach) {
        // If the teacher changes the melody, the pupil starts afresh.
        <Play
          date={day.date}
          is_today={day.date == day.today}
          puzzle={puzzle}
          reach={reach}
          entry={day.entry}
          key={puzzle.melody}
        />
      } else {
        <Preview date={day.date} puzzle={puzzle}/>
      }
    }
  }
}

view AlsoOpen(day: OpenDay) {
  <a class="news also-open" href="/days/{day.date}">
    <Icon name={icons.clock}/>
    <span>"“{day.title}”, for {locale.date(day.date)}, is still open."</span>
    <strong>"Go to it"</strong>
  </a>
}

view LatestResults(latest: Latest) {
  <a class="news" href="/days/{latest.date}" aria-label="See the results for {latest.title}">
    <Icon name={icons.award}/>
    <span>
      match latest.stars {
        some(stars) => "You earned {stars.with_noun("star", "stars")} for “{latest.title}”."
        none => "“{latest.title}” has been marked."
      }
    </span>
    <strong>"See results"</strong>
  </a>
}

view DayHeader(day: Day) {
  <header>
    <hgroup>
      <p class="eyebrow">
        if day.date == day.today { "Today, " }
        {locale.date(day.date, :full)}
      </p>
      <h1>{day.puzzle?.title else "No melody"}</h1>
    </hgroup>
    <div class="row">
      if day.puzzle is some(puzzle) {
        <span class="badge">{puzzle.melody.hand.label}</span>
        <Deadline puzzle={puzzle}/>
      }
      if day.date.plus_days(-1) is some(before) {
        <a class="button ghost icon" href="/days/{before}" aria-label="The day before">
          <Icon name={icons.chevron_left}/>
        </a>
      }
      if day.date.plus_days(1) is some(after) {
        <a class="button ghost icon" href="/days/{after}" aria-label="The day after">
          <Icon name={icons.chevron_right}/>
        </a>
      }
    </div>
  </header>
}

view Deadline(puzzle: Shown) {
  match puzzle.phase {
    :upcoming => <span class="badge"><Icon name={icons.eye_off}/>"Hidden from pupils"</span>
    :open => <span class="badge primary">
      <Icon name={icons.clock}/><span>"Locks "<RelativeTime at={puzzle.closes}/></span>
    </span>
    :over => <span class="badge"><Icon name={icons.lock}/>"Over"</span>
  }
}

view NoMelody(me: Me, day: Day) {
  <div class="empty">
    <Icon name={icons.music}/>
    if day.date < day.today {
      <p>"There was no puzzle on this day."</p>
    } else if me.role is :teacher {
      <p>"Your pupils have nothing to play on this day yet."</p>
      <a class="button primary" href="/plan/{day.date}">"Enter a melody"</a>
    } else if day.date == day.today {
      <p>"Your teacher hasn't set today's melody yet. It will appear here by itself."</p>
    } else {
      <p>"No peeking! Each melody appears on its own day."</p>
    }
  </div>
}
