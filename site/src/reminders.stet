// What the teacher still has to do, for the top of her first screen.
import icons { Icon }
import locale
import time { Date }
import ../../src/days
import ../../src/people
import ../../src/studio

pub view Reminders(today: Date) {
  var device_offset = locale.utc_offset(Clock.now())
  live tomorrow = today.plus_days(1) else today
  live settings = Server.studio.settings()
  live everyone = Server.people.list()
  live next_day = Server.days.show(@tomorrow)

  <ul class="reminders">
    if @settings?.zone_name == "UTC" and @device_offset != 0s {
      <Reminder href="/scoring" action="Set the time zone">
        "Days now end at midnight UTC, which isn't your midnight."
      </Reminder>
    }
    if @everyone is some(accounts) {
      pupils = accounts.filter(person => person.role is :pupil and not person.is_disabled)
      waiting = pupils.count(person => person.reach is none)
      if pupils.is_empty() {
        <Reminder href="/pupils" action="Invite pupils">"The studio has no pupils yet."</Reminder>
      } else if waiting > 0 {
        <Reminder href="/pupils" action="Record a reach">
          "{waiting.with_noun("pupil is", "pupils are")} waiting to be measured."
        </Reminder>
      }
    }
    if @next_day is some(day) and day.puzzle is none {
      <Reminder href="/plan/{@tomorrow}" action="Plan tomorrow">
        "Tomorrow has no melody yet."
      </Reminder>
    }
  </ul>
}

view Reminder(href: Href, action: Str, children: view()) {
  <li><Icon name={icons.bell}/><span>children()</span><a href={href}>{action}</a></li>
}
