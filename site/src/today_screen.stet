// The first screen.
import icons { Icon }
import ../../src/account
import ./layout { Shell }

view TodayScreen() at "/" in Shell {
  live me = await Server.account.me()

  <title>"Today"</title>
  <main class="flow">
    <h1>"Welcome, {@me.name}"</h1>
    if @me.role is :pupil and @me.reach is none {
      <div class="empty">
        <Icon name={icons.hand}/>
        <p>"You can play as soon as your teacher has recorded how far your hand reaches."</p>
      </div>
    }
  </main>
}
