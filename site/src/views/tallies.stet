// The day's applause and water.
import ../rules/bucket
import ../rules/helpers
import ../rules/units { ticks_per_second }
import ../session
import ../words

pub view Tallies() {
  <div class="tallies"><Applause/><Water/><Volunteers/></div>
}

view Applause() {
  <section>
    <h2>"Applause"</h2>
    <p id="applause" class="figure">{session.today.applause().with_commas()}</p>
    <p id="onlookers">
      {session.running.onlookers().with_noun("onlooker", "onlookers")}
      if session.today.sky.has_rainbow() { " × 2" }
    </p>
  </section>
}

view Water() {
  live percent = 100 * session.today.bucket.water / bucket.capacity

  <section class="bucket">
    <div class="level" style.height="{@percent}%"></div>
    <h2>"Bucket"</h2>
    <p id="water" class="figure">{words.water(session.today.bucket.water)}</p>
    <p id="refill">"+{words.water(session.running.refill() * ticks_per_second)} a second"</p>
  </section>
}

view Volunteers() {
  live willing = helpers.volunteers(session.today.applause())

  if session.skill.knows(:pupil) {
    <p id="volunteers">
      "{session.today.crew.size} of {@willing.with_noun("volunteer", "volunteers")} helping."
      if helpers.volunteer_applause.get(@willing) is some(next) {
        " Next at {next.with_commas()} applause."
      }
    </p>
  }
}
