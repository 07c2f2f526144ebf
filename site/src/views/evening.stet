// The end of a day: what it earned, what stays, and what tomorrow brings.
import widgets/dialog
import ../keys
import ../open_dialogs
import ../rules/diary
import ../rules/kinds { Kind }
import ../rules/square
import ../session
import ../words
import ./glyph { Glyph }
import ./stamp { Stamp }

pub view Evening() {
  var is_shown = false

  // The wait lets night fall, and keeps a last click at a stone from landing on the button.
  task appear {
    run while not open_dialogs.has(:copybook)

    await sleep(1.5s)
    @is_shown = true
  }

  if @is_shown {
    <dialog.AlertDialog aria-label="Evening" closedby="none" on.close={} on.keydown={press(event)}>
      <div class="evening">
        <Earnings/>
        <Lessons/>
        <Tomorrow/>
        if session.today.number == 1 {
          <p id="copybook-hint">
            "You needn't place every sign again. Keep today's arrangement in the copybook, and press Follow in the morning."
          </p>
        }
        <div class="choices">
          <button aria-keyshortcuts="b" on.click={open_dialogs.add(:copybook)}>
            "Open the copybook"
          </button>
          <button class="primary" on.click={session.next_morning()}>"Next morning"</button>
        </div>
      </div>
    </dialog.AlertDialog>
  }
}

fn press(event: KeyEvent) {
  // A browser that doesn't know `closedby` would close the dialog at a second Escape.
  if event.key == "Escape" { event.prevent_default() }

  // Space would scroll it.
  if event.key == " " and event.target_is_self { event.prevent_default() }
  keys.press_in_dialog(event)
}

view Earnings() {
  live applause = session.today.applause()
  live best = session.record.best_applause()

  <header>
    <div>
      // The focus starts here, since a button would take stray keys, and be scrolled to.
      <h2 tabindex="-1" autofocus on.keydown.space.prevent={}>
        "Evening, day {session.today.number}"
      </h2>
      <p id="earned">"{@applause.with_commas()} applause"</p>
      <p id="crowd">
        "The crowd reached {session.today.largest_crowd}."
        if @applause < @best { " Your best day earned {@best.with_commas()}." }
      </p>
      if diary.seal_after(@best) is some(next) {
        <p id="goal">"The next seal takes {next.applause.with_commas()} applause."</p>
      } else {
        <p id="goal">"You have every seal, and the stones remember nothing."</p>
      }
    </div>
    <div class="pressed"><Stamp seal={diary.seal_for(@applause)}/></div>
  </header>
}

view Lessons() {
  live before = session.morning_skill
  live practiced = Kind.all.filter(kind => session.skill.count(kind) > @before.count(kind))

  <section>
    <h3>"The stones are dry. This stays."</h3>
    if @practiced.is_empty() { <p>"No sign was finished today, so nothing got cheaper."</p> }
    <ul>
      for kind in @practiced {
        <li>
          <Glyph kind={kind}/>
          <strong>"{kind.title} +{session.skill.count(kind) - @before.count(kind)}"</strong>
          <small>
            "{words.water(@before.cost(kind))} → {words.water(session.skill.cost(kind))}"
          </small>
        </li>
      }
    </ul>
  </section>
}

view Tomorrow() {
  live next = session.tomorrow()
  live weather = @next.today.sky.weather
  live reach = @next.today.reach
  live gained = square.swept_count(@reach) - square.swept_count(session.today.reach)

  <section>
    <h3 id="forecast">"Tomorrow: {@weather.title}"</h3>
    <p>{words.outlook(@weather)}</p>
    <p id="reach">
      "You'll have {square.swept_count(@reach)} stones"
      if @gained > 0 { ", {@gained} more than today." } else { "." }
      if square.practice_needed.get(@reach + 1) is some(needed) {
        " The next four take {(needed - @next.practice.total()).with_noun("more sign", "more signs")}."
      }
    </p>
  </section>
}
