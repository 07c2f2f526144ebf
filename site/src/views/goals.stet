// The next things to aim for.
import ../rules/diary
import ../rules/square
import ../session

pub view Goals() {
  live applause = session.today.applause()
  live finished = session.skill.total()
  live next_reach = square.reach_for(@finished) + 1

  <section class="goals" aria-label="Goals">
    if diary.seal_after(max(@applause, session.record.best_applause())) is some(seal) {
      <Goal title="The {seal.title} seal" done={@applause} needed={seal.applause} unit="applause"/>
    }
    if @next_reach <= square.full_reach {
      <Goal
        title="A morning with {square.swept_count(@next_reach)} stones"
        done={@finished}
        needed={square.practice_needed[@next_reach]}
        unit="signs"
      />
    }
  </section>
}

view Goal(title: Str, done: Int, needed: Int, unit: Str) {
  <label>
    <span>{title}</span>
    <small>"{done.with_commas()} of {needed.with_commas()} {unit}"</small>
    <progress value={done} max={needed}></progress>
  </label>
}
