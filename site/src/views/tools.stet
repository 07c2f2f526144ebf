import icons { Icon }
import ../hand
import ../open_dialogs
import ../rules/calligrapher { ladle_ml, pond_trip }
import ../rules/survey
import ../rules/units { ticks_per_second }
import ../session
import ../switches

pub view Tools() {
  <section class="tools" aria-label="Tools">
    <button
      data-tip="Rewrite the untended sign with the least time left"
      data-tip-keys="R"
      disabled={survey.driest(session.stones) is none}
      on.click={hand.rewrite_driest()}
    >
      <Icon name={icons.brush}/>"Rewrite driest"
    </button>
    <button
      data-tip="A {pond_trip / ticks_per_second}-second trip to the pond for {ladle_ml.with_commas()} ml"
      data-tip-keys="W"
      disabled={not session.today.can_fetch_water()}
      on.click={hand.attempt(:fetch_water)}
    >
      <Icon name={icons.droplets}/>"Fetch water"
    </button>
    <button
      data-tip="Wipe a sign or a plan off a stone"
      data-tip-keys="C"
      aria-pressed={hand.tool == :cloth}
      on.click={hand.pick_up(:cloth)}
    >
      <Icon name={icons.eraser}/>"Cloth"
    </button>
    <button
      data-tip="Have a click on a sign replace it with your chosen one"
      data-tip-keys="O"
      aria-pressed={switches.is_writing_over}
      on.click={switches.toggle_write_over()}
    >
      <Icon name={icons.replace}/>"Write over"
    </button>
    <button
      data-tip="Plan the square once, for every day or for one weather"
      data-tip-keys="B"
      on.click={open_dialogs.add(:copybook)}
    >
      <Icon name={icons.book_open}/>"Copybook"
    </button>
    <button
      data-tip="Have the calligrapher follow today's page of the copybook"
      data-tip-keys="F"
      aria-pressed={session.today.is_following}
      on.click={hand.attempt(:toggle_follow)}
    >
      <Icon name={icons.list_ordered}/>"Follow"
    </button>
  </section>
}
