import widgets/dialog { ConfirmDialog }
import widgets/tooltips { Tooltips }
import ./clock { DayClock }
import ./keys
import ./open_dialogs
import ./scene/picture { Picture }
import ./session
import ./sound
import ./views/caption { Caption }
import ./views/copybook_dialog { CopybookDialog }
import ./views/day_bar { DayBar }
import ./views/evening { Evening }
import ./views/goals { Goals }
import ./views/news { News }
import ./views/reading { Reading }
import ./views/signs { Signs }
import ./views/stones { Stones }
import ./views/tallies { Tallies }
import ./views/tools { Tools }

view Page() {
  <main class="light" on.keydown={keys.press(event)}>
    <h1>"Before It Dries"</h1>
    <DayBar/>
    <div class="stage"><Picture/><Stones/></div>
    <Caption/>
    <div class="panel">
      <Tallies/>
      <Signs/>
      <Tools/>
      <Goals/>
      <div class="extras">
        <Reading/>
        <button class="ghost small" on.click={sound.toggle()}>
          if sound.is_on { "Mute" } else { "Unmute" }
        </button>
      </div>
    </div>
    if session.today.sky.is_evening() { <Evening/> }
    if open_dialogs.has(:copybook) { <CopybookDialog/> }
    <DayClock/>
    <News/>
    <ConfirmDialog/>
    <Tooltips/>
  </main>
}
