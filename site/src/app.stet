import ./hand
import ./scene/picture { Picture }
import ./session
import ./views/evening { Evening }
import ./views/signs { Signs }
import ./views/stones { Stones }
import ./views/tallies { Tallies }

view Page() {
  <main class="light">
    <h1>"Before It Dries"</h1>
    <div class="stage"><Picture/><Stones/></div>
    <p class="caption" role="status">{hand.complaint else ""}</p>
    <div class="panel"><Tallies/><Signs/></div>
    if session.today.sky.is_evening() { <Evening/> }
  </main>
}
