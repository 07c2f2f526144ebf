import ./scene/picture { Picture }
import ./views/stones { Stones }

view Page() {
  <main class="light">
    <div class="stage"><Picture/><Stones/></div>
  </main>
}
