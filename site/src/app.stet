import ./scene/picture { Picture }

view Page() {
  <main class="light">
    <div class="stage"><Picture/></div>
  </main>
}
