// Clear buttons lie over the canvas's stones, so that a keyboard or a screen reader can use them.
import ../hand
import ../session
import ../words

pub view Stones() {
  <div class="stones" role="group" aria-label="Paving stones">
    for stone in session.stones {
      <button
        id="stone-{stone.place}"
        class="plain"
        aria-label={words.stone(stone)}
        on.click={hand.press(stone.place)}
      ></button>
    }
  </div>
}
