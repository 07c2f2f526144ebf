// The lines under the picture: advice or a refusal, and then the stone that's pointed at.
import ../advice
import ../hand
import ../session
import ../switches
import ../words

pub view Caption() {
  <footer>
    <p class="caption" class.complaint={hand.complaint is not none} role="status">
      if hand.complaint is some(complaint) {
        {complaint}
      } else if hand.tool == :cloth {
        "The cloth wipes whatever you click. Choose a sign to write again."
      } else if switches.is_paused {
        "Paused. You can still plan signs."
      } else {
        {
          advice.now(
            session.today,
            session.skill,
            session.running,
            session.stones,
            is_writing_over: switches.is_writing_over,
          )
        }
      }
    </p>
    <p id="pointed">
      if hand.pointed is some(place) {
        "{words.stone(session.stones[place])}."
        if session.running.at(place) is some(sign) {
          " {words.output(sign, session.running, session.today)}"
        }
      }
    </p>
  </footer>
}
