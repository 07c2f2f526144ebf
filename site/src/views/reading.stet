// The diary and the instructions. The sun waits while either is open.
import icons { Icon }
import widgets/dialog
import widgets/shortcuts
import ../keys
import ../open_dialogs
import ./diary_page { DiaryPage }

table Topic | title: Str {
  diary     | "Diary"
  help      | "How to play"
}

var open: Topic? = none

fn show(topic: Topic?) {
  @open = topic
  if topic is none { open_dialogs.remove(:reading) } else { open_dialogs.add(:reading) }
}

pub view Reading() {
  for topic in Topic.all {
    <button class="ghost small" on.click={show(topic)}>{topic.title}</button>
  }
  if @open is some(topic) {
    <dialog.Dialog
      aria-labelledby="topic"
      on.close={show(none)}
      on.keydown={keys.press_in_dialog(event)}
    >
      <header>
        <h2 id="topic">{topic.title}</h2>
        <button class="ghost icon" aria-label="Close" on.click={show(none)}>
          <Icon name={icons.x}/>
        </button>
      </header>
      match topic {
        :diary => <DiaryPage/>
        :help => <Instructions/>
      }
    </dialog.Dialog>
  }
}

view Instructions() {
  <p>
    <strong>"Earn applause before evening. "</strong>
    "Choose a sign, then click or drag over bare stones. Click a sign to rewrite it."
  </p>
  <p>
    <strong>"A sign works only while every stroke is damp. "</strong>
    "The bar under it is the time it has left. A red frame means it needs you, and a white one that someone is seeing to it."
  </p>
  <p>
    <strong>"Change a sign with Write over. "</strong>
    "While it's on, clicking a sign asks for your chosen one in its place. That waits its turn behind your rewrites, as a badge on the stone, and the old sign works until the first new stroke clears it. It's off each morning."
  </p>
  <p>
    <strong>"Applause brings volunteers. "</strong>
    "Give one a Pupil sign, and they'll rewrite whichever sign within two steps of it will dry soonest, from your bucket."
  </p>
  <p>
    <strong>"Echoes add up. "</strong>
    "Each one beside a sign makes it draw more, refill more, shade deeper or work faster."
  </p>
  <p>
    <strong>"Plan once, in the copybook. "</strong>
    "Put signs on a page in the order you want them, or keep today's arrangement. Today's page is its weather's, or Everyday if that's empty."
  </p>
  <p>
    <strong>"Press Follow each morning. "</strong>
    "When you've asked for nothing, the calligrapher writes the page's faint signs, lowest number first, and again once they've vanished. Upkeep is still for you and the helpers. Wipe a stone, and she passes it over until you switch Follow on afresh."
  </p>
  <p>
    <strong>"Only practice lasts. "</strong>
    "It makes signs cheaper and quicker, teaches new ones, and earns longer days on more stones."
  </p>
  <shortcuts.Sheet commands={keys.commands} class="keys"/>
}
