// The copybook, where the player plans the square.
import icons { Icon }
import widgets/dialog
import widgets/menus
import widgets/tabs
import ../hand { Tool }
import ../keys
import ../open_dialogs
import ../rules/copybook { Edit, Heading }
import ../rules/job { Placement }
import ../rules/kinds { Kind }
import ../rules/square { Place, stone_count }
import ../scene/glyphs
import ../session
import ../words
import ./glyph { Glyph }

pub view CopybookDialog() {
  live todays = session.book.heading_for(session.today.sky.weather)
  var heading = @todays

  // This isn't the hand's tool, so erasing an entry doesn't leave the player holding the cloth.
  var tool: Tool = if hand.tool == :cloth { :brush(:gather) } else { hand.tool }

  fn press(place: Place) {
    session.edit_page(@heading, match @tool {
      :brush(kind) => :put(Placement { place, kind })
      :cloth => :remove(place)
    })
  }

  <dialog.Dialog
    class="copybook"
    aria-labelledby="copybook-title"
    on.close={open_dialogs.remove(:copybook)}
    on.keydown={if keys.shortcut_for(event) is some(:pick_up(chosen)) { @tool = chosen }}
  >
    <div class="spread">
      <header>
        <h2 id="copybook-title">"Copybook"</h2>
        <button
          class="ghost icon"
          aria-label="Close the copybook"
          on.click={open_dialogs.remove(:copybook)}
        >
          <Icon name={icons.x}/>
        </button>
      </header>
      <tabs.Tabs
        id="pages"
        aria-label="Pages"
        items={copybook.headings}
        selected={@heading}
        on.select={@heading = value}
      >
        view label(tab) { {tab.title()} }
      </tabs.Tabs>
      <Summary heading={@heading} is_todays={@heading == @todays}/>
      <Palette tool={edit @tool}/>
      <tabs.Panel id="pages"><Sheet heading={@heading} on.press={press(value)}/></tabs.Panel>
      <WholePage heading={@heading}/>
    </div>
  </dialog.Dialog>
}

view Summary(heading: Heading, is_todays: Bool) {
  live page = session.book.page(heading)

  <p class="summary" role="status">
    <span id="page-size">
      if is_todays { <strong>"Today's page. "</strong> }
      if not @page.is_empty() {
        "{words.entries(@page)}."
      } else if heading == :everyday {
        "Choose a sign, then its stones."
      } else {
        "While it's empty, Everyday is used."
      }
    </span>
    <span id="page-best">
      if heading is :weather(weather) {
        match session.record.best_applause_in(weather) {
          some(best) => "Your best in this weather: {best.with_commas()} applause."
          none => "You haven't finished a day in this weather."
        }
      } else {
        "It's used when the weather's page is empty."
      }
    </span>
  </p>
}

view Palette(edit tool: Tool) {
  <div class="palette" role="group" aria-label="Signs to plan with">
    for kind in Kind.all {
      is_known = session.skill.knows(kind)
      <button
        id="plan-{kind.name}"
        class="plain"
        disabled={not is_known}
        aria-pressed={@tool == :brush(kind)}
        aria-keyshortcuts={keys.of_sign(kind)}
        on.click={@tool = :brush(kind)}
      >
        <span class="tile" style.color={glyphs.color(kind)}>
          if is_known { <Glyph kind={kind}/> } else { <Icon name={icons.lock}/> }
        </span>
        {kind.title}
      </button>
    }
    <button
      class="plain"
      aria-pressed={@tool == :cloth}
      aria-keyshortcuts="c"
      on.click={@tool = :cloth}
    >
      <span class="tile"><Icon name={icons.eraser}/></span>
      "Eraser"
    </button>
  </div>
}

view Sheet(heading: Heading, on.press: Place) {
  live page = session.book.page(heading)
  var tab_stop = square.center

  <div class="sheet" role="group" aria-label="Stones on {heading.title()}">
    for place in 0..stone_count {
      is_swept = square.is_swept(place, session.today.reach)
      <button
        id="entry-{place}"
        class="plain"
        class.unswept={not is_swept}
        aria-label={words.entry(@page, place, is_swept)}
        tabindex={if place == @tab_stop { 0 } else { -1 }}
        on.click={on.press(place)}
        on.focus={@tab_stop = place}
        on.keydown={if keys.step_from(place, event) is some(next) { Window.focus("entry-{next}") }}
      >
        if @page.position_of(place) is some(position) {
          kind = @page.entries[position].kind
          <span class="sign" style.color={glyphs.color(kind)}><Glyph kind={kind}/></span>
          <b>{position + 1}</b>
        }
      </button>
    }
  </div>
}

view WholePage(heading: Heading) {
  <div class="whole-page">
    <button class="small" on.click={keep_arrangement(heading)}>"Keep today's arrangement"</button>
    <menus.Menu class="small">
      view label() { "Copy from…" }
      for source in copybook.headings.filter(other => other != heading) key source.name() {
        <menus.MenuItem on.click={copy_onto(heading, source)}>
          "{source.title()} ({words.entries(session.book.page(source))})"
        </menus.MenuItem>
      }
    </menus.Menu>
    <button class="small" on.click={replace_page(heading, :clear, "Clear {heading.title()}?")}>
      "Clear"
    </button>
  </div>
}

fn keep_arrangement(heading: Heading) {
  kept = session.today.arrangement
  question = "Replace {heading.title()} with today's arrangement ({words.entries(kept)})?"
  replace_page(heading, :keep(kept), question)
}

fn copy_onto(heading: Heading, source: Heading) {
  replace_page(
    heading,
    :copy_from(source),
    "Replace {heading.title()} with a copy of {source.title()}?",
  )
}

action replace_page(heading: Heading, change: Edit, question: Text) {
  skip if running

  page = session.newest_page(heading)
  if not page.is_empty() {
    is_sure = await dialog.confirm(
      question,
      detail: "Its {words.entries(page)} will be lost.",
      accept: if change is :clear { "Clear it" } else { "Replace it" },
      is_destructive: true,
    )
    if not is_sure { return }
  }

  session.edit_page(heading, change)
}
