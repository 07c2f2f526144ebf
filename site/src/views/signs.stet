// The signs to choose from, each with what it costs now and how often it has been written.
import icons { Icon }
import ../hand
import ../keys
import ../rules/kinds { Kind }
import ../scene/glyphs
import ../session
import ../words
import ./glyph { Glyph }

pub view Signs() {
  <section class="signs" aria-label="Signs">
    for kind in Kind.all {
      <SignButton kind={kind}/>
    }
  </section>
}

view SignButton(kind: Kind) {
  live is_known = session.skill.knows(kind)
  live to_go = kind.learned_at - session.skill.total()

  <button
    id="sign-{kind.name}"
    class="plain"
    disabled={not @is_known}
    aria-pressed={hand.tool == :brush(kind)}
    aria-keyshortcuts={keys.of_sign(kind)}
    on.click={hand.pick_up(:brush(kind))}
  >
    <span class="tile" style.border-color={glyphs.color(kind)}>
      if @is_known { <Glyph kind={kind}/> } else { <Icon name={icons.lock}/> }
      <kbd aria-hidden="true">{keys.of_sign(kind)}</kbd>
    </span>
    <strong>{kind.title}</strong>
    if @is_known {
      <span class="written">"written {session.skill.count(kind).with_commas()}×"</span>
      <span class="cost">{words.water(session.skill.cost(kind))}</span>
      <small>{words.effect(kind)}</small>
    } else {
      <small>"Finish {@to_go.with_noun("more sign", "more signs")} to learn it."</small>
    }
  </button>
}
