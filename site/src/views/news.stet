// The page's notices, with a short one whenever practice teaches a new sign.
import notices { Notices }
import widgets/toasts
import ../rules/kinds { Kind }
import ../session
import ../words

pub view News() {
  live known = Kind.all.filter(kind => session.skill.knows(kind))
  var announced = @known

  task announce {
    restart on @known

    for kind in @known {
      if not @announced.has(kind) {
        toasts.show("You've learned {kind.title}. {words.effect(kind)}", kind: :success)
      }
    }

    @announced = @known
  }

  <toasts.ToastList/>
  <Notices status class="troubles"/>
}
