// Steps that the page tests share.
import test_tabs { BrowserTab, css, open_tab }
import ./rules/fixtures { at }
import ./rules/kinds { Kind }

pub fn open_park() -> BrowserTab {
  tab = open_tab("/")
  tab.set_frame_rate(4)
  tab
}

// The button over the stone with a name such as "D4".
pub fn stone(name: Str) -> Text { css("#stone-{at(name)}") }

pub fn label(tab: BrowserTab, name: Str) -> Text {
  tab.attribute(stone(name), "aria-label") else ""
}

pub fn text(tab: BrowserTab, selector: Str) -> Text { tab.texts(css(selector)).join("|") }

pub fn write(tab: BrowserTab, kind: Kind, names: [Str]) {
  tab.click(css("#sign-{kind.name}"))
  for name in names { tab.click(stone(name)) }
}
