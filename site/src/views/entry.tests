import test_tabs { BrowserTab, css, open_tab }
import ../testing/acting { choose }

with test_tabs

// A test can't ask for an element's computed style. So these read the rules that set an opacity in
// the two sheets that style a line, and ask the page which elements they cover.
const own_sheet: [u8] = embed "entry.css"
const page_sheet: [u8] = embed "../../style.css"

data Fading { selector: Text, opacity: F64 }

fn fadings() -> List<Fading> {
  sheets = concat([own_sheet, page_sheet]).utf8_lossy()
  uncommented = sheets.split_text("*/").list().map(piece => "{piece.cut_text("/*").0}").join("")
  uncommented.split('}').list().filter_map(rule => {
    (head, body) = rule.cut_last('{')
    value = try (try body).cut_text("opacity:").1
    Fading {
      selector: (head.cut_last('{').1 else head).trim(),
      opacity: "0{value.cut(';').0.trim()}".to_float() else panic("this reads only plain numbers"),
    }
  })
}

// The opacities that are set on a piece of a line, or on anything around it.
fn opacities(tab: BrowserTab, piece: Str) -> List<F64> {
  expect tab.is_visible(css(piece))
  fadings()
    .filter(it => tab.count(css("{piece}:is({it.selector}, :is({it.selector}) *)")) > 0)
    .map(it => it.opacity)
}

fn is_faint(tab: BrowserTab, piece: Str) -> Bool {
  opacities(tab, piece) is [opacity] and 0.3 <= opacity <= 0.6
}

test "a lifted scene is drawn faintly in its place, until it's restored" {
  set_time_limit(120s)
  tab = open_tab("/")
  pieces = ["title", "length", "start", "gloss"].map(name => "#line-121 .{name}")
  box = tab.bounding_box(css("#line-121"))
  tab.click("Lift Martin opens the yard")
  for piece in pieces { expect is_faint(tab, piece) }
  expect tab.bounding_box(css("#line-121")) == box
  expect opacities(tab, "#line-120 .title") == [] and opacities(tab, "#line-123 .title") == []
  tab.click("Restore Martin opens the yard")
  for piece in pieces { expect opacities(tab, piece) == [] }
}

test "a sequence is drawn faintly once all its scenes are lifted" {
  tab = open_tab("/")
  choose(tab, 120)
  tab.click("Lift all its scenes")
  expect is_faint(tab, "#line-120 .title") and opacities(tab, "#line-100 .title") == []
}
