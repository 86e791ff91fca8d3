// All that's kept in the browser is shared, so every tab has to show the same work.
import codec
import test_tabs { BrowserTab, TestColor, becomes_true, css, open_tab, wait }
import ../helpers {
  choose_font, choose_picture, level, open_design, square, verdict, wait_for_font, wide_font,
}

with test_tabs

const slab_font: [u8] = embed "../../fonts/dejavu-serif-condensed-bold.woff"

// A GIF of one red pixel.
const dot = codec.from_hex("47494638396101000100800000ff00000000002c00000000010001000002024401003b")
  else panic("it's in hex")

type Move = type_text | green_picture | red_picture | remove_picture | wide_font | slab_font | undo

fn make(tab: BrowserTab, move: Move) {
  match move {
    :type_text => tab.type("Headline", "WAVE HELLO")
    :green_picture => choose_picture(tab, "square.png", square)
    :red_picture => choose_picture(tab, "dot.gif", dot)
    :remove_picture => tab.click("Remove your picture")
    :wide_font => choose_font(tab, "wide.woff", wide_font)
    :slab_font => choose_font(tab, "slab.woff", slab_font)
    :undo => tab.click("Undo")
  }
}

data Look { headline: Text, verdict: Text, fonts: List<Text>, corner: TestColor, can_remove: Bool }

fn look_of(tab: BrowserTab) -> Look {
  Look {
    headline: tab.value("Headline"),
    verdict: verdict(tab),
    fonts: tab.texts(css(".faces button")) + tab.texts(css(".faces [aria-pressed=true]")),
    corner: tab.color_at(css(".preview-feed canvas"), 20.0, 4.0),
    can_remove: tab.is_visible("Remove your picture"),
  }
}

// A tab that's just been opened shows what's saved.
fn expect_all_to_show_what_is_saved(tabs: [BrowserTab]) {
  wait(1s)
  fresh = open_tab("/")
  wait_for_font(fresh)
  _ = becomes_true(10s, () => tabs.all(tab => look_of(tab) == look_of(fresh)))
  for tab in tabs { expect look_of(tab) == look_of(fresh) }
  fresh.close()
}

test "whatever is changed in one tab, the other shows it too" {
  set_time_limit(180s)
  tabs = [open_design(level), open_tab("/")]
  wait_for_font(tabs[1])
  moves: List<(Int, Move)> = [
    (0, :wide_font), (0, :undo), (1, :type_text), (1, :slab_font), (0, :wide_font),
    (0, :green_picture), (1, :red_picture), (0, :remove_picture),
  ]
  for (who, move) in moves {
    before = look_of(tabs[who])
    make(tabs[who], move)
    expect becomes_true(10s, () => look_of(tabs[who]) != before)
    expect_all_to_show_what_is_saved(tabs)
  }
}

test "two tabs that choose files at the same time end up with the same ones" {
  set_time_limit(120s)
  tabs = [open_design(level), open_tab("/")]
  make(tabs[0], :green_picture)
  make(tabs[1], :red_picture)
  make(tabs[1], :wide_font)
  make(tabs[0], :slab_font)
  expect_all_to_show_what_is_saved(tabs)
}

test "a picture and a font that couldn't be saved stay on the page while it's open" {
  set_time_limit(120s)
  tab = open_design(level)
  tab.set_storage_full(true)
  make(tab, :red_picture)
  make(tab, :wide_font)
  expect becomes_true(10s, () => verdict(tab).starts_with("Fits at 119 px."))
  before = look_of(tab)
  expect before.corner == TestColor { r: 255, a: 255 } and tab.stored_file("picture") is none
  tab.hide()
  tab.show()
  wait(1s)
  expect look_of(tab) == before
}
