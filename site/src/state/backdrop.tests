// What becomes of the artist's picture in the thumbnail.
import test_tabs { BrowserTab, TestColor, becomes_true, css }
import ../helpers {
  choose_picture, depths, download, exported, level, open_design, wait_for_font, with_text,
}
import ../png { gray_png, read_png }
import ../rules/design { sample }

with test_tabs

fn use_picture(tab: BrowserTab, file: [u8]) {
  choose_picture(tab, "mine.png", file)
  expect becomes_true(10s, () => tab.is_visible("Now move the blocked areas over your subject."))
}

// Expects the thumbnail to have these levels of gray, except in and just round the letters' boxes.
fn expect_behind_letters(tab: BrowserTab, gray: fn(Int, Int) -> u8) {
  boxes = exported(tab).boxes()
  picture = read_png(download(tab, "Thumbnail as PNG"))
  for y in 0..720 {
    for x in 0..1280 {
      own = gray(x, y)
      if picture.pixel(x, y) == TestColor { r: own, g: own, b: own, a: 255 } { continue }
      if not boxes.any(box => depths(box, x, y).all(depth => depth > -1.0)) {
        panic("({x}, {y}) should be {own}, and is {picture.pixel(x, y).r}")
      }
    }
  }
}

fn stripes(x: Int) -> u8 {
  if x % 2 == 0 { 0 } else { 255 }
}

test "a picture of the thumbnail's own size keeps its stripes, also after a reload" {
  set_time_limit(180s)
  tab = open_design(sample)
  use_picture(tab, gray_png(1280, 720, (x, _) => stripes(x)))
  expect_behind_letters(tab, (x, _) => stripes(x))
  tab.reload()
  wait_for_font(tab)
  expect becomes_true(10s, () => tab.is_visible("Remove your picture"))
  expect_behind_letters(tab, (x, _) => stripes(x))
}

// No pixel is like its neighbors, so any blur or shift shows.
fn grain(x: Int, y: Int) -> u8 { u8.wrap(x * 89 + y * 151 + x * y / 7) }

test "any picture that needs no scaling is cropped about its middle, at whole pixels" {
  set_time_limit(180s)
  (own_width, own_height) = each((1280, 720), (1280, 960), (1280, 721), (1283, 720), (1600, 720))
  tab = open_design(with_text(level, "I"))
  use_picture(tab, gray_png(own_width, own_height, (x, y) => grain(x, y)))
  expect_behind_letters(
    tab,
    (x, y) => grain(x + (own_width - 1280) / 2, y + (own_height - 720) / 2),
  )
}

test "a picture that's scaled is cropped about its middle too, and an edge in it stays sharp" {
  set_time_limit(120s)

  // The dark corner ends at (320, 120) of the thumbnail.
  (own_width, own_height, right, bottom, blur) =
    each((1600, 1200, 400, 300, 1), (800, 360, 240, 60, 2))
  tab = open_design(with_text(level, "I"))
  use_picture(tab, gray_png(own_width, own_height, (x, y) => if x < right and y < bottom {
    0
  } else {
    255
  }))

  picture = read_png(download(tab, "Thumbnail as PNG"))
  expect picture.pixel(319 - blur, 119 - blur).r < 8
  expect picture.pixel(320 + blur, 60).r > 247 and picture.pixel(160, 120 + blur).r > 247
}

test "the thumbnail has no trace of a picture that has been replaced or removed" {
  set_time_limit(120s)
  tab = open_design(with_text(level, "I"))
  with_sample = download(tab, "Thumbnail as PNG")
  use_picture(tab, gray_png(1280, 720, (_, _) => 10))
  if each(true, false) {
    tab.click("Remove your picture")
    expect becomes_true(10s, () => not tab.is_visible("Remove your picture"))
    expect download(tab, "Thumbnail as PNG") == with_sample
  } else {
    tab.store_file("picture", gray_png(16, 9, (_, _) => 200))
    expect becomes_true(10s, () => tab.color_at(css(".preview-feed canvas"), 20.0, 4.0).r == 200)
    expect_behind_letters(tab, (_, _) => 200)
  }
}
