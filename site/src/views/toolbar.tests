import test_tabs { css, role }
import ../helpers { drag, hold, level, open_design, saved, saved_path, verdict }
import ../rules/design { sample }

with test_tabs

test "a stroke becomes the path, and the next drag moves things again" {
  set_time_limit(120s)
  tab = open_design(level)
  tab.click("Draw")
  expect tab.is_visible(css(".prompt"))
  drag(tab, (200.0, 200.0), (700.0, 200.0))
  expect saved_path(tab) == [(200, 200), (367, 200), (533, 200), (700, 200)]
  expect verdict(tab).starts_with("Fits at 66 px.") and not tab.is_visible(css(".prompt"))
  drag(tab, (700.0, 200.0), (800.0, 200.0))
  expect saved_path(tab).last() == (800, 200)
}

test "a tap or a canceled stroke keeps the old path" {
  set_time_limit(120s)
  tab = open_design(level)
  tab.click("Draw")
  drag(tab, (200.0, 200.0), (205.0, 200.0))
  tab.click("Draw")
  hold(tab, (200.0, 200.0), (700.0, 200.0))
  tab.press("escape")
  tab.pointer_up()
  expect saved(tab) == level and tab.attribute("Draw", "aria-pressed") == "false"
}

test "a trembling tap keeps the old path, and a loop replaces it" {
  set_time_limit(120s)
  tab = open_design(level)
  tab.click("Draw")
  hold(tab, (200.0, 200.0), (200.0, 200.0))
  for i in 0..41 {
    tab.point_at(css("#stage"), if i % 2 == 0 { 203.0 } else { 200.0 }, 200.0)
  }

  tab.pointer_up()
  expect saved(tab) == level and tab.is_disabled("Undo")

  tab.click("Draw")
  hold(tab, (790.0, 360.0), (790.0, 360.0))
  for degrees in 10..=360 by 10 {
    angle = F64(degrees).to_radians()
    tab.point_at(css("#stage"), 640.0 + 150.0 * angle.cos(), 360.0 + 150.0 * angle.sin())
  }

  tab.pointer_up()
  expect saved_path(tab) == [(790, 360), (686, 502), (519, 448), (519, 272), (686, 218), (790, 360)]
}

test "each ready-made shape fits the sample, and can be reversed" {
  set_time_limit(120s)
  tab = open_design(sample)
  for preset in Preset.all {
    tab.click("Shapes")
    tab.click(role(:menuitem, preset.label))
    expect saved(tab).lines[0].path == preset.path() and verdict(tab).starts_with("Fits")
  }

  tab.click("Reverse")
  expect saved_path(tab) == [(1240, 180), (40, 180)]
}

test "wrapping needs a subject, and then curves the path round it" {
  set_time_limit(120s)
  tab = open_design(level)
  tab.click("Wrap subject")
  expect tab.is_visible("Block out the subject with an oval or a box first.")
  tab.click("Oval")
  tab.click("Wrap subject")
  path = saved_path(tab)
  expect path[0].0 < 490 and path[2].1 < 300 and path[4].0 > 790
  expect verdict(tab).starts_with("Fits")
}

test "a new area is selected, so it can be nudged or removed at once" {
  set_time_limit(120s)
  tab = open_design(level)
  expect tab.is_disabled("Remove")
  tab.click("Badge")
  tab.click("Box")
  tab.press("shift+left")
  expect saved(tab).areas.map(area => (area.kind.name, Int(area.left)))
    == [("badge", 1104), ("box", 470)]
  tab.click("Remove")
  expect saved(tab).areas.size == 1 and tab.is_disabled("Remove")
}

test "no more than twelve areas can be added" {
  set_time_limit(120s)
  tab = open_design(level)
  for _ in 0..12 { tab.click("Badge") }
  expect tab.count(css(".area")) == 12
  expect tab.is_disabled("Oval") and tab.is_disabled("Box") and tab.is_disabled("Badge")
}

test "wrapping changes the current line alone, and keeps it off the other's letters" {
  set_time_limit(120s)
  tab = open_design(sample)
  tab.click("Add line")
  expect tab.is_disabled("Wrap subject")
  tab.type("Line 2", "OOPS")
  tab.click("Wrap subject")
  expect saved(tab).lines[0] == sample.lines[0] and saved_path(tab, line: 1).size == 5
  expect verdict(tab).starts_with("Fits at 97 px on line 1, ")
}
