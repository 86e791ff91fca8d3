import json
import test_tabs { BrowserTab, css }
import ../helpers {
  drag, hold, level, open_design, saved, saved_path, two_lines, verdict, with_path,
}
import ../rules/area { Area, Pixel }
import ../rules/design { Design }
import ../rules/editing { Handle, Step }

with test_tabs

const box = Area { kind: :box, left: 500, top: 500, right: 700, bottom: 700 }
const with_box = Design { ..level, areas: [box] }

test "the headline is fitted again while a point is dragged, and the drag is undone as one step" {
  set_time_limit(120s)
  tab = open_design(level)
  hold(tab, (1100.0, 400.0), (800.0, 400.0))
  tab.point_at(css("#stage"), 600.0, 400.0)
  expect verdict(tab).starts_with("Fits at 66 px.")
  tab.pointer_up()
  expect saved_path(tab) == [(100, 400), (600, 400)]
  expect tab.attribute(css(".line"), "d") == "M 100,400 C 266.7,400 433.3,400 600,400"
  tab.click("Undo")
  expect saved(tab) == level and tab.is_disabled("Undo")
}

test "dragging the line moves the whole path, and dragging a plus adds a point" {
  set_time_limit(120s)
  tab = open_design(level)
  drag(tab, (300.0, 400.0), (350.0, 500.0))
  expect saved_path(tab) == [(150, 500), (1150, 500)]
  drag(tab, (650.0, 500.0), (650.0, 300.0))
  expect saved_path(tab) == [(150, 500), (650, 300), (1150, 500)]
  tab.press("delete")
  expect saved_path(tab) == [(150, 500), (1150, 500)]
}

test "an area is moved, resized and removed, and the headline keeps out of it" {
  set_time_limit(120s)
  tab = open_design(with_box)
  drag(tab, (600.0, 600.0), (600.0, 400.0))
  expect saved(tab).areas == [Area { ..box, top: 300, bottom: 500 }]

  // The word has 400 pixels on either side of the box.
  expect verdict(tab).starts_with("Fits at 53 px.")
  drag(tab, (700.0, 500.0), (800.0, 600.0))
  expect saved(tab).areas == [Area { ..box, top: 300, right: 800, bottom: 600 }]
  tab.press("backspace")
  expect saved(tab).areas == [] and verdict(tab).starts_with("Fits at 132 px.")
}

test "a click that moves nothing isn't a step to undo" {
  set_time_limit(120s)
  tab = open_design(with_box)
  tab.click("Point 1")
  tab.click("Box 1")
  expect tab.is_disabled("Undo")
}

test "Escape or Undo in the middle of a drag puts things back" {
  set_time_limit(120s)
  tab = open_design(level)
  drag(tab, (100.0, 400.0), (600.0, 400.0))
  hold(tab, (1100.0, 400.0), (900.0, 200.0))
  tab.press(each("escape", "ctrl+z"))
  tab.point_at(css("#stage"), 800.0, 200.0)
  tab.pointer_up()
  expect saved_path(tab) == [(600, 400), (1100, 400)]
  expect verdict(tab).starts_with("Fits at 66 px.")
}

test "a second finger doesn't disturb a drag, and an interrupted touch changes nothing" {
  set_time_limit(120s)
  tab = open_design(with_box)
  tab.finger_down(css("#stage"), 1100.0, 400.0)
  tab.finger_down(css("#stage"), 600.0, 600.0, finger: 2)
  tab.finger_move(css("#stage"), 300.0, 600.0, finger: 2)
  expect verdict(tab).starts_with("Fits at 132 px.")
  tab.finger_up(finger: 2)
  tab.finger_move(css("#stage"), 600.0, 400.0)
  tab.finger_up()
  expect saved_path(tab) == [(100, 400), (600, 400)] and saved(tab).areas == [box]

  tab.finger_down(css("#stage"), 600.0, 400.0)
  tab.finger_move(css("#stage"), 900.0, 400.0)
  tab.cancel_touch()
  expect verdict(tab).starts_with("Fits at 66 px.")
}

test "another tab's change ends a drag of something that it has removed" {
  set_time_limit(120s)
  tab = open_design(with_box)
  hold(tab, (600.0, 600.0), (600.0, 400.0))
  tab.store(:local, "design", json.encode(level))
  tab.pointer_up()
  tab.press("delete")
  expect saved(tab) == level and tab.count(css(".area")) == 0
}

test "everything can be moved from the keyboard" {
  set_time_limit(120s)
  tab = open_design(with_box)
  tab.press_in("Point 2", "shift+left")
  tab.press("up")
  tab.press("delete")
  expect saved_path(tab) == [(100, 400), (1080, 398)]
  tab.press_in("Add a point after point 1", "enter")
  tab.press("down")
  expect saved_path(tab) == [(100, 400), (590, 401), (1080, 398)]
  tab.press_in("Box 1", "right")
  tab.press("tab")
  tab.press("shift+up")
  expect saved(tab).areas == [Area { ..box, left: 502, top: 480, right: 702 }]
}

test "the arrows still nudge a point after Undo" {
  set_time_limit(120s)
  tab = open_design(level)
  tab.press_in("Point 2", "left")
  tab.press("ctrl+z")
  tab.press("up")
  expect saved_path(tab) == [(100, 400), (1100, 398)]
}

const handles: List<(Text, Handle)> = [
  ("Whole path", :path(0)),
  ("Point 1", :point(0, 0)),
  ("Point 2", :point(0, 1)),
  ("Point 3", :point(0, 2)),
  ("Add a point after point 1", :midpoint(0, 0)),
  ("Box 1", :area(0)),
  ("Top left corner", :corner(0, 0)),
]

const bent = Design {
  ..with_path(level, [
    Pixel { x: 100, y: 400 },
    Pixel { x: 600, y: 300 },
    Pixel { x: 1100, y: 400 },
  ]),
  areas: [box, Area { ..box, left: 800, right: 900 }],
}

fn focused_handle(tab: BrowserTab) -> Handle? {
  handles.first_where(((label, _)) => tab.is_visible(label) and tab.is_focused(label))?.1
}

fn expect_arrow_to_nudge(tab: BrowserTab, handle: Handle) {
  var expected = saved(tab)
  editing.move(edit expected, handle, Step { x: 0, y: -2 })
  tab.press("up")
  expect saved(tab) == expected
}

test "whatever has happened, the arrows nudge the handle that has the focus" {
  set_time_limit(180s)
  label = each("Whole path", "Point 2", "Add a point after point 1", "Box 1", "Top left corner")
  tab = open_design(bent)
  for keys in ["", "ctrl+z", "ctrl+z ctrl+y", "delete", "delete ctrl+z", "escape", "other_tab"] {
    tab.store(:local, "design", json.encode(bent))
    tab.focus("Box 2")
    tab.focus("Box 1")
    tab.press_in(label, "left")
    for key in keys.words() {
      if key == "other_tab" {
        tab.store(:local, "design", json.encode(bent))
      } else {
        tab.press(key)
      }
    }

    // A corner goes once its area isn't selected, but undoing a nudge is no reason for that.
    match focused_handle(tab) {
      some(handle) => expect_arrow_to_nudge(tab, handle)
      none => expect label == "Top left corner" and not keys.starts_with("ctrl+z") and keys != ""
    }
  }
}

test "what was dragged has the focus, so the arrows go on nudging it after Undo" {
  set_time_limit(120s)
  (from, handle) = each(((500.0, 500.0), Handle.corner(0, 0)), ((600.0, 400.0), Handle.point(0, 1)))
  tab = open_design(with_box)
  tab.click("Box 1")
  drag(tab, from, (450.0, 450.0))
  expect focused_handle(tab) == handle
  tab.press("left")
  tab.press("ctrl+z")
  expect_arrow_to_nudge(tab, handle)
}

test "a corner can be pulled though another area and the path lie over it" {
  set_time_limit(120s)
  under = Area { kind: :box, left: 200, top: 400, right: 400, bottom: 600 }
  over = Area { kind: :box, left: 300, top: 300, right: 500, bottom: 450 }
  tab = open_design(Design { ..level, areas: [under, over] })
  tab.click("Box 1")
  drag(tab, (400.0, 400.0), (450.0, 500.0))
  expect saved(tab) == Design { ..level, areas: [Area { ..under, top: 500, right: 450 }, over] }
}

test "each area is drawn where it blocks" {
  set_time_limit(120s)
  oval = Area { kind: :oval, left: 100, top: 50, right: 400, bottom: 150 }
  tab = open_design(Design { ..level, areas: [oval, Area { ..box, left: 440 }] })
  expect ["cx", "cy", "rx", "ry"].map(name => tab.attribute(css("ellipse.area"), name) else "")
    == ["250", "100", "150", "50"]
  expect ["x", "y", "width", "height"].map(name => tab.attribute(css("rect.area"), name) else "")
    == ["440", "500", "260", "200"]
}

test "pressing another line's path or point makes it current, and drags it alone" {
  set_time_limit(120s)
  tab = open_design(two_lines)
  drag(tab, (250.0, 400.0), (300.0, 500.0))
  expect tab.attribute("Line 2", "aria-current") == "true" and tab.is_visible("For line 2")
  tab.press("down")
  expect saved_path(tab, line: 1) == [(150, 502), (750, 502)]
  expect saved(tab).lines[0] == two_lines.lines[0]

  tab.finger_down(css("#stage"), 700.0, 200.0)
  tab.finger_move(css("#stage"), 900.0, 200.0)
  tab.finger_up()
  expect tab.attribute("Line 1", "aria-current") == "true" and tab.is_visible("For line 1")
  expect saved_path(tab) == [(100, 200), (900, 200)]
  expect saved_path(tab, line: 1) == [(150, 502), (750, 502)]
}

test "where two paths lie together, it's the current one that's dragged or drawn afresh" {
  set_time_limit(120s)
  line = each(0, 1)
  tab = open_design(with_path(two_lines, two_lines.lines[1].path))
  tab.press_in("Path of line {line + 1}", "enter")
  drag(tab, (250.0, 400.0), (250.0, 600.0))
  expect saved_path(tab, line: line) == [(100, 600), (700, 600)]
  tab.click("Draw")
  drag(tab, (200.0, 200.0), (380.0, 200.0))
  expect saved_path(tab, line: line) == [(200, 200), (380, 200)]
  expect saved_path(tab, line: 1 - line) == [(100, 400), (700, 400)]
}

test "a point of one line isn't left selected once another is chosen" {
  set_time_limit(120s)
  tab = open_design(with_path(two_lines, bent.lines[0].path))
  tab.focus("Point 3")
  expect tab.is_enabled("Remove")
  tab.focus("Line 2")
  expect tab.is_disabled("Remove")
}
