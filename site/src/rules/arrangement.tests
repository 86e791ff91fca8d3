import ./design { Design, Lines }
import ./samples { block_briefs, level_line }

fn arranged(lines: Lines) -> Arrangement {
  arrange(block_briefs(Design { lines, areas: [], outline: 0 }))
}

fn sizes(lines: Lines) -> List<Int> {
  :fitted(composition) = arranged(lines) else panic("the lines should fit")
  composition.layouts.map(layout => layout?.size else 0)
}

// Five letters take 3 ems, so this gets 150 px.
const roomy = level_line("ABCDE", 100, 551, 600)
const cramped = level_line("ABCD", 100, 140, 200)

test "lines that are clear of one another are set just as each is alone" {
  lines: Lines = [level_line("AB", 100, 700, 200), roomy]
  :fitted(composition) = arranged(lines) else panic("they're far apart")
  for i, line in lines {
    expect arranged([line]) is :fitted(alone) and alone.layouts[0] == composition.layouts[i]
  }

  expect sizes(lines) == [200, 150]
}

test "a blank line takes no room, and has no layout" {
  blank = level_line("   ", 100, 551, 600)
  expect sizes([blank, roomy, blank]) == [0, 150, 0]
  expect arranged([blank, blank]) is :blank
}

test "the first line that can't be set is named, and the others are kept for the guides" {
  hebrew = level_line("ש", 100, 700, 400)
  expect arranged([roomy, cramped, hebrew]) is :unset(1, [:fitted(_), :no_room(_), _])
  expect arranged([hebrew, cramped, roomy]) is :unset(0, [:right_to_left('ש'), _, :fitted(_)])
  expect arranged([roomy, level_line("Ø", 100, 700, 400)]) is :unset(1, [_, :undrawn("Ø")])
}

test "of lines that lack room only together, the later is named" {
  tight = level_line("ABCD", 100, 180, 200)
  blank = level_line("", 100, 180, 200)
  expect arranged([tight, tight]) is :crowded(1, _)
  expect arranged([tight, tight, each(roomy, blank, tight)]) is :crowded(1, _)
  expect arranged([tight, roomy, tight]) is :crowded(2, _)
  expect arranged([blank, tight, tight]) is :crowded(2, _)
}

test "the limit on characters is for all the lines together" {
  rows = [200, 400].map(y => level_line("A".repeat(50), 40, 1241, y))
  expect sizes(rows + [level_line("A".repeat(50), 40, 1241, 600)]) == [40, 40, 40]
  expect arranged(rows + [level_line(each("A", " ").repeat(51), 40, 1241, 600)]) is :too_long(151)
  expect arranged([level_line("A".repeat(151), 0, 9, 9), level_line("ש", 0, 9, 9)])
    is :too_long(152)
}
