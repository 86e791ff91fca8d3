import ./design { Design, Lines }
import ./samples { block_briefs, level_line }

fn arranged(lines: Lines) -> Arrangement {
  arrange(block_briefs(Design { lines, areas: [], outline: 0 }))
}

fn sizes(lines: Lines) -> List<Int> {
  :fitted(composition) = arranged(lines) else panic("the lines should fit")
  composition.layouts.map(layout => layout?.size else 0)
}

fn refusal_of(lines: Lines) -> Refusal { arranged(lines).refusal() else panic("it shouldn't fit") }

// The line that's named, and why.
fn blame(lines: Lines) -> (Size, Reason) {
  refusal = refusal_of(lines)
  (refusal.line, refusal.reason)
}

// Five letters take 3 ems, so this gets 150 px.
const roomy = level_line("ABCDE", 100, 551, 600)
const cramped = level_line("ABCD", 100, 140, 200)
const hebrew = level_line("ש", 100, 700, 400)

test "lines that are clear of one another are set just as each is alone" {
  lines: Lines = [level_line("AB", 100, 700, 200), roomy]
  :fitted(composition) = arranged(lines) else panic("they're far apart")
  for i, line in lines {
    expect arranged([line]) is :fitted(alone) and alone.layouts[0] == composition.layouts[i]
  }

  expect sizes(lines) == [200, 150]
}

test "a blank line takes no room, and has no layout" {
  blank = level_line("   ", 100, 551, 600)
  expect sizes([blank, roomy, blank]) == [0, 150, 0]
  expect arranged([blank, blank]) is :blank
}

test "the first line that can't be set is named, and the others are kept for the guides" {
  undrawn = level_line("Ø", 100, 700, 400)
  expect refusal_of([roomy, cramped, hebrew])
    is Refusal { line: 1, reason: :no_room(_), fits: [:fitted(_), :unset(:no_room(_)), _] }
  expect refusal_of([hebrew, cramped, roomy]) is Refusal {
    line: 0,
    reason: :right_to_left('ש'),
    fits: [:unset(:right_to_left('ש')), _, :fitted(_)],
  }

  expect refusal_of([roomy, undrawn])
    is Refusal { line: 1, reason: :undrawn("Ø"), fits: [_, :unset(:undrawn("Ø"))] }
}

test "of lines that lack room only together, the later is named" {
  tight = level_line("ABCD", 100, 180, 200)
  blank = level_line("", 100, 180, 200)
  expect blame([tight, tight]) is (1, :crowded)
  expect blame([tight, tight, each(roomy, blank, tight)]) is (1, :crowded)
  expect blame([tight, roomy, tight]) is (2, :crowded)
  expect blame([blank, tight, tight]) is (2, :crowded)
}

test "the limit on characters is for all the lines together" {
  rows = [200, 400].map(y => level_line("A".repeat(50), 40, 1241, y))
  expect sizes(rows + [level_line("A".repeat(50), 40, 1241, 600)]) == [40, 40, 40]
  expect blame(rows + [level_line(each("A", " ").repeat(51), 40, 1241, 600)]) is (_, :too_long(151))
  expect blame([level_line("A".repeat(151), 0, 9, 9), level_line("ש", 0, 9, 9)])
    is (_, :too_long(152))
}

test "beside a line that can't be spelled, length is the reason only if it's the first problem" {
  (long, half) = (level_line("A".repeat(151), 0, 9, 9), level_line("A".repeat(80), 0, 9, 9))
  expect blame([roomy, long, hebrew]) is (_, :too_long(157))
  expect blame([hebrew, long]) is (0, :right_to_left(_))
  expect blame([cramped, long, hebrew]) is (0, :no_room(_))
  expect blame([half, half, hebrew]) is (0, :no_room(_))
  expect blame([cramped, long]) is (_, :too_long(155))
}

test "a tool is told of the first flaw in its own lines, and of a headline that's too long" {
  refusal = refusal_of([cramped, hebrew, level_line("Ø", 100, 700, 400)])
  expect refusal.first_flaw([0]) is none and refusal.first_flaw([2]) is some(:undrawn(_))
  expect refusal.first_flaw([0, 1, 2]) is some(:right_to_left(_))
  long = level_line("A".repeat(151), 0, 9, 9)
  expect refusal_of([roomy, long, hebrew]).first_flaw([each(0, 1, 2)]) is some(:too_long(_))
}
