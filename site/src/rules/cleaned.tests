import ./layout { Part }
import ./pins { set_pinned }
import ./script { Script }

fn may_remove(script: Script, positions: [Size]) -> Bool {
  var cleaned = Cleaned(script.macro())
  cleaned.try_removing(Set.of(positions))
}

test "a removal is kept only if the form ends up identical" {
  var script = Script()
  script.press(:tab)
  script.write("a")
  script.press(:backspace)
  expect may_remove(script, [2, 3, 4, 5])
  expect not may_remove(script, [4, 5])
}

test "the focus and the selection are part of the form" {
  var script = Script()
  script.press(:tab)
  script.write("a")
  script.chord(:control, :character('a'))
  script.press(:tab, times: 7)
  expect may_remove(script, [4, 5, 6, 7])
  expect not may_remove(script, [4, 5, 6, 7] + List.filled_by(14, i => Size(8 + i)))
  expect not may_remove(script, [20, 21])
}

test "a modifier stays if it applies to anything, even where the form ignores it" {
  var script = Script()
  script.press(:tab)
  script.write("@")
  expect not may_remove(script, [2, 5])
}

test "a click stays if it's all that parts two others" {
  var script = Script()
  for part in [Part.more, Part.name, Part.more] { script.click(part.middle()) }
  expect not may_remove(script, [2, 3])
}

test "half of a hold can't be removed" {
  var script = Script()
  script.press(:left)
  expect may_remove(script, [0, 1])
  expect not may_remove(script, [0]) and not may_remove(script, [1])
}

test "no part of a pinned clip can be removed, but the next press of its key can" {
  var script = Script()
  script.hold(:named(:left), 1)
  script.press(:left)
  script.drag(Part.name.point_at(20), Part.name.point_at(60))
  script.glide(Part.email.middle())
  pinned = Cleaned(set_pinned(script.macro(), [0, 5], true))
  for (positions, is_free) in [
    (Set<Size>.of([0, 1, 2]), false),
    (Set<Size>.of([1]), false),
    (Set<Size>.of([2, 3]), false),
    (Set<Size>.of([3, 4]), true),
    (Set<Size>.of([6]), false),
    (Set<Size>.of([13]), true),
  ] {
    var cleaned = copy pinned, unpinned = Cleaned(script.macro())
    expect cleaned.try_removing(positions) == is_free
    expect unpinned.try_removing(positions)
  }
}

test "a typo stays if any pinned press comes before it's mended" {
  var script = Script()
  script.press(:tab)
  script.chord(:control, :character('s'))
  script.write("x")
  script.chord(:control, :character('s'))
  script.press(:backspace)
  script.chord(:control, :character('s'))
  (pins, is_free) =
    each<(List<Size>, Bool)>(([3, 15], true), ([9], false), ([8], false), ([3, 9, 15], false))
  var cleaned = Cleaned(set_pinned(script.macro(), pins, true))
  expect cleaned.try_removing(Set.of([6, 7, 12, 13])) == is_free
}
