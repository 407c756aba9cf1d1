// Each character is a sample: a or b for that thread alone, X for both, and a dot for neither.
fn together(picture: Str) -> Size? {
  var first = List<Size>(), second = List<Size>()
  for sample, mark in picture.bytes {
    if mark is 'a' | 'X' { first.push(sample) }
    if mark is 'b' | 'X' { second.push(sample) }
  }

  (try find(first, second, picture.size)).together
}

test "threads that swap back and forth are compared" {
  expect together("abab") == 0
  expect together("bb.aa.bb.aa") == 0
  expect together("aaaXbbbXaaabbb") == 2
}

test "one phase after another isn't compared" {
  expect together(each("", "aaaa", "aaaabbbb", "bb..aa", "aaaXbbb", "aabbbbaa")) is none
}

test "waking briefly in another's phase isn't a turn" {
  expect together("aaaabaaaaaaabbbbbbbabbbb") is none
}

test "a window with plenty of overlap always counts" {
  expect together("XXXXXXXX") == 8
  expect together("aXXXb...") == 3
}

type Mark = neither | first | second | both

test "the overlap is the number of samples with both busy" (marks: List<Mark>) {
  picture = marks.map(mark => [".", "a", "b", "X"][Int(mark)]).join("")
  if together(picture) is some(count) { expect count == marks.count(mark => mark is :both) }
}
