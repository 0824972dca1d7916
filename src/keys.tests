// The help and the key hints. editing.tests has what the keys do to the plan.
import ./testing/keystrokes { escape }
import ./testing/screen { after_typing, row_of }

test "? lists the keys" {
  expect after_typing("?").text().contains("undo, redo")
  expect after_typing("?").text().contains(each("or unpin it", "find moves that leave no problems"))
  expect not after_typing("?" + each(escape, "?", "q")).text().contains("undo, redo")
}

test "the key hints name the keys for pinning and finding" {
  expect row_of(after_typing(""), -1).contains("p pin·f find")
  expect row_of(after_typing("\t"), -1).contains("f find")
}
