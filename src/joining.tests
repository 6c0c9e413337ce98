import ./settling
import ./sketches { export, shot_names, with_shots }

fn joined(names: Str, exports: Str) -> Text { shot_names(with_shots(names, exports)) }

test "added panels join the shot that's on both sides of them" {
  expect joined("aa", "AB AxyzB") == "aaaaa/"
  expect joined("aabb", "ABCD vAwBxCyDz") == "-aaa-bbb-/"
  expect joined("a-a", "ABC AxByC") == "a---a/"
}

test "a side is the panel that's there now, even if it was moved or has just returned" {
  expect joined("aba", "ABC CxAyB") == "aaa-b/"
  expect joined("aa", "AB A AxB") == "aaa/"
}

test "a panel that's redrawn, moved or brought back doesn't join" {
  expect joined("a-a", "ABC AbC") == "a-a/"
  expect joined("aa-", "ABC ACB") == "a-a/"
  expect joined("aab", "ABC AB ACB") == "aba/"
}

test "a panel doesn't join in the place of another shot's shelved panel, whenever that left" {
  expect joined("aba", each("ABC AxyC", "ABC AC AxyC")) == "a--a/b"
  expect joined("abaa", "ABCD ACD AxCyD") == "a-aaa/b"
  expect joined("aaa", each("ABC AxyC", "ABC AC AxyC")) == "aaaa/a"
  expect joined("aaba", "ABCD AxyD") == "a--a/ab"
}

test "a shelved panel that's dismissed, or in no shot, keeps no panel out" {
  var board = with_shots("aba", "ABC NAC")
  if each(true, false) {
    settling.dismiss(edit board, 2)
  } else {
    board.shelf[0] = Panel { ..board.shelf[0], shot: none, frames: 6 }
  }

  expect shot_names(board.after_export(export("NAxC"))).starts_with("-aaa/")
}
