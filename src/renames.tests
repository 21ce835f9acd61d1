test "renamings chain, in any order and any case" {
  renames = Renames.read(["b = C", "a=B"], ["A", "Z"])
  expect ["A", "B", "C", "Z"].map(name => renames.apply(name)) == ["C", "C", "C", "Z"]
}

test "a renaming that can't be right is refused" {
  expect Renames.read([each("A", "A=", "=B")], ["A"]) fails BadRename { .. }
  expect Renames.read(["X=B"], ["A"]) fails BadRename { why: `the file has no shares of "X"` }
  expect Renames.read(["A=B", "a=C"], ["A"]) fails BadRename { why: `"a" is renamed twice` }
  expect Renames.read(["A=B", "B=A"], ["A"]) fails BadRename {
    why: `the renamings of "A" go round in a circle`,
  }
}
