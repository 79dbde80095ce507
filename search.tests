import ./blocks { BlockStore }

test "a node is found under any number of stubs, by its own path alone" {
  var files = Tree.new(), disk = BlockStore.new(0, 1) else panic("the shape is valid")
  home = files.new_folder()

  // A wren is detached from each of ten nested folders, which are then erased.
  var wrens = List<NodeId>()
  for depth in 1..=10 {
    files.make_folders(home, "{"a/".repeat(depth)}wren")
    wren = files.find(home, "{"a/".repeat(depth)}wren")
    files.detach(wren)
    wrens.push(wren)
  }

  top = files.find(home, "a")
  files.detach(top)
  files.erase(top, edit disk)

  path = "{each("", "b/")}{"a/".repeat(each(0..=11))}{each("wren", "a")}"
  if each(false, true) { wrens.reverse() }
  var search = Search.new(files, home, path)
  for wren in wrens {
    found = search.visit(files, wren, proof_only(home))
    expect found?.node == if files.path_of(wren) == path { wren } else { none }
  }
}
