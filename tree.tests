import ./blocks { BlockStore }

// Returns a tree and its home folder, which has a file of 5 bytes and 2 blocks at art/oil/heron.
fn sample() -> (Tree, NodeId) {
  var tree = Tree.new(), disk = BlockStore.new(2, 4) else panic("the shape is valid")
  home = tree.new_folder()
  tree.make_folders(home, "art/oil")
  file = tree.new_file(disk.store("heron"), 2)
  spot = tree.locate(home, "art/oil/heron")
  tree.attach(file, spot)
  (tree, home)
}

test "extra slashes mean nothing" {
  (tree, home) = sample()
  path = each("art/oil/heron", "/art//oil/heron/")
  expect tree.path_of(tree.find(home, path)) == "art/oil/heron"
  expect tree.at(tree.locate(home, path)) == tree.find(home, path)
  expect tree.find(home, each("", "/")) == home
}

test "a path that leads nowhere says why" {
  (tree, home) = sample()
  expect tree.find(home, "art/ink") fails :missing
  expect tree.locate(home, "art/ink/wren") fails :missing
  expect tree.find(home, "art/oil/heron/beak") fails :not_a_folder
  expect tree.locate(home, "art/oil/heron/beak") fails :not_a_folder
  expect tree.find(home, "art/..") fails :bad_path
  expect tree.locate(home, each("", "/", "art/.")) fails :bad_path
}

test "a refused path makes no folders" {
  var (tree, home) = sample()
  expect tree.make_folders(home, "ink/..") fails :bad_path
  expect tree.make_folders(home, "art/oil/heron/beak") fails :not_a_folder
  expect tree.nodes.size == 4
}

test "a folder's totals leave and return with it" {
  var (tree, home) = sample()
  oil = tree.find(home, "art/oil")
  expect tree.nodes[home].size == 5 and tree.nodes[home].blocks == 2
  tree.detach(oil)
  expect tree.nodes[home].size == 0 and tree.nodes[home].blocks == 0 and tree.nodes[oil].blocks == 2
  tree.attach(oil, Spot { folder: home, name: "oil" })
  expect tree.nodes[home].blocks == 2 and tree.nodes[tree.find(home, "art")].blocks == 0
}

test "a detached node's path follows its folder" {
  var (tree, home) = sample()
  heron = tree.find(home, "art/oil/heron")
  art = tree.find(home, "art")
  tree.detach(heron)
  tree.detach(art)
  tree.attach(art, Spot { folder: home, name: "spring" })
  expect tree.path_of(heron) == "spring/oil/heron"
  expect tree.find(home, "spring/oil/heron") fails :missing
}

test "a path is only shortened if it doesn't fit, and never inside a character" {
  var (tree, home) = sample()
  tree.make_folders(home, "art/🎨🎨")
  folder = tree.find(home, "art/🎨🎨")
  (limit, shown) = each((12, "art/🎨🎨"), (11, "…🎨🎨"), (10, "…🎨"), (4, "…"), (3, "…"))
  expect tree.shortened_path_of(folder, limit) == shown
}

fn Tree.used_count(self) -> Int { @nodes.size - @vacant.size }

// Returns a tree and its home, with art/oil/heron and art/oil/wren detached, and art then erased.
fn with_stubs(edit disk: BlockStore) -> (Tree, NodeId, NodeId, NodeId) {
  var tree = Tree.new()
  home = tree.new_folder()
  for path in ["art/oil/heron", "art/oil/wren", "art/ink/owl"] { tree.make_folders(home, path) }
  heron = tree.find(home, "art/oil/heron")
  wren = tree.find(home, "art/oil/wren")
  art = tree.find(home, "art")
  for id in [heron, wren, art] { tree.detach(id) }
  tree.erase(art, edit disk)
  (tree, home, heron, wren)
}

test "erased folders leave stubs for just as long as a detached node's path needs them" {
  var disk = BlockStore.new(2, 4) else panic("the shape is valid")
  var (tree, _, heron, wren) = with_stubs(edit disk)
  expect tree.path_of(heron) == "art/oil/heron" and tree.used_count() == 5
  tree.erase(heron, edit disk)
  expect tree.path_of(wren) == "art/oil/wren" and tree.used_count() == 4
  tree.erase(wren, edit disk)
  expect tree.used_count() == 1
}

test "putting back the last node that needs some stubs drops them" {
  var disk = BlockStore.new(2, 4) else panic("the shape is valid")
  var (tree, home, heron, wren) = with_stubs(edit disk)
  tree.restore_detached(home, heron, 1)
  expect tree.find(home, "art/oil/heron") == heron and tree.used_count() == 7
  tree.restore_detached(home, wren, 2)
  expect tree.find(home, "art/oil/wren") == wren and tree.used_count() == 5
}
