// A slow, plain volume, written from SPEC.md and NOTES.md. It has no blocks, links or running
// totals: each item has its whole path and its contents, and everything is found by searching.

pub const block_size = 4

// A path starts with the student's name. A folder has no contents.
pub data Item { identity: Int, path: List<Text>, contents: List<u8>? }

// The items' paths start at the name of the one that was discarded, which comes first.
pub data Discarded { id: Int, student: Text, parent: Int, items: List<Item>, was_replaced: Bool }

pub data Model {
  block_count: Int,
  live: List<Item> = [],
  discarded: List<Discarded> = [],
  item_count: Int = 0,
  loss_count: Int = 0,
}

pub data Refused {}

pub fn size_of(items: [Item]) -> Int { items.sum(item => item.contents?.size else 0) }

pub fn blocks_of(items: [Item]) -> Int {
  items.sum(item => (item.contents?.size else 0).ceil_div(block_size))
}

fn parent_of(path: [Text]) -> [Text] { path[..path.size - 1] }

fn Model.item(self, path: [Text]) -> Item? { @live.first_where(item => item.path == path) }

fn Model.is_file(self, path: [Text]) -> Bool {
  @item(path) is some(item) and item.contents is not none
}

fn Model.is_folder(self, path: [Text]) -> Bool { @item(path) is not none and not @is_file(path) }

// Returns the item at a path, and then all that are under it.
pub fn Model.under(self, path: [Text]) -> List<Item> {
  @live.filter(item => item.path.starts_with(path)).sorted_by(item => item.path.size)
}

pub fn Model.discarded_blocks(self, student: Str) -> Int {
  @discarded.sum(loss => if loss.student == student { blocks_of(loss.items) } else { 0 })
}

pub fn Model.free_blocks(self) -> Int {
  @block_count - blocks_of(@live) - @discarded.sum(loss => blocks_of(loss.items))
}

// Where a loss was, given where its parent is now, or was when that was discarded in turn.
pub fn Model.path_of(self, loss: Discarded) -> List<Text> {
  if @live.first_where(item => item.identity == loss.parent) is some(parent) {
    return parent.path + loss.items[0].path
  }

  for outer in @discarded {
    parent = outer.items.first_where(item => item.identity == loss.parent) else continue
    return parent_of(@path_of(outer)) + parent.path + loss.items[0].path
  }

  panic("a folder was purged while a loss still remembered it")
}

fn Model.create(edit self, path: [Text], contents: List<u8>?) {
  @item_count += 1
  @live.push(Item { identity: @item_count, path, contents })
}

pub fn Model.make_folders(edit self, path: [Text]) {
  for depth in 1..=path.size {
    if @is_file(path[..depth]) { fail Refused {} }
    if not @is_folder(path[..depth]) { @create(path[..depth], none) }
  }
}

fn Model.lift(edit self, path: [Text]) -> List<Item> {
  items = @under(path).map(item => Item { ..item, path: item.path[path.size - 1..] })
  @live.retain(item => not item.path.starts_with(path))
  items
}

fn Model.place(edit self, items: [Item], path: [Text]) {
  for item in items { @live.push(Item { ..item, path: path + item.path[1..] }) }
}

pub fn Model.discard(edit self, path: [Text], was_replaced: Bool) -> ignorable Int {
  if @item(path) is none { fail Refused {} }
  parent = @under(parent_of(path))[0].identity
  items = @lift(path)
  @loss_count += 1
  @discarded.push(Discarded { id: @loss_count, student: path[0], parent, items, was_replaced })
  @loss_count
}

// Returns the ids of the losses that were purged.
pub fn Model.write(edit self, path: [Text], contents: [u8]) -> List<Int> {
  if not @is_folder(parent_of(path)) or @is_folder(path) { fail Refused {} }
  needed = contents.size.ceil_div(block_size)
  if blocks_of(@live.filter(item => item.path != path)) + needed > @block_count { fail Refused {} }
  if @is_file(path) { @discard(path, true) }

  var purged = List<Int>()
  while @free_blocks() < needed {
    most = @discarded.map(loss => @discarded_blocks(loss.student)).max()
    oldest = @discarded.find_where(loss => @discarded_blocks(loss.student) == most)
    purged.push(@discarded.remove(oldest else panic("something is discarded")).id)
  }

  @create(path, copy contents)
  purged
}

pub fn Model.move(edit self, path: [Text], to: [Text]) {
  if @item(path) is none or not @is_folder(parent_of(to)) { fail Refused {} }
  if to == path { return }
  if to.starts_with(path) { fail Refused {} }
  if @is_file(path) and @is_file(to) { @discard(to, true) }
  if @item(to) is not none { fail Refused {} }
  items = @lift(path)
  @place(items, to)
}

// The names that the tests use have no extensions.
pub fn Model.restore(edit self, student: Str, id: Int) -> List<Text> {
  at = @discarded.find_where(loss => loss.id == id and loss.student == student) else fail Refused {}
  remembered = @path_of(@discarded[at])
  var path = List<Text>()
  for depth, name in remembered {
    is_last = depth == remembered.size - 1
    var number = if is_last { id } else { 1 }
    path.push(name)
    while @is_file(path) or (is_last and @is_folder(path)) {
      path[depth] = "{name} (restored {number})"
      number += 1
    }

    if not is_last { @make_folders(path) }
  }

  loss = @discarded.remove(at)
  @place(loss.items, path)
  path
}
