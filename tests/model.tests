// A slow, plain volume, written from SPEC.md, README.md and NOTES.md. It has no blocks, links or
// running totals: each item has its whole path and contents, and everything is found by searching.
import wastebasket { Cause, Entry, Kind, Loss, Problem, Saved, Shortage, Version }

// A path starts with the student's name. A folder has no contents.
pub data Item { identity: Int, path: List<Text>, contents: List<u8>? }

// The items' paths start at the name of the one that was discarded, which comes first.
pub data Discarded {
  id: Int,
  student: Text,
  parent: Int,
  items: List<Item>,
  cause: Cause,
  when: Moment,
}

pub data Model {
  block_count: Int,
  block_size: Int,
  live: List<Item> = [],
  discarded: List<Discarded> = [],
  thrown_away: List<Discarded> = [],  // These only say where an earlier loss's folder was.
  item_count: Int = 0,
  loss_count: Int = 0,
}

fn size_of(items: [Item]) -> Int { items.sum(item => item.contents?.size else 0) }

fn Model.blocks_of(self, items: [Item]) -> Int {
  items.sum(item => (item.contents?.size else 0).ceil_div(@block_size))
}

fn kind_of(item: Item) -> Kind {
  if item.contents is none { :folder } else { :file }
}

pub fn joined(path: [Text]) -> Text { path[1..].join("/") }

fn parent_of(path: [Text]) -> [Text] { path[..path.size - 1] }

fn Model.item(self, path: [Text]) -> Item? { @live.first_where(item => item.path == path) }

fn Model.is_file(self, path: [Text]) -> Bool {
  @item(path) is some(item) and item.contents is not none
}

fn Model.is_folder(self, path: [Text]) -> Bool { @item(path) is not none and not @is_file(path) }

// Returns the item at a path, and then all that are under it.
pub fn Model.under(self, path: [Text]) -> List<Item> {
  @live.filter(item => item.path.starts_with(path)).sorted_by(item => item.path.size)
}

fn Model.parse(self, student: Str, text: Str) -> List<Text> fails Problem {
  if @item([student]) is none { fail :unknown_student }
  var path: List<Text> = [student]
  for name in text.split('/') {
    if name == "." or name == ".." { fail :bad_path }
    if name != "" { path.push(name) }
  }

  path
}

// Parses a path that something could be put at, or taken from.
fn Model.parse_spot(self, student: Str, text: Str) -> List<Text> fails Problem {
  path = @parse(student, text)
  if path.size == 1 { fail :bad_path }
  if @existing(parent_of(path)).contents is not none { fail :not_a_folder }
  path
}

fn Model.existing(self, path: [Text]) -> Item fails Problem {
  for depth in 1..path.size {
    if @is_file(path[..depth]) { fail :not_a_folder }
  }

  @item(path) else fail :missing
}

pub fn Model.read(self, student: Str, text: Str) -> List<u8> fails Problem {
  @existing(@parse(student, text)).contents else fail :not_a_file
}

pub fn Model.list(self, student: Str, text: Str) -> List<Entry> fails Problem {
  folder = @parse(student, text)
  if @existing(folder).contents is not none { fail :not_a_folder }
  children = @under(folder).filter(item => item.path.size == folder.size + 1)
  children.sorted_by(item => item.path).map(item => {
    all = @under(item.path)
    Entry {
      name: item.path[folder.size],
      kind: kind_of(item),
      size: size_of(all),
      blocks: @blocks_of(all),
    }
  })
}

fn Model.position_of(self, student: Str, id: Int) -> Size fails Problem {
  _ = @parse(student, "")
  @discarded.find_where(loss => loss.id == id and loss.student == student) else fail :not_restorable
}

// Returns a model whose only student has this loss in place of their home folder.
fn Model.inside(self, student: Str, id: Int) -> Model fails Problem {
  items = @discarded[@position_of(student, id)].items
  var inside = Model { block_count: @block_count, block_size: @block_size }
  inside.place(items, [student])
  inside
}

pub fn Model.read_lost(self, student: Str, id: Int, inner: Str) -> List<u8> fails Problem {
  @inside(student, id).read(student, inner)
}

pub fn Model.list_lost(self, student: Str, id: Int, inner: Str) -> List<Entry> fails Problem {
  @inside(student, id).list(student, inner)
}

pub fn Model.losses(self, student: Str) -> List<Loss> fails Problem {
  _ = @parse(student, "")
  @discarded.reversed().filter(loss => loss.student == student).map(loss => @describe(loss))
}

pub fn Model.versions(self, student: Str, text: Str) -> List<Version> fails Problem {
  path = @parse(student, text)
  var versions = List<Version>()
  for loss in @discarded.reversed() {
    own_path = @path_of(loss)
    item = loss.items.first_where(item => own_path + item.path[1..] == path) else continue
    all = loss.items.filter(other => other.path.starts_with(item.path))
    versions.push(Version {
      loss: @describe(loss),
      inner: joined(item.path),
      kind: kind_of(item),
      size: size_of(all),
      blocks: @blocks_of(all),
    })
  }

  versions
}

fn Model.describe(self, loss: Discarded, path_limit: Int = 4096) -> Loss {
  Loss {
    id: loss.id,
    student: loss.student,
    path: shown(joined(@path_of(loss)), path_limit),
    kind: kind_of(loss.items[0]),
    size: size_of(loss.items),
    blocks: @blocks_of(loss.items),
    cause: loss.cause,
    when: loss.when,
  }
}

// A path of over `limit` bytes keeps as many of its last characters as fit after "…".
fn shown(path: Str, limit: Int) -> Text {
  if path.size <= limit { return path }
  var start = path.size - (limit - "…".size)
  while path.bytes[start..].utf8() is none { start += 1 }
  "…{path[start..]}"
}

pub fn Model.discarded_blocks(self, student: Str) -> Int fails Problem {
  @losses(student).sum(loss => loss.blocks)
}

fn Model.weight(self, student: Str) -> Int {
  @discarded.sum(loss => if loss.student == student { @blocks_of(loss.items) } else { 0 })
}

pub fn Model.free_blocks(self) -> Int {
  @block_count - @blocks_of(@live) - @discarded.sum(loss => @blocks_of(loss.items))
}

// Where a loss was, given where its parent is now, or was when that was discarded in turn.
pub fn Model.path_of(self, loss: Discarded) -> List<Text> {
  if @live.first_where(item => item.identity == loss.parent) is some(parent) {
    return parent.path + loss.items[0].path
  }

  for outer in @discarded + @thrown_away {
    parent = outer.items.first_where(item => item.identity == loss.parent) else continue
    return parent_of(@path_of(outer)) + parent.path + loss.items[0].path
  }

  panic("a folder was purged while a loss still remembered it")
}

fn Model.create(edit self, path: [Text], contents: List<u8>?) {
  @item_count += 1
  @live.push(Item { identity: @item_count, path, contents })
}

pub fn Model.enroll(edit self, student: Str) fails Problem {
  if @item([student]) is not none { fail :already_enrolled }
  @create([student], none)
}

pub fn Model.make_folders(edit self, student: Str, text: Str) fails Problem {
  path = @parse(student, text)
  for depth in 1..=path.size {
    if @is_file(path[..depth]) { fail :not_a_folder }
    if not @is_folder(path[..depth]) { @create(path[..depth], none) }
  }
}

fn Model.lift(edit self, path: [Text]) -> List<Item> {
  items = @under(path).map(item => Item { ..item, path: item.path[path.size - 1..] })
  @live.retain(item => not item.path.starts_with(path))
  items
}

fn Model.place(edit self, items: [Item], path: [Text]) {
  for item in items { @live.push(Item { ..item, path: path + item.path[1..] }) }
}

fn Model.discard(edit self, path: [Text], cause: Cause, when: Moment) -> Int {
  parent = @under(parent_of(path))[0].identity
  items = @lift(path)
  @loss_count += 1
  @discarded.push(Discarded { id: @loss_count, student: path[0], parent, items, cause, when })
  @loss_count
}

pub fn Model.delete(edit self, student: Str, text: Str, now: Moment) -> Int fails Problem {
  path = @parse_spot(student, text)
  _ = @existing(path)
  @discard(path, :deleted, now)
}

pub fn Model.write(edit self, student: Str, text: Str, contents: [u8], now: Moment) -> Saved
    fails Problem {
  path = @parse_spot(student, text)
  if @is_folder(path) { fail :not_a_file }
  if text.ends_with("/") { fail :not_a_folder }
  if @item(path)?.contents == contents { return Saved {} }
  needed = contents.size.ceil_div(@block_size)
  available = @block_count - @blocks_of(@live.filter(item => item.path != path))
  if needed > available { fail :no_room(Shortage { needed, available }) }

  var saved = Saved {}
  if @is_file(path) { saved.replaced = @discard(path, :replaced, now) }
  while @free_blocks() < needed {
    most = @discarded.map(loss => @weight(loss.student)).max()
    oldest = @discarded.find_where(loss => @weight(loss.student) == most)
      else panic("something is discarded")
    saved.purged.push(@describe(@discarded[oldest], path_limit: 256))
    @discarded.remove(oldest)
  }

  @create(path, copy contents)
  saved
}

pub fn Model.move(edit self, student: Str, text: Str, to_text: Str, now: Moment) -> Int?
    fails Problem {
  path = @parse_spot(student, text)
  _ = @existing(path)
  to = @parse_spot(student, to_text)
  if @is_file(path) and to_text.ends_with("/") and not @is_folder(to) { fail :not_a_folder }
  if to == path { return none }
  if to.starts_with(path) { fail :into_itself }
  var replaced: Int? = none
  if @is_file(path) and @is_file(to) { replaced = @discard(to, :replaced, now) }
  if @item(to) is not none { fail :already_exists }
  items = @lift(path)
  @place(items, to)
  replaced
}

pub fn Model.restore(edit self, student: Str, id: Int) -> Text fails Problem {
  at = @position_of(student, id)
  remembered = @path_of(@discarded[at])
  loss = @discarded.remove(at)
  @put_back(loss.items, remembered, id)
}

pub fn Model.restore_part(edit self, student: Str, id: Int, text: Str) -> Text fails Problem {
  var inside = @inside(student, id)
  path = @parse(student, text)
  _ = inside.existing(path)
  if path.size == 1 { return @restore(student, id) }

  at = @position_of(student, id)
  remembered = @path_of(@discarded[at]) + path[1..]
  items = inside.lift(path)
  @discarded[at].items.retain(item => not items.any(taken => taken.identity == item.identity))
  @put_back(items, remembered, id)
}

pub fn Model.throw_away(edit self, student: Str, id: Int) -> Loss fails Problem {
  at = @position_of(student, id)
  loss = @describe(@discarded[at])
  @thrown_away.push(@discarded.remove(at))
  loss
}

fn Model.put_back(edit self, items: [Item], remembered: [Text], id: Int) -> Text {
  var path = List<Text>()
  for depth, name in remembered {
    is_last = depth == remembered.size - 1
    is_file = is_last and kind_of(items[0]) == :file
    stem_size = if is_file { stem_size_of(name) } else { name.size }
    var number = 1
    path.push(name)
    while @is_file(path) or (is_last and @is_folder(path)) {
      label = if not is_last { "{number}" } else if number == 1 { "{id}" } else { "{id}-{number}" }
      path[depth] = "{name[..stem_size]} (restored {label}){name[stem_size..]}"
      number += 1
    }

    if not is_last and not @is_folder(path) { @create(path, none) }
  }

  @place(items, path)
  joined(path)
}

// A file's extension starts at its last dot, unless that's where its name starts.
fn stem_size_of(name: Str) -> Size {
  for at in reverse 1..name.size {
    if name[at] == '.' { return at }
  }

  name.size
}
