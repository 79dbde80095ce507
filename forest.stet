// Which nodes are attached under which. This is only for the proofs, and none of it is ever run.
//
// Each home folder is the top of one tree, and so is each discarded node. The real links could
// form a cycle for all that their types say, so this keeps a rank that rises away from the top.

spec data Link { parent: u32?, rank: Int }

// The links are by node id. A node that's past their end has no parent.
pub spec type Forest { links: List<Link> }
  claim @links.size <= 1 << 32
  claim every link in @links {
    link.rank >= 0
      and if link.parent is some(parent) {
        parent < @links.size and @links[parent].rank < link.rank
      }
  }

pub spec fn Forest.new() -> Forest { Forest { links: [] } }

pub spec fn Forest.parent(self, id: u32) -> u32? {
  if id < @links.size { @links[id].parent } else { none }
}

pub spec fn Forest.rank(self, id: u32) -> Int {
  claim result >= 0 and if @parent(id) is some(parent) { @links[parent].rank < result }

  if id < @links.size { @links[id].rank } else { 0 }
}

pub spec fn Forest.top(self, id: u32) -> u32 {
  decreases @rank(id)
  claim @parent(result) is none

  if @parent(id) is some(parent) { @top(parent) } else { id }
}

// Whether `id` is `outer` itself, or is attached anywhere under it.
pub spec fn Forest.contains(self, outer: u32, id: u32) -> Bool {
  decreases @rank(id)
  claim if result {
    @top(outer) == @top(id) and (outer == id or @rank(outer) < @rank(id))
  }

  claim if outer == @top(id) { result }

  id == outer or (@parent(id) is some(parent) and @contains(outer, parent))
}

// Puts a top under a node of another tree.
pub spec fn Forest.attached(self, id: u32, folder: u32) -> Forest {
  opaque

  require @parent(id) is none, @top(folder) != id
  claim result.is_relinked(self, id, folder)

  Forest {
    links: range_list(0, max(@links.size, max(Int(id), Int(folder)) + 1)).map(other => Link {
      parent: if other == id { folder } else { @parent(u32.wrap(other)) },
      rank: @rank(u32.wrap(other))
        + if @top(u32.wrap(other)) == id { @rank(folder) + 1 } else { 0 },
    }),
  }
}

pub spec fn Forest.detached(self, id: u32) -> Forest {
  opaque

  claim result.is_relinked(self, id, none)

  if id >= @links.size { return self }
  Forest { links: @links.with_item_at(id, Link { parent: none, rank: @rank(id) }) }
}

// Takes a whole tree apart.
pub spec fn Forest.erased(self, top: u32) -> Forest {
  opaque

  claim result.is_erased(self, top)

  Forest {
    links: range_list(0, @links.size).map(id => Link {
      parent: if @top(u32.wrap(id)) == top { none } else { @links[id].parent },
      rank: @links[id].rank,
    }),
  }
}

pub spec fn Forest.is_relinked(self, before: Forest, id: u32, parent: u32?) -> Bool {
  every other: u32 {
    @parent(other) == if other == id { parent } else { before.parent(other) }
  }
}

pub spec fn Forest.is_erased(self, before: Forest, top: u32) -> Bool {
  every id: u32 {
    @parent(id) == if before.top(id) == top { none } else { before.parent(id) }
  }
}

pub proof fn top_after_attaching(before: Forest, after: Forest, id: u32, folder: u32, other: u32) {
  require before.parent(id) is none, before.top(folder) != id, after.is_relinked(before, id, folder)
  decreases after.rank(other)
  claim after.top(other)
    == if before.top(other) == id { before.top(folder) } else { before.top(other) }

  if after.parent(other) is some(parent) { top_after_attaching(before, after, id, folder, parent) }
}

pub proof fn top_after_detaching(before: Forest, after: Forest, id: u32, other: u32) {
  require after.is_relinked(before, id, none)
  decreases before.rank(other)
  claim after.top(other) == if before.contains(id, other) { id } else { before.top(other) }

  if before.parent(other) is some(parent) { top_after_detaching(before, after, id, parent) }
}

pub proof fn top_after_erasing(before: Forest, after: Forest, top: u32, id: u32) {
  require after.is_erased(before, top)
  decreases before.rank(id)
  claim after.top(id) == if before.top(id) == top { id } else { before.top(id) }

  if before.parent(id) is some(parent) { top_after_erasing(before, after, top, parent) }
}

pub proof fn contains_after_attaching(
  before: Forest,
  after: Forest,
  id: u32,
  folder: u32,
  outer: u32,
  other: u32,
) {
  require before.parent(id) is none, before.top(folder) != id, after.is_relinked(before, id, folder)
  decreases after.rank(other)
  claim after.contains(outer, other)
    == (before.contains(outer, other)
      or (before.top(other) == id and before.contains(outer, folder)))

  if after.parent(other) is some(parent) {
    contains_after_attaching(before, after, id, folder, outer, parent)
  }
}

pub proof fn contains_after_erasing(before: Forest, after: Forest, top: u32, outer: u32, id: u32) {
  require after.is_erased(before, top)
  decreases before.rank(id)
  claim after.contains(outer, id)
    == if before.top(id) == top { outer == id } else { before.contains(outer, id) }

  if before.parent(id) is some(parent) { contains_after_erasing(before, after, top, outer, parent) }
}

pub proof fn contains_after_detaching(
  before: Forest,
  after: Forest,
  id: u32,
  outer: u32,
  other: u32,
) {
  require after.is_relinked(before, id, none)
  decreases before.rank(other)
  claim after.contains(outer, other)
    == (before.contains(outer, other)
      and (before.contains(id, outer) or not before.contains(id, other)))

  if before.parent(other) is some(parent) {
    contains_after_detaching(before, after, id, outer, parent)
  }
}

pub proof fn contains_is_transitive(forest: Forest, outer: u32, middle: u32, id: u32) {
  decreases forest.rank(id)
  claim if forest.contains(outer, middle) and forest.contains(middle, id) {
    forest.contains(outer, id)
  }

  if forest.parent(id) is some(parent) { contains_is_transitive(forest, outer, middle, parent) }
}

pub proof fn contains_parent(forest: Forest, outer: u32, id: u32) {
  require forest.contains(outer, id)
  decreases forest.rank(id)
  claim if forest.parent(outer) is some(parent) { forest.contains(parent, id) }

  if id != outer and forest.parent(id) is some(parent) { contains_parent(forest, outer, parent) }
}

pub proof fn siblings_are_apart(forest: Forest, one: u32, other: u32, id: u32) {
  decreases forest.rank(id)
  claim if forest.parent(one) == forest.parent(other)
      and forest.contains(one, id)
      and forest.contains(other, id) {
    one == other
  }

  if forest.parent(id) is some(parent) { siblings_are_apart(forest, one, other, parent) }
}

pub proof fn outer_has_child(forest: Forest, outer: u32, id: u32) {
  decreases forest.rank(id)
  claim if forest.contains(outer, id) and outer != id {
    any child: u32 { forest.parent(child) == outer }
  }

  if forest.parent(id) is some(parent) { outer_has_child(forest, outer, parent) }
}

// What's true of a top, and passes from each node to those attached to it, is true of its tree.
pub proof fn spreads_down(forest: Forest, holds: fn(u32) -> Bool, id: u32) {
  require holds(forest.top(id))
  require every other: u32 {
    if forest.parent(other) is some(parent)
        and forest.top(other) == forest.top(id)
        and holds(parent) {
      holds(other)
    }
  }

  decreases forest.rank(id)
  claim holds(id)

  if forest.parent(id) is some(parent) { spreads_down(forest, holds, parent) }
}
