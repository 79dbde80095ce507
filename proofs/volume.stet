// How the steps of a call add up to what the call claims.
part of wastebasket

proof fn listed_work_is_kept(first: Volume, second: Volume, third: Volume) {
  require second.keeps_listed_work(first), third.keeps_listed_work(second)
  claim third.keeps_listed_work(first)
}

proof fn discarding_keeps_work(
  before: Volume,
  after: Volume,
  seat: Size,
  node: NodeId,
  id: LossId,
) {
  require before.tree.is_live(node),
    after.tree.is_after_detaching(before.tree, node),
    identical(after.disk, before.disk)
  require after.baskets.differs_only_at(before.baskets, seat, id),
    after.baskets.last_id == id > before.baskets.last_id
  claim after.keeps_listed_work(before)

  // What was discarded already is in other trees than the live node.
  prove every root: NodeId {
    if before.tree.is_detached(root) {
      after.has_same_work(before, root) and after.remembers(before, root)
    }
  }
}

// A restore only touches a home and one loss, whose node is `root`.
proof fn other_losses_are_untouched(before: Volume, after: Volume, home: NodeId, root: NodeId) {
  require before.tree.is_home(home), identical(after.disk, before.disk)
  require every node: NodeId {
    top = before.tree.links.top(node)
    if tree.is_node(before.tree.nodes, node) and top != home and top != root {
      after.tree.links.top(node) == top
        and tree.is_untouched(after.tree.nodes, before.tree.nodes, node)
    }
  }

  claim every other: NodeId {
    if before.tree.is_detached(other) and other != root {
      after.has_same_work(before, other) and after.remembers(before, other)
    }
  }
}

proof fn moving_keeps_work(before: Volume, after: Volume, seat: Size) {
  require seat < before.homes.size, after.tree.changes_only(before.tree, before.home(seat))
  require identical(after.disk, before.disk), identical(after.baskets, before.baskets)
  claim after.keeps_listed_work(before)
}

proof fn saving_keeps_work(
  before: Volume,
  vacated: Volume,
  roomy: Volume,
  after: Volume,
  previous: NodeId?,
) {
  require vacated.keeps_live_work(before, [previous]),
    roomy.only_purged(vacated),
    after.keeps_live_work(roomy, [])
  require every node: NodeId {
    node == previous or vacated.tree.links.top(node) == before.tree.links.top(node)
  }

  require every node: NodeId { vacated.tree.is_home(node) == before.tree.is_home(node) }
  require vacated.keeps_listed_work(before),
    roomy.keeps_listed_work(vacated),
    after.keeps_listed_work(roomy)
  claim after.keeps_live_work(before, [previous])
  claim after.keeps_listed_work(vacated) and after.keeps_listed_work(before)

  listed_work_is_kept(vacated, roomy, after)
  listed_work_is_kept(before, vacated, after)
}

proof fn purging_nothing_is_fair(lists: Baskets, homes: Map<Text, NodeId>) {
  claim purges_fairly(lists, [], lists, homes)

  history = History { states: [lists] }
  prove history.shows(lists, [], lists, homes)
}

proof fn lost_work_reads_the_same(
  before: Volume,
  after: Volume,
  student: Str,
  path: Str,
  id: LossId,
  inner: Str,
) {
  claim if before.node_at(student, path) is some(node)
      and after.lost_node(student, id) == node
      and after.has_same_work(before, node) {
    after.lost_contents_at(student, id, inner)
      == before.contents_at(student, path.bytes + ['/'] + inner.bytes)
  }

  tree.path_joined(before.tree.nodes, before.homes.get(student) else 0, path, inner)
  if before.node_at(student, path) is some(node) and after.has_same_work(before, node) {
    tree.paths_are_the_same(after.tree.nodes, before.tree, node, inner)
  }
}

proof fn listed_work_reads_the_same(
  before: Volume,
  after: Volume,
  student: Str,
  id: LossId,
  inner: Str,
) {
  claim if before.lost_node(student, id) is some(root)
      and after.lost_node(student, id) == root
      and after.has_same_work(before, root) {
    after.lost_contents_at(student, id, inner) == before.lost_contents_at(student, id, inner)
  }

  if before.lost_node(student, id) is some(root) and after.has_same_work(before, root) {
    tree.paths_are_the_same(after.tree.nodes, before.tree, root, inner)
  }
}

proof fn the_rest_reads_the_same(
  before: Volume,
  after: Volume,
  student: Str,
  id: LossId,
  taken: Str,
  inner: Str,
) {
  require after.keeps_seats(before), not tree.names_in(taken).is_prefix_of(tree.names_in(inner))
  claim if before.homes.position(student) is some(seat)
      and before.lost_node_at(student, id, taken) is some(part)
      and after.keeps_the_rest(before, seat, id, part)
      and before.lost_contents_at(student, id, inner) is some(contents) {
    after.lost_contents_at(student, id, inner) == contents
  }

  if before.homes.position(student) is some(seat)
      and before.lost_node(student, id) is some(root)
      and before.lost_node_at(student, id, taken) is some(part)
      and before.lost_node_at(student, id, inner) is some(file)
      and after.keeps_the_rest(before, seat, id, part) {
    tree.path_goes_down(before.tree, root, inner)
    tree.outer_path_is_a_prefix(before.tree, root, taken, inner)
    prove every step: NodeId {
      if before.tree.links.contains(step, file) { after.tree.has_same_place(before.tree, step) }
    } by {
      forest.contains_is_transitive(before.tree.links, part, step, file)
    }

    tree.path_is_kept(after.tree, before.tree, root, inner, file)
  }
}

proof fn restored_work_reads_the_same(
  before: Volume,
  after: Volume,
  student: Str,
  node: NodeId,
  path: Str,
  inner: Str,
) {
  require after.node_at(student, path) == node, after.has_same_work(before, node)
  claim if tree.node_at(before.tree.nodes, node, inner) is some(file) {
    after.contents_at(student, path.bytes + ['/'] + inner.bytes) == before.contents_of(file)
  }

  tree.path_joined(after.tree.nodes, after.homes.get(student) else 0, path, inner)
  tree.paths_are_the_same(after.tree.nodes, before.tree, node, inner)
}
