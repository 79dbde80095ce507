// How the steps of a call add up to what the call claims.
part of wastebasket

proof fn listed_work_is_kept(first: Volume, second: Volume, third: Volume) {
  require second.keeps_listed_work(first), third.keeps_listed_work(second)
  claim third.keeps_listed_work(first)
}

proof fn discarding_keeps_work(
  before: Volume,
  after: Volume,
  seat: Size,
  node: NodeId,
  id: LossId,
) {
  require before.tree.is_live(node),
    after.tree.is_after_detaching(before.tree, node),
    identical(after.disk, before.disk)
  require after.baskets.differs_only_at(before.baskets, seat, id),
    after.baskets.last_id == id > before.baskets.last_id
  claim after.keeps_listed_work(before)

  // What was discarded already is in other trees than the live node.
  prove every root: NodeId {
    if before.tree.is_detached(root) {
      after.has_same_work(before, root) and after.remembers(before, root)
    }
  }
}

proof fn moving_keeps_work(before: Volume, after: Volume, seat: Size) {
  require seat < before.homes.size, after.tree.changes_only(before.tree, before.home(seat))
  require identical(after.disk, before.disk), identical(after.baskets, before.baskets)
  claim after.keeps_listed_work(before)
}

proof fn saving_keeps_work(
  before: Volume,
  vacated: Volume,
  roomy: Volume,
  after: Volume,
  previous: NodeId?,
) {
  require vacated.keeps_live_work(before, [previous]),
    roomy.only_purged(vacated),
    after.keeps_live_work(roomy, [])
  require every node: NodeId {
    node == previous or vacated.tree.links.top(node) == before.tree.links.top(node)
  }

  require every node: NodeId { vacated.tree.is_home(node) == before.tree.is_home(node) }
  require vacated.keeps_listed_work(before),
    roomy.keeps_listed_work(vacated),
    after.keeps_listed_work(roomy)
  claim after.keeps_live_work(before, [previous])
  claim after.keeps_listed_work(vacated) and after.keeps_listed_work(before)

  listed_work_is_kept(vacated, roomy, after)
  listed_work_is_kept(before, vacated, after)
}

proof fn same_work_reads_the_same(
  before: Volume,
  after: Volume,
  student: Str,
  path: Str,
  new_path: Str,
  inner: Str,
) {
  require before.node_at(student, path) is some(node)
    and after.node_at(student, new_path) == node
    and after.has_same_work(before, node)
  claim after.contents_at(student, new_path.bytes + ['/'] + inner.bytes)
    == before.contents_at(student, path.bytes + ['/'] + inner.bytes)

  tree.path_joined(before.tree.nodes, before.homes.get(student) else 0, path, inner)
  tree.paths_are_the_same(
    after.tree.nodes,
    before.tree,
    before.node_at(student, path) else 0,
    inner,
  )
}
