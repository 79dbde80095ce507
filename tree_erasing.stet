// Erasing a discarded node, and the stubs that its folders leave while another's path needs them.
//
// The links to each node are counted, so a stub goes with the last node that needs it, and nothing
// has to look for those nodes.
part of tree

// Destroys a detached node and all that's under it, and frees their blocks. The folders that are on
// another detached node's path are left as stubs.
internal fn Tree.erase(edit self, root: NodeId, edit disk: BlockStore) {
  proved require are_stored_on(@nodes, disk) and @is_detached(root) and @former_top(root) != root
  claim never panics
  claim are_stored_on(@nodes, disk) and keeps_contents(@nodes, disk, old disk)
  claim disk.block_size == old disk.block_size and disk.block_count == old disk.block_count
  claim disk.free_count == old disk.free_count + (old @nodes)[root].blocks
  claim file_total(@nodes, :blocks) == file_total(old @nodes, :blocks) - (old @nodes)[root].blocks
  claim live_blocks(@nodes) == live_blocks(old @nodes)
  claim @nodes.size == old @nodes.size and @links.is_erased(old @links, root)
  claim every id: NodeId {
    if (old @links).top(id) == root {
      not is_node(@nodes, id)
    } else {
      (is_untouched(@nodes, old @nodes, id)
          or (is_stub(old @nodes, id) and not is_in_use(@nodes, id)))
        and @links.top(id) == (old @links).top(id)
    }
  }

  // What remembered one of its folders keeps its path, which now goes by the folder above the root.
  claim keeps_paths(@nodes, old @nodes)
  claim every id: NodeId {
    if @is_detached(id) {
      @former_top(id)
        == (old self).former_top(if (old self).former_top(id) == root { root } else { id })
    }
  }

  // This doesn't recurse, so any depth is safe.
  var next: NodeId? = root, waiting = List<NodeId>()
  while next is some(id) {
    invariant are_stored_on(@nodes, disk) and keeps_contents(@nodes, disk, old disk)
    invariant have_true_parents_and_counts(@nodes, @vacant, @dependents)
      and keeps_paths(@nodes, old @nodes)
    invariant is_erasing(@nodes, old @nodes, @links, root)

    // So each node under the root is visited once.
    invariant is_queue(@nodes, old @nodes, @links, root, queued(waiting, next))

    invariant disk.free_count + total_in(@nodes, @links, :blocks, root, @nodes.size)
      == old disk.free_count + (old @nodes)[root].blocks
    invariant disk.free_count + file_total(@nodes, :blocks)
      == old disk.free_count + file_total(old @nodes, :blocks)

    spec (before, queue) = (@nodes, waiting)
    proof queue_has_next(@nodes, old @nodes, @links, root, waiting, id)
    prove @nodes[id].parent is not none
    match destroy(edit @nodes, edit @vacant, edit @dependents, id) {
      :file(chain) => disk.release(chain)
      :folder(children) => push_children(edit waiting, children)
      :stub | :erased => panic("a node is only erased once")
    }

    proof total_differs_at(@nodes, @links, before, @links, id, :blocks, root, @nodes.size)
    proof queue_advances(@nodes, before, old @nodes, @links, root, queue, id)
    next = waiting.pop()
  }

  proof queue_ends(@nodes, old @nodes, @links, root)
  proof total_of_nothing(@nodes, @links, :blocks, root, @nodes.size)
  @anchors = proof_only((old self).anchors_without(root))
  proof anchored_after_erasing(@nodes, old self, root)
  @links = proof_only(@links.erased(root))
  proof linked_after_erasing(@nodes, @links, old @nodes, old @links, root)
  proof totals_after_erasing(@nodes, @links, old @nodes, old @links, root)
  prove every id: NodeId {
    (old @links).top(id) == root or @links.top(id) == (old @links).top(id)
  } by {
    forest.top_after_erasing(old @links, @links, root, id)
  }
}

// Takes a node's body, and leaves a stub if anything depends on it.
fn destroy(
  edit nodes: List<Node>,
  edit vacant: List<NodeId>,
  edit dependents: List<Size>,
  id: NodeId,
) -> Body {
  proved require have_true_parents_and_counts(nodes, vacant, dependents)
  proved require is_node(nodes, id) and nodes[id].parent is not none
  claim never panics
  claim have_true_parents_and_counts(nodes, vacant, dependents) and keeps_paths(nodes, old nodes)
  claim identical(result, (old nodes)[id].body) and not is_node(nodes, id)
  claim only_drops_stubs(nodes, old nodes, id) and live_blocks(nodes) == live_blocks(old nodes)
  claim file_total(nodes, :blocks) == file_total(old nodes, :blocks) - (old nodes)[id].own(:blocks)
  claim file_total(nodes, :bytes) <= file_total(old nodes, :bytes)

  edit node = nodes[id]
  node.size = 0
  node.blocks = 0
  body = replace(edit node.body, :stub)
  drop_stubs(edit nodes, edit vacant, edit dependents, id)
  body
}

// Erases this node if it's a stub that nothing depends on, and then those above it in the same way.
fn drop_stubs(
  edit nodes: List<Node>,
  edit vacant: List<NodeId>,
  edit dependents: List<Size>,
  lowest: NodeId,
) {
  proved require have_true_parents_and_counts(nodes, vacant, dependents) and lowest < nodes.size
  claim never panics
  claim have_true_parents_and_counts(nodes, vacant, dependents)
    and only_drops_stubs(nodes, old nodes, none)
  claim have_same_totals(nodes, old nodes)

  var id = lowest
  while nodes[id].body is :stub and dependents[id] == 0 {
    invariant have_true_parents_and_counts(nodes, vacant, dependents)
      and only_drops_stubs(nodes, old nodes, none)

    spec (before, counts) = (nodes, dependents)
    proof parents_are_counted(nodes, dependents)
    parent = nodes[id].parent else panic("a home folder is never erased")
    nodes[id] = Node { body: :erased }
    vacant.push(id)
    dependents[parent] -= 1

    // Just one link has gone, so the counts are true again.
    proof counts_after_relinking(nodes, dependents, before, counts, id)
    id = parent
  }
}

// Drops the stubs that were only kept for a node which has left this one.
fn Tree.let_go_of(edit self, former: NodeId) {
  proved require former < @nodes.size
  claim never panics
  claim identical(@links, old @links) and identical(@anchors, old @anchors)
  claim only_drops_stubs(@nodes, old @nodes, none) and have_same_totals(@nodes, old @nodes)

  drop_stubs(edit @nodes, edit @vacant, edit @dependents, former)
  proof dropping_keeps_the_tree(@nodes, old self)
}

fn push_children(edit ids: List<NodeId>, children: Map<Text, NodeId>) {
  claim ids == old ids + children.entry_list().map(entry => entry.value)

  for at in 0..children.size { ids.push(children.value_at(at)) }
}
