// Showing a node's path, whole or shortened, by following its links up.
part of tree

internal fn Tree.path_of(self, id: NodeId) -> Text {
  proved require is_node(@nodes, id)
  claim never panics
  claim if @is_live(id) { node_at(@nodes, @links.top(id), result) == id }

  steps = @lineage(id)
  var path = ""
  for depth, step in steps {
    invariant if @is_live(id) {
      node_at(@nodes, @links.top(id), path)
        == if depth == 0 { @links.top(id) } else { steps[depth - 1] }
    }

    invariant depth > 0 or path.is_empty()

    proof path_goes_on(self, @links.top(id), path, step)
    if depth > 0 { path.push('/') }
    path.add(@nodes[step].name)
  }

  path
}

// Returns a node's path if that fits in `limit` bytes, or else "…" and as much of its end as does.
// The rest of the path isn't visited.
internal fn Tree.shortened_path_of(self, id: NodeId, limit: Size) -> Text {
  proved require is_node(@nodes, id) and 3 <= limit <= 1 << 32
  claim never panics
  claim result.size <= limit

  // A character has at most 4 bytes, so a name that's cut here is still too long to be shown whole.
  var names = List<Str>(), size = -1, at = id
  while size <= limit and @nodes[at].parent is some(parent) {
    name = @nodes[at].name.last_bytes(limit + 4)
    names.push(name)
    size += name.size + 1
    at = parent
  }

  names.reverse()
  path = names.join("/")
  if path.size <= limit { path } else { "…{path.last_bytes(limit - "…".size)}" }
}
