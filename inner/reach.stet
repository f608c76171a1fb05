// Reachability in a graph whose nodes are numbered from 0. The graph package does this too, but it
// claims nothing about which nodes it marks, and calling a screen a trap rests on that.

pub data Edge { from: Size, to: Size }

// Whether the marks take in every goal, and every node with an edge to a marked one.
pub spec fn is_closed(edges: [Edge], is_goal: [Bool], marks: [Bool]) -> Bool {
  marks.size == is_goal.size
    and (every node in 0..is_goal.size {
      if is_goal[node] { marks[node] }
    })
    and every edge in edges {
      edge.from < marks.size and edge.to < marks.size and if marks[edge.to] { marks[edge.from] }
    }
}

// Marks each node that is a goal, or has a path to one.
pub fn leading_to(edges: [Edge], is_goal: [Bool]) -> List<Bool> {
  require edges.all(edge => edge.from < is_goal.size and edge.to < is_goal.size)
  claim is_closed(edges, is_goal, result)

  var sources = List.filled(is_goal.size, List<Size>())
  for at, edge in edges {
    invariant every done in edges[..at] { sources[done.to].has(done.from) }

    sources[edge.to].push(edge.from)
  }

  var is_marked = copy is_goal, waiting = List<Size>()
  for node, is_start in is_goal {
    invariant every done in 0..node {
      if is_goal[done] { waiting.has(done) }
    }

    if is_start { waiting.push(node) }
  }

  while waiting.pop() is some(node) {
    invariant every goal in 0..is_goal.size {
      if is_goal[goal] { is_marked[goal] }
    }

    // A marked node waits until its sources have been marked.
    invariant every edge in edges {
      if is_marked[edge.to] { is_marked[edge.from] or waiting.has(edge.to) }
    }

    for at, source in sources[node] {
      invariant every done in sources[node][..at] { done < is_marked.size and is_marked[done] }
      invariant every edge in edges {
        if is_marked[edge.to] {
          is_marked[edge.from] or waiting.has(edge.to) or edge.to == node
        }
      }

      if not is_marked[source] {
        is_marked[source] = true
        waiting.push(source)
      }
    }
  }

  is_marked
}
