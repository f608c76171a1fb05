// Reachability in a graph whose nodes are numbered from 0. The graph package does this too, but it
// claims nothing about which nodes it marks, and calling a screen a trap rests on that.

pub data Edge { from: Size, to: Size }

// Marks each node that is a goal, or has a path to one.
pub fn leading_to(edges: [Edge], is_goal: [Bool]) -> List<Bool> {
  require edges.all(edge => edge.from < is_goal.size and edge.to < is_goal.size)

  var sources = List.filled(is_goal.size, List<Size>())
  for edge in edges { sources[edge.to].push(edge.from) }

  var is_marked = copy is_goal, waiting = List<Size>()
  for node, is_start in is_goal {
    if is_start { waiting.push(node) }
  }

  while waiting.pop() is some(node) {
    for source in sources[node] {
      if not is_marked[source] {
        is_marked[source] = true
        waiting.push(source)
      }
    }
  }

  is_marked
}
