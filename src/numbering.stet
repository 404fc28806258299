// Ball-Larus numbering of the paths through a graph that has no cycles.
//
// Each edge gets an offset, which is how many paths leave its node by an earlier edge. A path's
// number is the sum of the offsets along it.
import big { Nat }

pub data Edge { target: Size, offset: Nat }

// `path_count` is how many paths lead from here to an end, which is a node with no edges.
pub data Node { edges: List<Edge>, path_count: Nat }

// Leaving a node by its edge number `arm`.
pub data Step { node: Size, arm: Size }

// Every edge leads to an earlier node, and paths start at the last node.
pub type Numbering { pub readonly nodes: List<Node> }
  claim @nodes.size > 0
  claim is_numbered(@nodes)

// Numbers the graph in which node `n` leads to each of `successors[n]`.
pub fn Numbering.new(successors: [List<Size>]) -> Numbering {
  require successors.size > 0
  require every node, targets in successors {
    every target in targets { target < node }
  }

  claim result.nodes.size == successors.size
  claim every node, targets in successors { leads_to(result.nodes[node], targets) }

  var nodes = List<Node>()
  for targets in successors { nodes.push(numbered_node(nodes, targets)) }

  Numbering { nodes }
}

fn numbered_node(earlier: [Node], targets: [Size]) -> Node {
  require every target in targets { target < earlier.size }
  claim leads_to(result, targets)
  claim has_offsets(earlier, result)

  if targets.is_empty() { return Node { edges: [], path_count: Nat.from_u64(1) } }
  var edges = List<Edge>(), path_count = Nat.zero()
  for target in targets {
    edges.push(Edge { target, offset: path_count })
    path_count = path_count.add(earlier[target].path_count)
  }

  Node { edges, path_count }
}

// The last arm whose paths' numbers start at or below this one, among the paths from the node. If
// there's a path with that number, it leaves by this arm.
pub fn Node.arm_holding(self, number: Nat) -> Size {
  @edges.partition_point(edge => edge.offset.compare(number) <= 0) - 1
}

pub fn Numbering.start(self) -> Size { @nodes.size - 1 }

pub fn Numbering.path_count(self) -> read Nat { @nodes[@start()].path_count }

pub fn Numbering.edge(self, step: Step) -> read Edge { @nodes[step.node].edges[step.arm] }

// True if the step's node has another edge.
pub fn Numbering.is_decision(self, step: Step) -> Bool { @nodes[step.node].edges.size > 1 }

// Returns a path's number, or none if the steps don't lead from the start to an end.
pub fn Numbering.encode(self, path: [Step]) -> Nat? {
  claim (result is not none) == is_path(@nodes, @start(), path)
  claim if result is some(number) { number.value() == offset_sum(@nodes, path) }

  var node = @start(), number = Nat.zero()
  for done, step in path {
    invariant is_path(@nodes, @start(), path) == is_path(@nodes, node, path[done..])
    invariant number.value() + offset_sum(@nodes, path[done..]) == offset_sum(@nodes, path)

    if step.node != node { return none }
    edge = try @nodes[node].edges.get(step.arm)
    if step.arm > 0 { number = number.add(edge.offset) }
    node = edge.target
  }

  if @nodes[node].edges.is_empty() { number } else { none }
}

// Returns the path that has this number, or none if there aren't that many paths.
pub fn Numbering.decode(self, number: Nat) -> List<Step>? {
  claim (result is not none) == (number.value() < @path_count().value())
  claim if result is some(path) {
    is_path(@nodes, @start(), path) and offset_sum(@nodes, path) == number.value()
  }

  if number.compare(@path_count()) >= 0 { return none }
  var path = List<Step>(), node = @start(), rest = number
  while not @nodes[node].edges.is_empty() {
    invariant node < @nodes.size and rest.value() < @nodes[node].path_count.value()
    invariant offset_sum(@nodes, path) + rest.value() == number.value()

    // The steps so far lead from the start to `node`, which `one_more_step` keeps true.
    invariant end_of(@nodes, @start(), path) == node

    edges = @nodes[node].edges
    arm = @nodes[node].arm_holding(rest)
    rest = rest.checked_sub(edges[arm].offset) else panic("the offset is at most the rest")
    proof one_more_step(@nodes, @start(), path, Step { node, arm })
    path.push(Step { node, arm })
    node = edges[arm].target
  }

  path
}

// ## What the claims mean

pub spec fn leads_to(node: Node, targets: [Size]) -> Bool {
  node.edges.size == targets.size and every arm, edge in node.edges { edge.target == targets[arm] }
}

pub spec fn is_numbered(nodes: [Node]) -> Bool {
  every at, node in nodes {
    (every edge in node.edges { edge.target < at }) and has_offsets(nodes, node)
  }
}

// The first number of the paths that leave by `arm`, or the count if that's past the last edge.
pub spec fn first_number(node: Node, arm: Int) -> Int {
  if 0 <= arm < node.edges.size { node.edges[arm].offset.value() } else { node.path_count.value() }
}

// The edges' ranges of numbers start at zero, and each begins where the one before it ends.
pub spec fn has_offsets(nodes: [Node], node: Node) -> Bool {
  if node.edges.size == 0 { return node.path_count.value() == 1 }
  first_number(node, 0) == 0 and every arm, edge in node.edges {
    edge.target < nodes.size
      and first_number(node, arm + 1) == edge.offset.value() + nodes[edge.target].path_count.value()
  }
}

pub spec fn is_edge(nodes: [Node], step: Step) -> Bool {
  step.node < nodes.size and step.arm < nodes[step.node].edges.size
}

// The node that these steps lead to from `start`, or -1 if they don't follow the edges.
pub spec fn end_of(nodes: [Node], start: Int, steps: [Step]) -> Int {
  step = steps.first() else return start
  if step.node != start or not is_edge(nodes, step) { return -1 }
  end_of(nodes, nodes[step.node].edges[step.arm].target, steps[1..])
}

pub spec fn is_path(nodes: [Node], start: Int, steps: [Step]) -> Bool {
  end = end_of(nodes, start, steps)
  0 <= end < nodes.size and nodes[end].edges.size == 0
}

pub spec fn offset_of(nodes: [Node], step: Step) -> Int {
  if is_edge(nodes, step) { nodes[step.node].edges[step.arm].offset.value() } else { 0 }
}

pub spec fn offset_sum(nodes: [Node], steps: [Step]) -> Int {
  steps.sum(step => offset_of(nodes, step))
}

// ## The rules

// Every number below the count belongs to a path.
pub proof fn numbers_have_no_gaps(numbering: Numbering, number: Nat) {
  require number.value() < numbering.path_count().value()
  claim numbering.decode(number) is some(path) and numbering.encode(path) == number

  if numbering.decode(number) is some(path) and numbering.encode(path) is some(again) {
    number.equals_by_value(again)
  }
}

// A path's number is below the count and decodes to that path, so no two paths share one.
pub proof fn numbers_decode_to_their_paths(numbering: Numbering, path: [Step]) {
  claim if numbering.encode(path) is some(number) {
    number.value() < numbering.path_count().value()
      and numbering.decode(number) is some(decoded)
      and decoded == path
  }

  if numbering.encode(path) is some(number) {
    sum_is_below_count(numbering.nodes, numbering.start(), path)
    if numbering.decode(number) is some(decoded) {
      equal_sums_are_one_path(numbering.nodes, numbering.start(), path, decoded)
    }
  }
}

pub proof fn one_more_step(nodes: [Node], start: Int, steps: [Step], step: Step) {
  require end_of(nodes, start, steps) == step.node, is_edge(nodes, step)
  claim end_of(nodes, start, steps + [step]) == nodes[step.node].edges[step.arm].target

  if steps.first() is some(first) {
    one_more_step(nodes, nodes[first.node].edges[first.arm].target, steps[1..], step)
  }
}

pub proof fn offsets_rise(nodes: [Node], node: Node, low: Int, high: Int) {
  require has_offsets(nodes, node), 0 <= low <= high <= node.edges.size
  claim first_number(node, low) <= first_number(node, high)
  decreases high

  if low < high { offsets_rise(nodes, node, low, high - 1) }
}

proof fn sum_is_below_count(nodes: [Node], start: Int, path: [Step]) {
  require is_numbered(nodes), 0 <= start < nodes.size, is_path(nodes, start, path)
  claim 0 <= offset_sum(nodes, path) < nodes[start].path_count.value()

  if path.first() is some(step) {
    sum_is_below_count(nodes, nodes[start].edges[step.arm].target, path[1..])
    offsets_rise(nodes, nodes[start], step.arm + 1, nodes[start].edges.size)
  }
}

proof fn equal_sums_are_one_path(nodes: [Node], start: Int, a: [Step], b: [Step]) {
  require is_numbered(nodes), 0 <= start < nodes.size
  require is_path(nodes, start, a), is_path(nodes, start, b)
  require offset_sum(nodes, a) == offset_sum(nodes, b)
  claim a == b

  if a.size > 0 and b.size > 0 {
    node = nodes[start]
    sum_is_below_count(nodes, node.edges[a[0].arm].target, a[1..])
    sum_is_below_count(nodes, node.edges[b[0].arm].target, b[1..])
    if a[0].arm != b[0].arm {
      offsets_rise(nodes, node, min(a[0].arm, b[0].arm) + 1, max(a[0].arm, b[0].arm))
    } else {
      equal_sums_are_one_path(nodes, node.edges[a[0].arm].target, a[1..], b[1..])
    }
  }
}
