// A function's graph with its loops cut, which leaves a finite set of paths to number.
//
// A back edge leads to a block that a depth-first search from the entry is still inside. That block
// is a loop's header. A path starts at the entry, or at a header just after a back edge. It ends by
// returning, or by taking a back edge.
import big { Nat }
import ./flow { FlowBlock, Search, is_rising }
import ./numbering { Node, Numbering, Step, offset_sum }
import ./program { entry }

// What a node of the numbered graph stands for.
pub type Place =
  // Its first arm leads to the entry, and the others to the loops' headers.
  | start
  // It has the same arms as the block has.
  | block(name: Text)
  // The end that the back edges to one header lead to. The next path begins with `start_arm`.
  | back_to(header: Text, start_arm: Size)

// The block of the graph file that a block is a copy of, or a part of one. The blocks of one
// expanded call have the same `instance`, which no others in the expansion have.
pub data Origin { instance: Size, function: Size, block: Size }

// `places` has an item for each of the numbering's nodes. An edge has to lead to an earlier node.
// So the back edges' ends come first, one for each of `headers`, then the blocks in the order that
// the search finished them, and then the start.
pub type CutGraph {
  pub readonly numbering: Numbering,
  pub readonly places: List<Place>,
  // Empty, or each node's origin but the start's. A back edge's end has its header's.
  pub readonly origins: List<Origin>,
  pub readonly unreachable: List<Text>,
  pub readonly search: ProofOnly<Search>,
  pub readonly headers: ProofOnly<List<Size>>,
}
  claim @places.size == @numbering.nodes.size
  claim @places.size == @headers.size + @search.order.size + 1

  // The headers are the blocks that back edges lead to, each listed once.
  claim every block: Size { @headers.has(block) == @search.is_header(block) }
  claim is_rising(@headers)

  // Each has an end.
  claim every end, header in @headers {
    @places[end] is :back_to(name, start_arm)
      and name == @search.blocks[header].name
      and start_arm == end + 1
      and @numbering.nodes[end].edges.size == 0
  }

  // Each block in reach keeps its name and its arms. An arm is cut exactly if it's a back edge.
  claim every position, block in @search.order {
    @places[@headers.size + position] is :block(name)
      and name == @search.blocks[block].name
      and has_arms(@search, @headers, block, targets_of(@numbering.nodes[@headers.size + position]))
  }

  // Paths start at the entry and at the headers.
  claim @places[@places.size - 1] is :start
    and has_starts(@search, @headers, targets_of(@numbering.nodes[@places.size - 1]))

// `origins` is empty, or has an item for each block.
pub fn CutGraph.new(blocks: [FlowBlock], origins: [Origin]) -> CutGraph {
  require blocks.size > 0
  claim result.search.blocks == blocks

  search = Search(blocks)
  headers = search.headers(blocks)
  var places = List<Place>(), successors = List<List<Size>>()
  for end, header in headers {
    places.push(:back_to(blocks[header].name, end + 1))
    successors.push([])
  }

  for done, block in search.order {
    invariant places.size == headers.size + done and successors.size == places.size
    invariant every end, header in headers {
      places[end] is :back_to(name, start_arm)
        and name == blocks[header].name
        and start_arm == end + 1
        and successors[end].size == 0
    }

    invariant every position in 0..done {
      places[headers.size + position] is :block(name)
        and name == blocks[search.order[position]].name
    }

    invariant every position in 0..done {
      has_arms(search, headers, search.order[position], successors[headers.size + position])
    }

    places.push(:block(blocks[block].name))
    successors.push(blocks[block].successors.map(next => cut_edge(search, headers, block, next)))
  }

  places.push(:start)
  starts = [entry] + headers
  successors.push(starts.map(block => Size(headers.size + search.position(block))))

  var unreachable = List<Text>()
  for block, rank in search.rank {
    if rank is none { unreachable.push(blocks[block].name) }
  }

  numbering = Numbering(successors)
  prove every node, targets in successors { targets_of(numbering.nodes[node]) == targets }
  CutGraph {
    numbering,
    places,
    origins: node_origins(search, headers, origins),
    unreachable,
    search: proof_only(search),
    headers: proof_only(headers),
  }
}

fn node_origins(search: Search, headers: [Size], origins: [Origin]) -> List<Origin> {
  if origins.is_empty() { [] } else { (headers + search.order).map(block => origins[block]) }
}

// The node that the edge from `block` to `next` leads to once loops are cut.
fn cut_edge(search: Search, headers: [Size], block: Size, next: Size) -> Size {
  proved require every other: Size { headers.has(other) == search.is_header(other) }
  proved require is_rising(headers)
  proved require search.order.has(block) and search.blocks[block].successors.has(next)
  claim is_target(search, headers, block, next, result)

  if search.position(next) < search.position(block) { return headers.size + search.position(next) }

  // The search hadn't finished `next`, so it was still inside it.
  prove search.is_header(next)
  end_node(headers, next)
}

fn end_node(headers: [Size], header: Size) -> Size {
  proved require is_rising(headers) and headers.has(header)
  claim headers.get(result) == header

  headers.partition_point(other => other < header)
}

// The number of a path that `walks.split` gave.
pub fn CutGraph.number_of(self, path: [Step]) -> Nat {
  claim result.value() < @numbering.path_count().value()
  claim result.value() == offset_sum(@numbering.nodes, path)

  proof numbering.numbers_decode_to_their_paths(@numbering, path)
  @numbering.encode(path) else panic("a walk splits into whole paths")
}

// Names what a step leads to.
fn CutGraph.describe_arm(self, step: Step) -> Text {
  match @places[@numbering.edge(step).target] {
    :block(name) => if step.node == @numbering.start() and step.arm > 0 {
      "(again) {name}"
    } else {
      name
    }
    :back_to(header, _) => "(back to {header})"
    :start => panic("no edge leads to the start")
  }
}

// Names the edge that a step takes, as in "check -> body".
pub fn CutGraph.describe_step(self, step: Step) -> Text {
  from = if @places[step.node] is :block(name) { name[..] } else { "(start)" }
  "{from} -> {@describe_arm(step)}"
}

// Lists a path's blocks, as in "(again) check body (back to check)".
pub fn CutGraph.describe(self, path: [Step]) -> Text {
  path.map(step => @describe_arm(step)).join(" ")
}

// ## What the claims mean

pub spec fn targets_of(node: Node) -> [Size] { node.edges.map(edge => edge.target) }

// The node that stands for a block, or -1 if the block is out of reach.
pub spec fn node_of(search: Search, headers: [Size], block: Size) -> Int {
  if search.rank.get(block) is some(some(position)) { headers.size + position } else { -1 }
}

// An edge leads to its successor's node, or if it's a back edge, to that header's end.
pub spec fn is_target(
  search: Search,
  headers: [Size],
  block: Size,
  next: Size,
  target: Size,
) -> Bool {
  if search.is_on_route(block, next) {
    headers.get(target) == next
  } else {
    target == node_of(search, headers, next)
  }
}

pub spec fn has_arms(search: Search, headers: [Size], block: Size, targets: [Size]) -> Bool {
  successors = search.blocks.get(block)?.successors else return false
  targets.size == successors.size
    and every arm, next in successors { is_target(search, headers, block, next, targets[arm]) }
}

pub spec fn has_starts(search: Search, headers: [Size], targets: [Size]) -> Bool {
  targets.size == headers.size + 1
    and targets[0] == node_of(search, headers, entry)
    and every end, header in headers { targets[end + 1] == node_of(search, headers, header) }
}

pub spec fn CutGraph.node(self, block: Size) -> Int { node_of(@search, @headers, block) }

// True if some edges, or none, lead from one node to the other.
pub spec fn reaches(nodes: [Node], from: Int, to: Int) -> Bool {
  decreases max(nodes.size - to, 0)

  from == to or any before in max(to + 1, 0)..nodes.size {
    nodes[before].edges.any(edge => edge.target == to) and reaches(nodes, from, before)
  }
}

// ## The rules

// Cutting loses no block and no edge but those that close loops. The entry still leads to each
// block in reach. Each of its edges is either kept, or else goes back to a block that still leads
// to it, and a path then starts there.
pub proof fn only_loops_are_cut(cut: CutGraph, block: Size, arm: Size) {
  spec nodes = cut.numbering.nodes

  require cut.node(block) >= 0

  claim reaches(nodes, cut.node(entry), cut.node(block))
  claim nodes[cut.node(block)].edges.size == cut.search.blocks[block].successors.size
  claim if cut.search.blocks[block].successors.get(arm) is some(next) {
    target = nodes[cut.node(block)].edges[arm].target
    cut.node(next) >= 0
      and if cut.places[target] is :back_to(_, start_arm) {
        reaches(nodes, cut.node(next), cut.node(block))
          and nodes[target].edges.size == 0
          and start_arm > 0
          and nodes[nodes.size - 1].edges.get(start_arm)?.target == cut.node(next)
      } else {
        target == cut.node(next)
      }
  }

  routes_are_kept(cut, block)
  keeps_arm(cut, block, arm)
}

pub proof fn keeps_arm(cut: CutGraph, block: Size, arm: Size) {
  spec nodes = cut.numbering.nodes

  require cut.node(block) >= 0

  claim cut.headers.size <= cut.node(block) < nodes.size - 1
  claim cut.places[cut.node(block)] is :block(_)
  claim nodes[cut.node(block)].edges.size == cut.search.blocks[block].successors.size
  claim if cut.search.blocks[block].successors.get(arm) is some(next) {
    target = nodes[cut.node(block)].edges[arm].target
    cut.node(next) >= 0
      and if cut.search.is_on_route(block, next) {
        cut.places[target] is :back_to(_, start_arm)
          and nodes[target].edges.size == 0
          and start_arm > 0
          and nodes[nodes.size - 1].edges.get(start_arm)?.target == cut.node(next)
      } else {
        target == cut.node(next) and cut.places[target] is :block(_)
      }
  }
}

proof fn routes_are_kept(cut: CutGraph, block: Size) {
  require cut.node(block) >= 0
  claim cut.search.routes[block].has(entry)
  claim every earlier in cut.search.routes[block] {
    reaches(cut.numbering.nodes, cut.node(earlier), cut.node(block))
  }

  decreases cut.search.routes[block].size

  route = cut.search.routes[block]
  if route.size > 1 {
    parent = route[route.size - 2]
    routes_are_kept(cut, parent)
    if cut.search.blocks[parent].successors.find(block) is some(arm) { keeps_arm(cut, parent, arm) }
  }
}
