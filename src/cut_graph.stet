// A function's graph with its loops cut, which leaves a finite set of paths to number.
//
// A back edge leads to a block that a depth-first search from the entry is still inside. That block
// is a loop's header. A path starts at the entry, or at a header just after a back edge. It ends by
// returning, or by taking a back edge.
import big { Nat }
import ./flow { FlowBlock, Search }
import ./numbering { Numbering, Step }
import ./program { entry }

// What a node of the numbered graph stands for.
pub type Place =
  // Its first arm leads to the entry, and the others to the loops' headers.
  | start
  // It has the same arms as the block has.
  | block(name: Text)
  // The end that the back edges to one header lead to. The next path begins with `start_arm`.
  | back_to(header: Text, start_arm: Size)

// `places` has an item for each of the numbering's nodes.
pub type CutGraph {
  pub readonly numbering: Numbering,
  pub readonly places: List<Place>,
  pub readonly unreachable: List<Text>,
}

pub fn CutGraph.new(blocks: [FlowBlock]) -> CutGraph {
  require blocks.size > 0

  order = Search(blocks).order

  // A search finishes a block after all its successors, except those that back edges lead to.
  var is_finished = List.filled(blocks.size, false), is_header = List.filled(blocks.size, false)
  for block in order {
    for next in blocks[block].successors {
      if not is_finished[next] { is_header[next] = true }
    }

    is_finished[block] = true
  }

  // An edge has to lead to an earlier node. So the back edges' ends come first, then the blocks in
  // the order that they were finished, and then the start.
  var places = List<Place>(), successors = List<List<Size>>()
  var node_of = Map<Size, Size>(), end_of = Map<Size, Size>(), starts: List<Size> = [entry]
  for header in 0..blocks.size {
    if not is_header[header] { continue }
    end_of[header] = places.size
    places.push(:back_to(blocks[header].name, starts.size))
    successors.push([])
    starts.push(header)
  }

  for block in order {
    successors.push(blocks[block].successors.map(next => {
      node_of.get(next) else end_of.get(next) else panic("an unfinished successor is a header")
    }))

    node_of[block] = places.size
    places.push(:block(blocks[block].name))
  }

  places.push(:start)
  successors.push(starts.map(block => node_of.get(block) else panic("a path starts in reach")))

  var unreachable = List<Text>()
  for block in 0..blocks.size {
    if not is_finished[block] { unreachable.push(blocks[block].name) }
  }

  CutGraph { numbering: Numbering(successors), places, unreachable }
}

// The number of a path that `split` gave.
pub fn CutGraph.number_of(self, path: [Step]) -> Nat {
  claim result.value() < @numbering.path_count().value()

  proof numbering.numbers_decode_to_their_paths(@numbering, path)
  @numbering.encode(path) else panic("a walk splits into whole paths")
}

// Names what a step leads to.
fn CutGraph.describe_arm(self, step: Step) -> Text {
  match @places[@numbering.edge(step).target] {
    :block(name) => if step.node == @numbering.start() and step.arm > 0 {
      "(again) {name}"
    } else {
      name
    }
    :back_to(header, _) => "(back to {header})"
    :start => panic("no edge leads to the start")
  }
}

// Names the edge that a step takes, as in "check -> body".
pub fn CutGraph.describe_step(self, step: Step) -> Text {
  from = if @places[step.node] is :block(name) { name[..] } else { "(start)" }
  "{from} -> {@describe_arm(step)}"
}

// Lists a path's blocks, as in "(again) check body (back to check)".
pub fn CutGraph.describe(self, path: [Step]) -> Text {
  path.map(step => @describe_arm(step)).join(" ")
}

// How one call went through a function: the arm by which it left each block in turn, and whether it
// then returned.
pub data Walk { arms: List<Size>, has_returned: Bool }

// Splits a walk at its back edges, and passes on each path that it finished.
pub fn CutGraph.split<E>(self, walk: Walk, on_path: fn([Step]) fails E) {
  start = @numbering.start()
  var path: List<Step> = [Step { node: start, arm: 0 }]
  for arm in walk.arms {
    step = Step { node: @numbering.edge(path[path.size - 1]).target, arm }
    path.push(step)
    if @places[@numbering.edge(step).target] is :back_to(_, start_arm) {
      on_path(path)
      path.clear()
      path.push(Step { node: start, arm: start_arm })
    }
  }

  if walk.has_returned { on_path(path) }
}
