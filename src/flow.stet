// Searches a function's blocks depth first, to find those in reach and the edges that close loops.
import ./program { entry }

// `successors` are positions in a list of these, whose first is the entry.
pub data FlowBlock { name: Text, successors: List<Size> }

// `order` has the blocks in reach, in the order that the search finished them, and `rank` has each
// block's position there. A block's route is the blocks that the search was inside when it got
// there, from the entry to the block itself.
pub type Search {
  pub readonly order: List<Size>,
  pub readonly rank: List<Size?>,
  pub readonly blocks: ProofOnly<List<FlowBlock>>,
  pub readonly routes: ProofOnly<List<List<Size>>>,
}
  claim @rank.size == @blocks.size and @routes.size == @blocks.size
  claim is_ranking(@order, @rank)
  claim is_ranked(@rank, entry)

  // A block in reach has a route that follows the edges.
  claim every block in 0..@rank.size {
    if @rank[block] is not none { has_route(@blocks, @routes, block) }
  }

  claim every block in 0..@rank.size {
    if @rank[block] is not none {
      every earlier in @routes[block] { is_ranked(@rank, earlier) }
    }
  }

  // Its successors are in reach, and were finished before it unless they're on its route.
  claim every block in 0..@rank.size {
    if @rank[block] is some(rank) {
      every next in @blocks[block].successors {
        is_ranked(@rank, next) and is_ranked_below(@rank, next, rank) != @routes[block].has(next)
      }
    }
  }

// Takes each block's arms in order.
pub fn Search.new(blocks: [FlowBlock]) -> Search {
  require blocks.size > 0
  claim result.blocks == blocks

  var order = List<Size>(), rank: List<Size?> = List.filled(blocks.size, none)
  var is_seen = List.filled(blocks.size, false), arms_done = List.filled(blocks.size, Size(0))
  var stack: List<Size> = [entry]
  is_seen[entry] = true
  spec var routes: List<List<Size>> = blocks.map(_ => [entry])

  while stack.last() is some(block) {
    invariant rank.size == blocks.size and routes.size == blocks.size
    invariant is_seen.size == blocks.size and arms_done.size == blocks.size
    invariant is_ranking(order, rank)
    invariant is_seen[entry]

    // The stack is the route to its top, and has the blocks that are seen but not finished.
    invariant every at, inside in stack {
      inside < blocks.size and routes[inside] == stack[..at + 1]
    }

    invariant every inside in stack { is_seen[inside] and rank[inside] is none }
    invariant every other in 0..blocks.size {
      if is_seen[other] {
        rank[other] is not none or stack.has(other)
      } else {
        rank[other] is none and arms_done[other] == 0
      }
    }

    // A block gets its route when it's first seen.
    invariant every other in 0..blocks.size {
      if is_seen[other] { has_route(blocks, routes, other) }
    }

    invariant every other in 0..blocks.size {
      if is_seen[other] {
        every earlier in routes[other] { earlier < blocks.size and is_seen[earlier] }
      }
    }

    // An arm is done once it leads to a block that's finished, or back along the route.
    invariant every other in 0..blocks.size {
      every arm, next in blocks[other].successors {
        if arm < arms_done[other] {
          next < blocks.size
            and is_seen[next]
            and (rank[next] is not none or routes[other].has(next))
        }
      }
    }

    invariant every other in 0..blocks.size {
      if rank[other] is some(position) {
        every next in blocks[other].successors {
          next < blocks.size
            and is_seen[next]
            and is_ranked_below(rank, next, position) != routes[other].has(next)
        }
      }
    }

    match blocks[block].successors.get(arms_done[block]) {
      some(next) => if is_seen[next] {
        arms_done[block] += 1
      } else {
        is_seen[next] = true
        stack.push(next)
        spec routes[next] = stack
      }
      none => {
        rank[block] = order.size
        order.push(block)
        _ = stack.pop()
      }
    }
  }

  Search { order, rank, blocks: proof_only(blocks), routes: proof_only(routes) }
}

// True if an edge from `block` to `next` would be a back edge.
pub spec fn Search.is_on_route(self, block: Size, next: Size) -> Bool {
  is_ranked(@rank, block) and @routes[block].has(next)
}

// True if a back edge leads to this block.
pub spec fn Search.is_header(self, header: Size) -> Bool {
  any block in @order {
    @blocks[block].successors.has(header) and @is_on_route(block, header)
  }
}

// The loops' headers, in the order of the blocks.
pub fn Search.headers(self, blocks: [FlowBlock]) -> List<Size> {
  proved require blocks == @blocks
  claim every block: Size { result.has(block) == @is_header(block) }
  claim is_rising(result)

  var is_header = List.filled(blocks.size, false)
  for position, block in @order {
    for arm, next in blocks[block].successors {
      invariant every header in 0..blocks.size {
        is_header[header]
          == ((blocks[block].successors[..arm].has(header) and @is_on_route(block, header))
            or any earlier in @order[..position] {
              blocks[earlier].successors.has(header) and @is_on_route(earlier, header)
            })
      }

      if @position(next) >= position { is_header[next] = true }
    }
  }

  var headers = List<Size>()
  for block in 0..blocks.size {
    invariant every other: Size { headers.has(other) == (other < block and is_header[other]) }

    if is_header[block] { headers.push(block) }
  }

  headers
}

pub fn Search.position(self, block: Size) -> Size {
  @rank[block] else panic("the block is in reach")
}

// ## What the claims mean

pub spec fn is_ranked(rank: [Size?], block: Int) -> Bool {
  0 <= block < rank.size and rank[block] is not none
}

pub spec fn is_ranked_below(rank: [Size?], block: Int, limit: Int) -> Bool {
  0 <= block < rank.size and rank[block] is some(position) and position < limit
}

pub spec fn is_ranking(order: [Size], rank: [Size?]) -> Bool {
  (every position, block in order { block < rank.size and rank[block] == position })
    and every block in 0..rank.size {
      if rank[block] is some(position) { position < order.size and order[position] == block }
    }
}

// The block is the entry, or its route is another's and then one edge to a block that's not on it.
pub spec fn has_route(blocks: [FlowBlock], routes: [List<Size>], block: Int) -> Bool {
  route = routes.get(block) else return false
  if route.size == 0 or route[route.size - 1] != block { return false }
  if route.size == 1 { return block == entry }
  parent = route[route.size - 2]
  parent < blocks.size
    and parent < routes.size
    and blocks[parent].successors.has(route[route.size - 1])
    and routes[parent] == route[..route.size - 1]
    and not routes[parent].has(route[route.size - 1])
}

pub spec fn is_rising(blocks: [Size]) -> Bool {
  every later in 0..blocks.size {
    every earlier in 0..later { blocks[earlier] < blocks[later] }
  }
}
