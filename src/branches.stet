// Finds the branches that multiply a function's paths most.
import big { Nat }
import ./cut_graph { CutGraph }

// `paths_without` is how many paths the function would have if the block always took its arm with
// the most paths. So a guard that returns early counts for little, and an `if` that joins again
// doubles the paths.
pub data Branch { block: Text, arm_count: Size, paths_without: Nat }

// Returns every reachable block that has several arms, starting with those that multiply paths
// most. Of two that tie, one that leads to the other comes first.
pub fn ranked(cut: CutGraph) -> List<Branch> {
  nodes = cut.numbering.nodes
  var ways_in = List.filled(nodes.size, Nat.zero()), branches = List<Branch>()
  ways_in[cut.numbering.start()] = Nat.from_u64(1)

  // Edges lead to earlier nodes, so all the ways into a node are counted by the time it's reached.
  for at, node in reverse nodes {
    ways = replace(edit ways_in[at], Nat.zero())
    var largest_arm = Nat.zero()
    for edge in node.edges {
      ways_in[edge.target] = ways_in[edge.target].add(ways)
      arm = nodes[edge.target].path_count
      if arm.compare(largest_arm) > 0 { largest_arm = arm }
    }

    if node.edges.size > 1 and cut.places[at] is :block(block) {
      by_other_arms = ways.mul(difference(node.path_count, largest_arm))
      paths_without = difference(cut.numbering.path_count(), by_other_arms)
      branches.push(Branch { block, arm_count: node.edges.size, paths_without })
    }
  }

  branches.sort_with((a, b) => a.paths_without.compare(b.paths_without) < 0)
  branches
}

fn difference(all: Nat, some_of_them: Nat) -> Nat {
  all.checked_sub(some_of_them) else panic("a part of the paths is no more than all of them")
}

// What the branch multiplies the paths by, in hundredths, rounded down.
pub fn Branch.factor(self, path_count: Nat) -> Nat {
  division = path_count.mul(Nat.from_u64(100)).div_rem(@paths_without)
  division?.quotient else panic("a branch's largest arm has a path")
}
