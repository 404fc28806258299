fn nat(n: Int) -> Nat { Nat.from_u64(u64(n)) }

// Lists every path from a node, taking earlier arms first.
fn all_paths(successors: [List<Size>], node: Size) -> List<List<Step>> {
  if successors[node].is_empty() { return [[]] }
  var paths = List<List<Step>>()
  for arm, target in successors[node] {
    for rest in all_paths(successors, target) {
      paths.push(List.filled(1, Step { node, arm }) + rest)
    }
  }

  paths
}

type Picks = List<u8> where it.size <= 3
type Shape = List<Picks> where it.size <= 7

test "paths are numbered in the order that a plain search finds them" (shape: Shape) {
  var successors: List<List<Size>> = [[]]
  for earlier, picks in shape {
    successors.push(picks.map(pick => Size(earlier - Int(pick) % (earlier + 1))))
  }

  numbering = Numbering(successors)
  paths = all_paths(successors, shape.size)
  expect numbering.path_count() == nat(paths.size)
  expect numbering.decode(nat(paths.size)) is none
  for number, path in paths {
    expect numbering.encode(path) == nat(number)
    expect numbering.decode(nat(number)) == path
  }
}

test "steps that aren't a whole path have no number" {
  numbering = Numbering([[], [0], [1, 0]])
  expect numbering.encode([Step { node: 2, arm: 1 }]) == nat(1)
  expect numbering.encode([]) is none
  expect numbering.encode([Step { node: 2, arm: 0 }]) is none
  expect numbering.encode([Step { node: 2, arm: 2 }]) is none
  expect numbering.encode([Step { node: 1, arm: 0 }]) is none
}

test "200 branches in a row have 2 to the 200 paths" {
  var successors: List<List<Size>> = [[]]
  for node in 0..200 { successors.push([node, node]) }
  numbering = Numbering(successors)
  expect numbering.path_count() == nat(2).pow(200)

  path = numbering.decode(nat(2).pow(199)) else panic("half the count is a path's number")
  expect path[0].arm == 1 and path.sum(step => step.arm) == 1
  expect numbering.encode(path) == nat(2).pow(199)
}
