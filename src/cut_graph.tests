import big { Nat }
import random
import ./fixtures { cut }
import ./model { random_model }
import ./walks { Walk }

fn CutGraph.all_paths(self) -> List<Text> {
  var texts = List<Text>()
  while @numbering.decode(Nat.from_u64(u64(texts.size))) is some(path) {
    texts.push(@describe(path))
  }

  texts
}

test "a loop is cut at its back edge" {
  expect cut("function f\nentry -> check\ncheck -> body done\nbody -> check\ndone").all_paths() == [
    "entry check body (back to check)",
    "entry check done",
    "(again) check body (back to check)",
    "(again) check done",
  ]
}

test "a function of one block has one path, or two if it never returns" {
  expect cut("function f\na").all_paths() == ["a"]
  expect cut("function f\na -> a").all_paths() == ["a (back to a)", "(again) a (back to a)"]
}

test "a loop with two entries is cut where the search closes it" {
  expect cut("function f\na -> b c\nb -> c\nc -> b").all_paths()
    == ["a b c (back to b)", "a c (back to b)", "(again) b c (back to b)"]
}

test "unreachable blocks add no paths, even if they loop" {
  cut_graph = cut("function f\na -> d\nb -> c\nc -> b a\nd")
  expect cut_graph.all_paths() == ["a d"]
  expect cut_graph.unreachable == ["b", "c"]
}

test "the paths are the model's, in its order" (seed: u64) {
  var rng = random.new(seed)
  model = random_model(edit rng)
  expect cut(model.file()).all_paths() == model.paths().map(path => path.text())
}

test "a walk splits into the model's paths" (seed: u64) {
  var rng = random.new(seed)
  model = random_model(edit rng)
  run = model.random_run(edit rng)
  arms = List.filled_by(run.size - 1, at => {
    Size(model.successors[run[at]].find(run[at + 1]) else panic("a run follows the edges"))
  })

  cut_graph = cut(model.file())
  walk = Walk { arms, has_returned: model.returns(run) }
  taken = walks.split(cut_graph, walk).map(path => cut_graph.describe(path))
  expect taken == model.paths_taken(run).map(path => path.text())
}
