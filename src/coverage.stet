// Which of a function's paths the traces have taken.
import big { Nat }
import ./cut_graph { CutGraph }
import ./numbering { Step, offset_sum }
import ./share { Share }
import ./walks { Walk, finished_paths }

// `tested` has each tested path's number, and the name of the first trace that took it.
pub type Coverage {
  pub readonly cut: CutGraph,
  pub readonly tested: Map<Nat, Text>,
  pub readonly recorded: ProofOnly<List<Walk>>,
}
  claim every number, _ in @tested { number.value() < @cut.numbering.path_count().value() }

  // A path counts as tested exactly if one of the recorded walks finished it.
  claim every number: Nat {
    @tested.has(number)
      == any walk in @recorded { is_among(@cut, finished_paths(@cut, walk), number) }
  }

// True if one of the paths has this number.
pub spec fn is_among(cut: CutGraph, paths: [List<Step>], number: Nat) -> Bool {
  any path in paths { offset_sum(cut.numbering.nodes, path) == number.value() }
}

// The number is a path's, and no trace took that path.
pub spec fn is_untested(coverage: Coverage, number: Nat) -> Bool {
  number.value() < coverage.cut.numbering.path_count().value() and not coverage.tested.has(number)
}

pub fn Coverage.new(take cut: CutGraph) -> Coverage {
  claim identical(result.cut, old cut) and result.recorded.size == 0

  Coverage { cut, tested: Map(), recorded: proof_only([]) }
}

pub fn Coverage.record(edit self, walk: Walk, trace_name: Str) {
  claim identical(@cut, old @cut) and @recorded == old @recorded + [walk]

  // The earlier paths stay, and just those that the walk finished are added.
  claim every number: Nat {
    @tested.has(number)
      == ((old @tested).has(number) or is_among(@cut, finished_paths(@cut, walk), number))
  }

  // A path keeps the name of the first trace that took it.
  claim every number, name in @tested { name == ((old @tested).get(number) else trace_name) }

  spec var done: List<List<Step>> = []
  for path in walks.split(@cut, walk) {
    invariant finished_paths(@cut, walk) == done + _rest.remaining()
    invariant every other, _ in @tested { other.value() < @cut.numbering.path_count().value() }
    invariant every other: Nat {
      @tested.has(other) == ((old @tested).has(other) or is_among(@cut, done, other))
    }

    invariant every other, name in @tested { name == ((old @tested).get(other) else trace_name) }

    number = @cut.number_of(path)
    if not @tested.has(number) { @tested[number] = trace_name }
    prove every other: Nat { (other.value() == number.value()) == (other == number) } by {
      number.equals_by_value(other)
    }

    spec done += [path]
  }

  @recorded = proof_only(@recorded + [walk])
}

pub fn Coverage.share(self) -> Share {
  claim result.tested.value() == @tested.size
  claim result.remaining.value() == @cut.numbering.path_count().value()
    and result.ruled_out.value() == 0

  // No path counts twice, so the share is whole only if every path is tested.
  claim result.tested.value() <= result.remaining.value()
  claim every number: Nat {
    if number.value() < result.remaining.value() and not @tested.has(number) {
      result.tested.value() < result.remaining.value()
    }
  }

  prove every a: Nat {
    every b: Nat {
      if a.value() == b.value() { a == b }
    }
  } by {
    a.equals_by_value(b)
  }

  proof pigeonhole_in_range(
    @tested.keys(),
    number => number.value(),
    0,
    @cut.numbering.path_count().value(),
  )

  Share {
    tested: Nat.from_u64(u64(@tested.size)),
    remaining: @cut.numbering.path_count(),
    ruled_out: Nat.zero(),
  }
}

// True if the share is the tested paths out of all the function's paths.
pub spec fn counts_every_path(share: Share, coverage: Coverage) -> Bool {
  share.tested.value() == coverage.tested.size
    and share.remaining.value() == coverage.cut.numbering.path_count().value()
    and share.ruled_out.value() == 0
}
