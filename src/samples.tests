// Input files that several tests use.

pub const clamp_graph = """
  function main
    entry -> check
    check -> body done
    body calls clamp -> check
    done

  function clamp
    low -> raise high
    raise -> high
    high -> lower out
    lower -> out
    out
  """

pub const clamp_runs = """
  trace empty list
    main:entry check done
  trace one small item
    main:entry check body
    clamp:low raise high out
    main:check done
  """

pub const price_graph = "function price\n  entry -> sale total\n  sale -> total\n  total\n"

pub const scan_graph = """
  function scan
    entry -> head
    head -> test done
    test -> odd even
    odd -> head
    even -> head
    done
  """

pub const shop_graph = """
  function checkout
    entry -> member guest
    member -> items
    guest -> items
    items -> add ship
    add calls price -> items
    ship -> post courier collect
    post -> done
    courier -> done
    collect -> done
    done
  function price
    entry -> sale total
    sale -> total
    total
  """

pub const shop_runs = """
  trace member buys a sale item
    checkout:entry member items add
    price:entry sale total
    checkout:items ship post done

  trace guest buys nothing
    checkout:entry guest items ship courier done
  """

pub const shop_rules = """
  # Members are always posted to, and nobody collects an empty order.
  checkout member ship->courier
  checkout member collect
  checkout entry collect  # overlaps line 3
  """

// The loop is cut at x -> y, or at y -> x if the call is expanded.
pub const two_entries = """
  function f
    entry -> stuck x
    stuck calls spin -> y
    x -> y
    y -> x out
    out
  function spin
    again -> again
  """

// Functions named f0, f1 and so on, each of which calls the next twice. The last has these blocks.
pub fn doubling_calls(last: Int, blocks: Str) -> Text {
  callers = List.filled_by(last, at => "function f{at}\n  a calls f{at + 1} f{at + 1}\n")
  "{callers.join("")}function f{last}\n{blocks}\n"
}

pub const vast_graph = "function main\n  a calls f0\n" + doubling_calls(70, "a")

// The blocks of `count` ifs in a row, named c0, c1 and so on. Arm 0 of each runs t0, t1 and so on,
// and arm 1 skips that. They lead to one more c, whose line isn't ended, so it can be given arms.
pub fn if_blocks(count: Int) -> Text {
  ifs = List.filled_by(count, at => "c{at} -> t{at} c{at + 1}\nt{at} -> c{at + 1}\n")
  "{ifs.join("")}c{count}"
}
