// The ways that a command can fail, with the message and the exit code for each.
import big { Nat }
import ./disproof { Disproof }
import ./lines { Mistake }
import ./size_limit { Excess, max_added }

pub type Failure =
  // A file says something that's wrong.
  | mistake(file: Text, Mistake)
  | disproved(rules_file: Text, Disproof)
  // An argument is wrong.
  | unreadable(reason: Text)
  | second_rules_file
  | no_function(name: Text)
  | not_a_number(text: Text)
  | no_path(function: Text, number: Nat, path_count: Nat)
  // A limit would be passed.
  | too_large(function: Text, depth: u8, Excess)
  | too_tangled(function: Text)

pub fn Failure.exit_code(self) -> u8 {
  match self {
    :mistake(_, _) | :disproved(_, _) => 1
    :unreadable(_) | :second_rules_file | :no_function(_) | :not_a_number(_) | :no_path(_, _, _) =>
      2
    :too_large(_, _, _) | :too_tangled(_) => 2
  }
}

pub fn Failure.message(self) -> Text {
  match self {
    :mistake(file, mistake) => "{file}:{mistake.line}: {mistake.message}"
    :disproved(file, disproof) =>
      "{file}:{disproof.line}: this happens in trace {disproof.trace_name}"
    :unreadable(reason) => reason
    :second_rules_file => "--never can only be given once"
    :no_function(name) => "there's no function {name}"
    :not_a_number(text) => "{text} isn't a path number"
    :no_path(function, number, path_count) =>
      "{function} has no path {number}, since its numbers are below {path_count}"
    :too_large(function, depth, excess) => {
      limit = "{max_added.of(excess.unit)} {excess.unit.name}"
      problem = "--inline {depth} would add more than {limit} to {function}"
      "{problem}; the most that fits is --inline {excess.deepest_fit}"
    }
    :too_tangled(function) => "the rules are too tangled to count the paths of {function}"
  }
}
