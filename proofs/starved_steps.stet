// Checks what parts/meaning.stet calls starved against the written steps of wording.stet.
part of boundaries

// No useful rule is refused as starved. Such a side could only match if that step met an edge.
pub proof fn a_starved_step_never_gets_a_symbol(outward: [Step], index: Size, symbols: [Class]) {
  require is_starved_at(outward, index), not outward[index].accepts_edge
  claim not begins_with(symbols, outward)
  decreases index

  spec first = outward[0]
  spec rest =
    symbols[if first.takes_a_run() { first.run_size(symbols) } else { min(1, symbols.size) }..]
  if first.takes_all_of(outward[index]) and empties_up_to(outward, 0, index) {
    a_run_leaves_nothing(first, outward[1..], index - 1, rest)
  } else {
    a_starved_step_never_gets_a_symbol(outward[1..], index - 1, rest)
  }
}

proof fn a_run_leaves_nothing(run: Step, beyond: [Step], index: Int, rest: [Class]) {
  require rest.is_empty() or not run.classes[rest[0]]
  require 0 <= index < beyond.size, not beyond[index].accepts_edge, run.takes_all_of(beyond[index])
  require every between in 0..index {
    beyond[between].takes_a_run() and run.takes_all_of(beyond[between])
  }

  claim not begins_with(rest, beyond)
  decreases index

  if index > 0 { a_run_leaves_nothing(run, beyond[1..], index - 1, rest) }
}
