// Puts the tables' sequences in order, or finds one that contains itself.
//
// It doesn't use the graph package, whose sort can't be proved never to panic.

must only panic explicitly

part proofs/nesting

import ./code { Code }

pub data Sequence { codes: List<Code>, line: Size }
pub type Sequences = Map<Code, Sequence>

pub data Circle { codes: List<Code> }

spec fn contains(sequences: Sequences, outer: Code, inner: Code) -> Bool {
  sequences.get(outer) is some(sequence) and sequence.codes.has(inner)
}

// Whether each of these codes contains the next, and the last is the first again.
spec fn is_circle(sequences: Sequences, codes: [Code]) -> Bool {
  codes.size >= 2
    and codes[0] == codes[codes.size - 1]
    and every i in 1..codes.size { contains(sequences, codes[i - 1], codes[i]) }
}

pub spec fn is_circular(sequences: Sequences) -> Bool {
  any circle: Circle { is_circle(sequences, circle.codes) }
}

// A sequence that the search is inside, and the position of its next code.
data Visit { code: Code, at: Size = 0 }

// Returns the sequences' codes, each after all of those that it contains.
pub fn innermost_first(sequences: Sequences) -> List<Code> fails Circle {
  claim fails == is_circular(sequences)
  claim if fails circle { is_circle(sequences, circle.codes) }
  claim if succeeds {
    every code in result { sequences.has(code) }
  }

  claim terminates

  // A sequence is unseen, then on the path, and then has a rank, which is its place in the result.
  var unseen = Set.of(sequences.keys()), path = List<Visit>(), ranks = Map<Code, Size>()
  for outermost, _ in sequences {
    invariant path.is_empty() and is_search(sequences, unseen, path, ranks)
    invariant every code in unseen { _rest.has(code) }

    if unseen.swap_remove(outermost) { path.push(Visit { code: outermost }) }
    while path.pop() is some(visit) {
      decreases (unseen.size, path.size, codes_left_at_end(sequences, path))
      invariant is_search(sequences, unseen, path, ranks) and not unseen.has(outermost)

      inner = sequences[visit.code].codes.get(visit.at) else {
        ranks[visit.code] = ranks.size
        continue
      }

      if ranks.has(inner) or not sequences.has(inner) {
        path.push(Visit { code: visit.code, at: visit.at + 1 })
        continue
      }

      path.push(visit)
      if not unseen.swap_remove(inner) {
        circle = circle_from(path, inner)
        prove is_circle(sequences, circle.codes)
        proof one_circle_is_enough(sequences, circle)
        fail circle
      }

      path.push(Visit { code: inner })
    }
  }

  proof ranks_rule_out_circles(sequences, ranks)
  ranks.keys()
}

fn circle_from(path: [Visit], code: Code) -> Circle {
  start = path.find_where(visit => visit.code == code) else panic("the sequence is on the path")
  Circle { codes: path[start..].map(visit => visit.code) + [code] }
}
