// Why the search finds a circle exactly when there is one.

part of nesting

// What's true between the steps of the search.
spec fn is_search(
  sequences: Sequences,
  unseen: Set<Code>,
  path: [Visit],
  ranks: Map<Code, Size>,
) -> Bool {
  is_ranked(sequences, ranks)
    and is_path(sequences, path, ranks)
    and (every code in unseen { sequences.has(code) and not ranks.has(code) })
    and (every visit in path { not ranks.has(visit.code) and not unseen.has(visit.code) })
    and every code, _ in sequences {
      ranks.has(code) or unseen.has(code) or path.any(visit => visit.code == code)
    }
}

// Each sequence that has a rank has a higher one than those that it contains.
spec fn is_ranked(sequences: Sequences, ranks: Map<Code, Size>) -> Bool {
  every outer, rank in ranks {
    rank < ranks.size and sequences.has(outer) and every inner in sequences[outer].codes {
      if sequences.has(inner) { ranks.has(inner) and ranks[inner] < rank }
    }
  }
}

// Each sequence on the path contains the next, and none is there twice. Those that it has passed
// have ranks.
spec fn is_path(sequences: Sequences, path: [Visit], ranks: Map<Code, Size>) -> Bool {
  (every i in 1..path.size { contains(sequences, path[i - 1].code, path[i].code) })
    and (every j in 0..path.size {
      every i in 0..j { path[i].code != path[j].code }
    })
    and every visit in path {
      sequences.has(visit.code) and every i, inner in sequences[visit.code].codes {
        if i < visit.at and sequences.has(inner) { ranks.has(inner) }
      }
    }
}

spec fn codes_left_at_end(sequences: Sequences, path: [Visit]) -> Int {
  visit = path.last() else return 0
  sequence = sequences.get(visit.code) else return 0
  max(sequence.codes.size - visit.at, 0)
}

proof fn one_circle_is_enough(sequences: Sequences, circle: Circle) {
  require is_circle(sequences, circle.codes)
  claim is_circular(sequences)
}

// Ranks fall along a chain, so it can't come back to where it began.
proof fn ranks_rule_out_circles(sequences: Sequences, ranks: Map<Code, Size>) {
  require is_ranked(sequences, ranks), every code, _ in sequences { ranks.has(code) }
  claim not is_circular(sequences)

  prove every circle: Circle { not is_circle(sequences, circle.codes) } by {
    codes = circle.codes
    prove every i in 1..codes.size { sequences.has(codes[i]) }
    prove every i in 1..codes.size { ranks[codes[i]] < ranks[codes[0]] }
  }
}
