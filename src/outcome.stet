// What comes of trying a query's rows in order, and how much of that a limit lets a user see. Only
// claims use this.
import ./value { Value }

// The lines that are found before the first failure, or all of them if there's none.
pub spec data Outcome { lines: List<List<Value>>, has_failed: Bool }

pub spec fn giving(lines: [List<Value>]) -> Outcome { Outcome { lines, has_failed: false } }

pub spec fn failure() -> Outcome { Outcome { lines: [], has_failed: true } }

pub spec fn followed_by(first: Outcome, second: Outcome) -> Outcome {
  if first.has_failed { return first }
  Outcome { lines: first.lines + second.lines, has_failed: second.has_failed }
}

pub spec fn in_turn(parts: [Outcome]) -> Outcome {
  claim result.has_failed == any part in parts { part.has_failed }
  claim if (every part in parts { part == giving([]) }) { result == giving([]) }

  last = parts.last() else return giving([])
  followed_by(in_turn(parts[..parts.size - 1]), last)
}

pub spec fn are_enough(lines: [List<Value>], limit: Size?) -> Bool {
  limit is some(count) and count <= lines.size
}

pub spec fn first_lines(lines: [List<Value>], limit: Size?) -> [List<Value>] {
  if limit is some(count) and count < lines.size { lines[..count] } else { lines }
}

// Whether there's a failure before the last line that was asked for.
pub spec fn fails_within(outcome: Outcome, limit: Size?) -> Bool {
  outcome.has_failed and not are_enough(outcome.lines, limit)
}

// Whether two outcomes are the same, up to any failure in the first.
pub spec fn is_matched_by(first: Outcome, second: Outcome) -> Bool {
  if first.has_failed { first.lines.is_prefix_of(second.lines) } else { first == second }
}

pub proof fn matched_in_turn(first: [Outcome], second: [Outcome]) {
  require first.size == second.size, every i, part in first { is_matched_by(part, second[i]) }
  claim is_matched_by(in_turn(first), in_turn(second))

  if first.size > 0 {
    matched_in_turn(first[..first.size - 1], second[..first.size - 1])
  }
}
