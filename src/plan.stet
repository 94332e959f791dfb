// The steps that answer a query.
//
// They work on a list of slots, which starts empty. A column in a step's formula means a slot, so
// it may be a table's column or a value that an earlier step computed.
import ./expr { Condition, Expr }
import ./query { Query, Source }

pub type Step =
  | join(Source)  // Runs the later steps for each of a table's rows, with its cells as new slots.
  | keep(Condition)  // Goes on only if this passes.
  | compute(Expr)  // Adds a slot.

pub data Plan { steps: List<Step>, outputs: List<Expr> }

// The plan that does everything in the order that it was written.
pub fn as_written(query: Query) -> Plan {
  var steps = filters_at(query, 0)
  for source in query.sources {
    steps.push(:join(source))
    steps.append(filters_at(query, source.end))
  }

  Plan { steps, outputs: query.outputs }
}

fn filters_at(query: Query, width: Size) -> List<Step> {
  query.filters.filter(filter => filter.width == width).map(filter => Step.keep(filter.condition))
}
