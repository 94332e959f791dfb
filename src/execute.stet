// Runs a plan on its tables' rows.
import ./expr { Fault }
import ./plan { Plan, Step }
import ./value { Row }

// A step or an output that failed, and the slots that it was given. An output counts as a compute.
pub data Stopped { fault: Fault, step: Step, slots: Row }

// `tables` has the rows for each join, in order.
pub fn run(plan: Plan, tables: [List<Row>]) -> List<Row> {
  var slots = Row(), results = List<Row>()
  run_from(plan, 0, tables, edit slots, edit results)
  results
}

fn run_from(
  plan: Plan,
  first: Size,
  tables: [List<Row>],
  edit slots: Row,
  edit results: List<Row>,
) {
  for at in first..plan.steps.size {
    step = plan.steps[at]
    if step is :join(_) {
      outer_size = slots.size
      for row in tables[0] {
        slots.extend(row)
        run_from(plan, at + 1, tables[1..], edit slots, edit results)
        slots.truncate(outer_size)
      }

      return
    }

    if not run_step(step, edit slots) { return }
  }

  results.push(plan.outputs.map(output => {
    output.evaluate(slots) catch fault {
      fail Stopped { fault, step: :compute(output), slots: copy slots }
    }
  }))
}

// Returns whether the row goes on to the next step.
fn run_step(step: Step, edit slots: Row) -> Bool {
  {
    match step {
      :join(_) => panic("the caller runs joins")
      :keep(condition) => condition.passes(slots)
      :compute(expr) => {
        slots.push(expr.evaluate(slots))
        true
      }
    }
  } catch fault {
    fail Stopped { fault, step, slots }
  }
}
