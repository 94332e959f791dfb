// Says what failed in the query's own terms, and on which row or group.
import ./execute { Stopped }
import ./expr { Expr }
import ./grouping { FailedGroup, Grouping }
import ./origin
import ./plan { Plan, Step }
import ./report
import ./selection { Selection }
import ./slots
import ./spelling
import ./tokens { Mistake }
import ./value { Row }

pub fn of_plan(selection: Selection, plan: Plan, stopped: Stopped) -> Mistake {
  formula = spell_step(stopped.step, plan.held(), selection.labels)
  place = report.on_row(selection.labels, origin.of_failure(stopped, plan))
  Mistake { at: selection.at, message: "{stopped.fault.message} in {formula}{place}" }
}

// `row` is the joined row that the formula inside a summary failed on. Without one, the group is
// named by its keys.
pub fn of_group(
  selection: Selection,
  grouping: Grouping,
  failed: FailedGroup,
  row: Row?,
) -> Mistake {
  labels = selection.labels
  formula = spell_step(failed.step, grouping.held(), labels)
  place = match row {
    some(cells) => report.on_row(labels, cells)
    none => report.in_group(grouping.keys.map(key => spelling.of_expr(key, labels)), failed.key)
  }

  Mistake { at: selection.at, message: "{failed.fault.message} in {formula}{place}" }
}

fn spell_step(step: Step, held: [Expr], labels: [Text]) -> Text {
  match step {
    :join(_) => panic("a join can't fail")
    :keep(condition) => spelling.of_condition(slots.expanded_condition(condition, held), labels)
    :compute(expr) => spelling.of_expr(slots.expanded_expr(expr, held), labels)
  }
}
