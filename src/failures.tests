import random
import ./helpers { query_on, random_joins, random_value, read }
import ./optimize

// The ways that one formula can stand in another, at X.
const surroundings: List<Text> = ["-(X)", "abs(X)", "2 - (X)", "2 / (X)", "(X) * 2"]

test "a failure's formula reads back as one of the query's, whatever was shared" (seed: u32) {
  var rng = random.new(seed)
  joins = random_joins(edit rng)
  value = random_value(edit rng, joins.size, 2)
  shared = each(surroundings).replace("X", value)
  failing = "1 / 0 + {each(surroundings).replace("X", shared)}"
  (query, scope) = query_on(joins, [shared, failing])
  selection = Selection { at: 0, query, labels: scope.labels(), limit: none }
  plan = optimize.plan_for(query)
  _ = execute.run(plan, joins.map(join => join.rows)) catch stopped {
    (message, _) = of_plan(selection, plan, stopped).message.cut_text(", on the row with ")
    named = read(message.trim_prefix("{stopped.fault.message} in "))
    if stopped.step is :keep(_) {
      expect query.filters.any(filter => filter.condition == scope.condition(named))
    } else {
      expect query.outputs.has(scope.value(named).expr)
    }
  }
}
