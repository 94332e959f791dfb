#!/usr/bin/env python3
"""Compares the built program with a slow model of a query as written, on random queries.

The model shares no code with the program. It uses fractions, SQL's three truth values and nested
loops. To try more queries, pass a number of databases.
"""
import collections
import itertools
import math
import operator
import os
import random
import re
import statistics
import subprocess
import sys
from fractions import Fraction

UNIT = Fraction(1, 10**12)
NUMBERS = ["0", "0", "1", "1", "2", "3", "-1", "0.5", "-2.25", "7.125"]
EXTREMES = ["0.000000000001", "-0.0000005", "9999999", "99999999999999.999999999999"]
TEXTS = ["0", "1", "10", "9", " 2.5", "-3", "n/a"]
READINGS = ["13.916666666666666", "1e-05", "-1.5E+2 ", "4e-13", "-5e-13", "9.9e13", "1e14", "1e"]
COMPARISONS = {"<": operator.lt, "<=": operator.le, "=": operator.eq,
               "<>": operator.ne, ">": operator.gt, ">=": operator.ge}
ARITHMETIC = {"+": operator.add, "-": operator.sub, "*": operator.mul, "/": operator.truediv}
WARNINGS = {"division by zero": "MAY divide by zero", "overflow": "MAY overflow",
            "failed conversion": "MAY fail to convert",
            "square root of a negative number": "MAY meet a negative number"}


def rounded(x, unit=UNIT):
    size = math.floor(abs(x) / unit + Fraction(1, 2)) * unit
    if size >= 10**14:
        raise OverflowError
    return -size if x < 0 else size


def root(x):
    return rounded(Fraction(math.isqrt(int(x * 10**60)), 10**30))


def cast(text):
    if not re.fullmatch(r" *[+-]?(\d+\.?\d*|\.\d+)([eE][+-]?\d+)? *", text):
        raise ValueError
    return rounded(Fraction(text))


def is_number(text):
    try:
        return text is not None and cast(text) is not None
    except (OverflowError, ValueError):
        return False


SUMMARIES = {
    "COUNT": lambda values: Fraction(len(values)),
    "MIN": lambda values: min(values, default=None),
    "MAX": lambda values: max(values, default=None),
    "SUM": lambda values: rounded(sum(values)) if values else None,
    "AVG": lambda values: rounded(statistics.mean(values)) if values else None,
    "STDDEV": lambda values: root(statistics.variance(values)) if len(values) > 1 else None,
}


def strict(function, *operands):
    def run(row):
        values = [operand(row) for operand in operands]
        return None if None in values else function(*values)
    return run


class Generator:
    """Each method returns some SQL and a function from a row to its value."""

    def __init__(self, rng):
        self.rng = rng
        self.aliases = []
        self.made = []

    def column(self, names):
        name = f"{self.rng.choice(self.aliases)}.{self.rng.choice(names)}"
        return name, lambda row: row[name]

    def value(self, depth):
        # Reusing a formula makes guards apply, and gives the planner something to share.
        if self.made and self.rng.random() < 0.3:
            return self.rng.choice(self.made)
        self.made.append(self.new_value(depth))
        return self.made[-1]

    def new_value(self, depth):
        kind = self.rng.randrange(14) if depth > 0 else 0
        if kind < 3:
            return self.column(["x", "y"])
        if kind == 3:
            text = self.rng.choice(NUMBERS + EXTREMES)
            return f"({text})", lambda row: Fraction(text)
        if kind == 4:
            name, raw = self.column(["raw"])
            return f"CAST({name} AS NUMBER)", strict(cast, raw)
        a, first = self.value(depth - 1)
        if kind == 5:
            sql, function = self.rng.choice([
                (f"SQRT({a})", root), (f"ABS({a})", abs), (f"-({a})", operator.neg),
                (f"ROUND({a}, 1)", lambda x: rounded(x, Fraction(1, 10)))])
            return sql, strict(function, first)
        b, second = self.value(depth - 1)
        if kind == 6:
            return f"NULLIF({a}, {b})", lambda row: None if (x := first(row)) == second(row) else x
        if kind == 7:
            return f"COALESCE({a}, {b})", lambda row: second(row) if (x := first(row)) is None else x
        if kind == 8:
            when, test = self.condition(depth - 1)
            return (f"CASE WHEN {when} THEN {a} ELSE {b} END",
                    lambda row: first(row) if test(row, True) else second(row))
        symbol = self.rng.choice("+-*//")
        return f"({a} {symbol} {b})", strict(lambda x, y: rounded(ARITHMETIC[symbol](x, y)), first, second)

    def condition(self, depth):
        """Its function says whether the condition has the wanted truth. An unknown has neither."""
        kind = self.rng.randrange(12 if depth > 0 else 9)
        if kind == 0:
            name, raw = self.column(["raw"])
            return f"{name} IS NUMBER", lambda row, wanted: is_number(raw(row)) == wanted
        if kind == 1:
            a, value = self.value(depth)
            return f"{a} IS NULL", lambda row, wanted: (value(row) is None) == wanted
        if kind < 9:
            (a, first), (b, second) = self.value(depth), ("0", lambda row: 0)
            if kind == 2:
                (a, first), (b, second) = self.column(["raw"]), self.column(["raw"])
            elif kind < 6:
                b, second = self.value(depth)
            symbol = "=" if kind == 3 else self.rng.choice(list(COMPARISONS))
            truth = strict(COMPARISONS[symbol], first, second)
            return f"{a} {symbol} {b}", lambda row, wanted: truth(row) == wanted
        a, first = self.condition(depth - 1)
        if kind == 9:
            return f"NOT ({a})", lambda row, wanted: first(row, not wanted)
        b, second = self.condition(depth - 1)
        word = self.rng.choice(["AND", "OR"])
        return f"({a} {word} {b})", lambda row, wanted: (
            (all if (word == "AND") == wanted else any)(part(row, wanted) for part in (first, second)))

    def conditions(self):
        parts = [self.condition(self.rng.randrange(3)) for _ in range(self.rng.randrange(3))]
        sql = " AND ".join(sql for sql, _ in parts) or "1 = 1"
        return sql, lambda row: all(test(row, True) for _, test in parts)


class GroupGenerator(Generator):
    """Its functions take a group's rows, and it has keys and summaries in place of columns."""

    def __init__(self, of_rows, keys):
        super().__init__(of_rows.rng)
        self.of_rows = of_rows
        self.keys = keys

    def column(self, names):
        if names == ["raw"]:
            return self.summary(self.rng.choice(["MIN", "MAX"]), *self.of_rows.column(names))
        if self.keys and self.rng.random() < 0.2:
            sql, key = self.rng.choice(self.keys)
            return sql, lambda rows: key(rows[0])
        if self.rng.random() < 0.1:
            return "COUNT(*)", lambda rows: Fraction(len(rows))
        return self.summary(self.rng.choice(list(SUMMARIES)), *self.of_rows.value(self.rng.randrange(3)))

    def summary(self, name, sql, operand):
        return f"{name}({sql})", lambda rows: SUMMARIES[name]([x for x in map(operand, rows) if x is not None])


def random_source(generator, tables, most_tables):
    """Returns a FROM and a WHERE, and a function that finds their rows, one at a time."""
    rng, sql, stages = generator.rng, "", []
    for alias in "abc"[:rng.randint(1, most_tables)]:
        generator.aliases.append(alias)
        table = rng.choice(list(tables))
        on, test = generator.conditions() if sql else (None, lambda row: True)
        sql += f" JOIN {table} {alias} ON {on}" if on else f"{table} {alias}"
        stages.append(([{f"{alias}.{k}": v for k, v in row.items()} for row in tables[table]], test))
    where, is_selected = generator.conditions()

    def join(rows, table, test):
        return (row for outer in rows for inner in table if test(row := outer | inner))

    def selected():
        rows = [{}]
        for table, test in stages:
            rows = join(rows, table, test)
        return filter(is_selected, rows)
    return f"FROM {sql} WHERE {where}", selected


def selecting(generator, source, selected):
    """Returns a query, and its rows, or None if it fails as written."""
    outputs = [generator.value(generator.rng.randrange(4)) for _ in range(2)]
    sql = f"SELECT {outputs[0][0]} AS p, {outputs[1][0]} AS q {source}"
    try:
        return sql, [[output(row) for _, output in outputs] for row in selected()]
    except (ArithmeticError, ValueError):
        return sql, None


def random_query(rng, tables):
    generator = Generator(rng)
    return selecting(generator, *random_source(generator, tables, 3))


def random_limited_query(rng, tables):
    generator, limit = Generator(rng), rng.choice([0, 1, 1, 1, 2, 2, 3, 5, 9, 30])
    source, selected = random_source(generator, tables, 3)
    return selecting(generator, f"{source} LIMIT {limit}", lambda: itertools.islice(selected(), limit))


def random_grouped_query(rng, tables):
    of_rows = Generator(rng)
    source, selected = random_source(of_rows, tables, 2)
    # A lone number would be a position.
    keys = [key for _ in range(rng.randrange(3)) if re.search(r"[ab]\.", (key := of_rows.value(1))[0])]
    generator = GroupGenerator(of_rows, list(keys))
    if rng.random() < 0.2:
        keys.append(of_rows.column(["raw"]))
    having, passes = generator.conditions()

    def groups():
        found = {} if keys else {(): []}
        for row in selected():
            found.setdefault(tuple(key(row) for _, key in keys), []).append(row)
        return [rows for rows in found.values() if passes(rows)]
    group_by = " GROUP BY " + ", ".join(sql for sql, _ in keys) if keys else ""
    return selecting(generator, f"{source}{group_by} HAVING {having}", groups)


def skid(*arguments):
    return subprocess.run([os.environ["PROGRAM"], *arguments], capture_output=True, text=True)


def make_database(rng, folder):
    assert skid("init", folder).returncode == 0
    tables = {}
    for name in ["s", "t"]:
        numbers = NUMBERS + rng.choice([[], [None], EXTREMES])
        texts = TEXTS + rng.choice([[], READINGS])
        rows = [(rng.choice(numbers), rng.choice(numbers), rng.choice(texts + [None]))
                for _ in range(rng.choice([0, 2, 3, 4, 5, 6, 7, 8]))]
        statements = [f"CREATE TABLE {name} (x NUMBER, y NUMBER, raw TEXT)"] + [
            f"INSERT INTO {name} VALUES ({x or 'NULL'}, {y or 'NULL'}, {repr(raw) if raw else 'NULL'})"
            for x, y, raw in rows]
        for statement in statements:
            assert skid("sql", folder, statement).returncode == 0, statement
        tables[name] = [{"x": x and Fraction(x), "y": y and Fraction(y), "raw": raw} for x, y, raw in rows]
    return tables


def check(folder, sql, expected, seen):
    plan = skid("sql", folder, f"EXPLAIN {sql}").stdout
    written, optimized = (skid("sql", folder, sql, "--csv", *flags) for flags in (["--as-written"], []))
    context = f"\n{folder}: {sql}\n{plan}{expected}\n{written}\n{optimized}"
    assert plan.startswith("plan:"), context
    assert not re.search(r"compute .*\n( {7}.*\n)* {7}.* MAY ", plan), context
    assert optimized.returncode == 0 or (optimized.returncode == 1 and " MAY " in plan), context
    if optimized.returncode == 1:
        assert WARNINGS[re.search(r"column 1: (.*?) in ", optimized.stderr)[1]] in plan, context
    if expected is None:
        place = "on the row with" if " HAVING " not in sql else (
            "on the row with|in the group with" if " GROUP BY " in sql else "column 1: .* in ")
        assert written.returncode == 1 and re.search(place, written.stderr), context
    else:
        assert written.returncode == optimized.returncode == 0 and written.stdout == optimized.stdout, context
        lines = optimized.stdout.splitlines()[1:]
        assert [[Fraction(cell) if cell else None for cell in line.split(",")] for line in lines] == expected, context
    seen["failed"] += expected is None
    for word in ["compute", "looking up", "Guard:", " MAY "]:
        seen[word] += bool(expected) and word in plan


def check_against_no_limit(folder, sql, expected, seen):
    whole, limit = sql.split(" LIMIT ")
    *steps, last = skid("sql", folder, f"EXPLAIN {sql}").stdout.splitlines()
    assert steps == skid("sql", folder, f"EXPLAIN {whole}").stdout.splitlines(), sql
    assert last.endswith(f". stop after {limit} row" + "s" * (limit != "1")), sql
    unlimited = skid("sql", folder, whole, "--csv")
    if unlimited.returncode == 0:
        limited = skid("sql", folder, sql, "--csv")
        assert limited.stdout.splitlines() == unlimited.stdout.splitlines()[:int(limit) + 1], sql
    seen["stopped before a failure"] += bool(expected) and unlimited.returncode != 0


def main():
    seen, seen_in_groups, seen_with_limits = (collections.Counter() for _ in range(3))
    for seed in range(int(sys.argv[1]) if len(sys.argv) > 1 else 60):
        rng = random.Random(seed)
        tables = make_database(rng, f"db{seed}")
        for _ in range(50):
            check(f"db{seed}", *random_query(rng, tables), seen)
        for _ in range(50):
            check(f"db{seed}", *random_grouped_query(rng, tables), seen_in_groups)
        for _ in range(50):
            query = random_limited_query(rng, tables)
            check(f"db{seed}", *query, seen_with_limits)
            check_against_no_limit(f"db{seed}", *query, seen_with_limits)
    for counts in [seen, seen_in_groups, seen_with_limits]:
        print(dict(counts))
        assert min(counts.values()) >= 10, "some kind of plan was hardly tried"


main()
