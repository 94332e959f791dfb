"""Runs the built program, for the scripts that try large inputs or check what a query costs.

Times are the processor's, so that other work on the machine hardly counts.
"""
import collections
import os
import subprocess
import tempfile

Run = collections.namedtuple("Run", "exit_code stdout stderr seconds megabytes")


def skid(*arguments, script="", read=lambda stream: stream.read().decode()):
    """Standard output is what `read` makes of it. A run is killed after a minute of work."""
    command = ["sh", "-c", 'ulimit -t 60; exec "$PROGRAM" "$@"', "skid", *arguments]
    with tempfile.TemporaryFile("w+") as given, tempfile.TemporaryFile("w+") as errors:
        given.write(script)
        given.seek(0)
        child = subprocess.Popen(command, stdin=given, stdout=subprocess.PIPE, stderr=errors)
        stdout = read(child.stdout)
        _, status, usage = os.wait4(child.pid, 0)
        errors.seek(0)
        return Run(os.waitstatus_to_exitcode(status), stdout, errors.read(),
                   usage.ru_utime + usage.ru_stime, usage.ru_maxrss / 1024)


def make_table(name, columns, rows):
    """Adds a table to the database db. `columns` maps each name to its type."""
    if not os.path.exists("db"):
        assert skid("init", "db").exit_code == 0
    declared = ", ".join(f"{column} {kind}" for column, kind in columns.items())
    assert skid("sql", "db", script=f"CREATE TABLE {name} ({declared})").exit_code == 0
    with open("rows.csv", "w") as out:
        print(*columns, sep=",", file=out)
        count = 0
        for row in rows:
            print(*row, sep=",", file=out)
            count += 1
    loaded = skid("load", "db", name, "rows.csv")
    assert loaded.exit_code == 0 and loaded.stdout == f"inserted {count:,} rows\n", loaded


def query(script, *flags):
    run = skid("sql", "db", "--csv", *flags, script=script)
    assert run.exit_code == 0, f"exit code {run.exit_code} from {script[:200]}: {run.stderr[:200]}"
    return run


def expect_rows(script, rows, *flags):
    """Checks the lines of CSV that follow a query's headings, and returns its plan."""
    run = query(script, *flags)
    found = run.stdout.splitlines()[1:]
    assert found == rows, f"{found[:10]} in place of {rows}, from {script[:200]}"
    return run.stderr
