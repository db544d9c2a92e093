#!/usr/bin/env python3
"""Checks tables that are reached through symbolic links."""
import os, shutil
from harness import run, write_tables

TABLES = ["fragments.csv", "links.csv", "contacts.csv"]


def make_session(linked, target):
    """Fills session/ with copies of the tables, apart from one that's a link."""
    shutil.rmtree("session", ignore_errors=True)
    os.mkdir("session")
    for table in set(TABLES) - {linked}:
        shutil.copy(table, "session")
    os.symlink(target, f"session/{linked}")


def output_for(folder):
    result = run(f"--helper echo '{folder}'", "join a b\n")
    assert result.returncode == 0, result
    return result.stdout


write_tables("abc", contacts=["ab"])

print("a table may be a link to a file that's kept elsewhere")
make_session("contacts.csv", "../contacts.csv")
assert '"outputs":[{"cell":4,"contacts":1}]' in output_for("session")

print("the tables mean the same however they're reached")
expected = output_for(".")
os.symlink("session", "shortcut")
for table in TABLES:
    for target in [os.path.abspath(table), f"../{table}"]:
        make_session(table, target)
        for folder in ["session", "session/", "shortcut", os.path.abspath("session")]:
            assert output_for(folder) == expected, (folder, target)
