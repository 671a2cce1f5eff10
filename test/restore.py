#!/usr/bin/env python3
"""Restores real backups, and follows README.md's own steps after each."""
import os
import subprocess

from harness import (
    PORTS, add_account, call, issue_token, open_survey, plain_choices, question, readme_blocks, run_sql,
    server, start_interview,
)

DATABASE = os.environ["DATABASE_URL"]
DESIGN = {"title": "Restored", "questions": [question(0, "Did you?", "end", plain_choices(2))]}


def back_up(name):
    subprocess.run(["pg_dump", "--format=custom", "--file", name, DATABASE], check=True)
    return name


def restore(backup):
    subprocess.run(["pg_restore", "--clean", "--exit-on-error", "--dbname", DATABASE, backup], check=True)
    for _, statements in readme_blocks("After a restore"):
        run_sql(statements)


def check_one_restore():
    """A screen still shows an interview that was started after the backup."""
    with server(PORTS[0]):
        dee, ivy, ana = [add_account(role) for role in ("designer", "interviewer", "analyst")]
        survey, interviewer = open_survey(issue_token(dee), DESIGN), issue_token(ivy)
        ended = issue_token(ana)
        first = start_interview(interviewer, survey, "First")["id"]
        at_backup = call(interviewer, "PUT", f"/interviews/{first}/answers/0", {"choice": "0"})
        backup = back_up("one.dump")
        call(interviewer, "PUT", f"/interviews/{first}/answers/0", {"choice": "1"})
        second = start_interview(interviewer, survey, "Second")["id"]
        latest = issue_token(ana)

    restore(backup)
    with server(PORTS[0]):
        interviewer = issue_token(ivy)
        third = start_interview(interviewer, survey, "Third")["id"]
        call(interviewer, "PUT", f"/interviews/{second}/answers/0", {"choice": "1"}, 404)
        assert third != second
        assert call(interviewer, "GET", f"/interviews/{first}") == at_backup
        for token in (ended, latest):
            call(token, "GET", "/questionnaires", status=401)


def last_numbers():
    """This finds each sequence by itself, including any that are added later."""
    query = "select sequencename, coalesce(last_value, 0) from pg_sequences"
    rows = subprocess.check_output(["psql", DATABASE, "--no-align", "--tuples-only", "--command", query], text=True)
    return {name: int(number) for name, number in (row.split("|") for row in rows.split())}


def check_any_restores():
    """Any backup may be restored: the same one twice, an older one, or one from after a restore."""
    backups, tokens, numbers = [], [], []

    def work():
        accounts = [add_account(role) for role in ("designer", "interviewer", "analyst", "admin")]
        issued = [issue_token(account) for account in accounts]
        survey = open_survey(issued[0], DESIGN)
        interviews = [start_interview(issued[1], survey, str(n))["id"] for n in range(20)]
        assert call(issued[1], "PUT", f"/interviews/{interviews[0]}/answers/0", {"choice": "0"})["is_finished"]
        assert call(issued[2], "GET", f"/questionnaires/{survey}/counts")["finished"] == 1
        after = call(issued[1], "GET", "/interviews?limit=1")["next"]
        assert call(issued[1], "GET", f"/interviews?limit=1&after={after}")["items"][0]["id"] == interviews[1]
        tokens.extend(issued)
        numbers.extend([("survey", survey), *(("account", n) for n in accounts), *(("interview", n) for n in interviews)])

    for turn, restored in enumerate([0, 0, 2, 1, 4, 0]):
        with server(PORTS[0]):
            for token in tokens:
                call(token, "GET", "/questionnaires", status=401)
            work()
            backups.append(back_up(f"{turn}.dump"))
            work()

        before = last_numbers()
        restore(backups[restored])
        after = last_numbers()
        assert all(after[name] >= number for name, number in before.items()), (before, after)

    assert len(set(numbers)) == len(numbers)
    assert max(number for _, number in numbers) < 2**53  # A browser would round a larger one.


check_any_restores()
check_one_restore()
