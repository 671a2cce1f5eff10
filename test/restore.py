#!/usr/bin/env python3
"""Restores real backups, and follows README.md's own steps after each."""
import os
import pathlib
import re
import subprocess

from built_server import ADMIN, PORTS, call, plain_choices, question, run_sql, server

README = (pathlib.Path(__file__).resolve().parent.parent / "README.md").read_text()
DATABASE = os.environ["DATABASE_URL"]
DESIGN = {"title": "Restored", "questions": [question(0, "Did you?", "end", plain_choices(2))]}


def back_up(name):
    subprocess.run(["pg_dump", "--format=custom", "--file", name, DATABASE], check=True)
    return name


def restore(backup):
    subprocess.run(["pg_restore", "--clean", "--exit-on-error", "--dbname", DATABASE, backup], check=True)
    section = README.partition("\n## After a restore\n")[2].partition("\n## ")[0]
    for statements in re.findall(r"```sql\n(.*?)```", section, re.DOTALL):
        run_sql(statements)


def add_account(role):
    return call(ADMIN, "POST", "/accounts", {"name": role, "role": role}, 201)["id"]


def issue_token(account):
    return call(ADMIN, "POST", f"/accounts/{account}/token", status=201)["token"]


def open_survey(designer):
    survey = call(designer, "POST", "/questionnaires", DESIGN, 201)["id"]
    call(designer, "POST", f"/questionnaires/{survey}/open")
    return survey


def start_interview(interviewer, survey, respondent):
    new = {"questionnaire_id": survey, "respondent": respondent}
    return call(interviewer, "POST", "/interviews", new, 201)["id"]


def check_one_restore():
    """A screen still shows an interview that was started after the backup."""
    with server(PORTS[0]):
        dee, ivy, ana = [add_account(role) for role in ("designer", "interviewer", "analyst")]
        survey, interviewer = open_survey(issue_token(dee)), issue_token(ivy)
        ended = issue_token(ana)
        first = start_interview(interviewer, survey, "First")
        at_backup = call(interviewer, "PUT", f"/interviews/{first}/answers/0", {"choice": "0"})
        backup = back_up("one.dump")
        call(interviewer, "PUT", f"/interviews/{first}/answers/0", {"choice": "1"})
        second = start_interview(interviewer, survey, "Second")
        latest = issue_token(ana)

    restore(backup)
    with server(PORTS[0]):
        interviewer = issue_token(ivy)
        third = start_interview(interviewer, survey, "Third")
        call(interviewer, "PUT", f"/interviews/{second}/answers/0", {"choice": "1"}, 404)
        assert third != second
        assert call(interviewer, "GET", f"/interviews/{first}") == at_backup
        for token in (ended, latest):
            call(token, "GET", "/questionnaires", status=401)


check_one_restore()
