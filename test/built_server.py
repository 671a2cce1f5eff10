#!/usr/bin/env python3
"""Runs two copies of the built server on one database, with the largest designs and a busy survey."""
import concurrent.futures
import random
import time

from harness import (
    MAX_QUESTIONS, PORTS, add_user, call, open_survey, plain_choices, question, run_sql, save_largest,
    server, start_interview, stop, timed, with_ten_in_play,
)

LONGEST_KEYS = [letter * 40 for letter in "abcd"]


def check_most_rules(designer, interviewer, analyst):
    """One chain that runs up the list, in which each question quotes the one before it."""
    order = [0, *range(MAX_QUESTIONS - 1, 0, -1)]
    questions = [None] * MAX_QUESTIONS
    for at, number in enumerate(order):
        text = f"After {{{order[at - 1]}}}?" if at > 0 else "First?"
        following = str(order[at + 1]) if at + 1 < MAX_QUESTIONS else "end"
        questions[number] = question(number, text, following, plain_choices(75))

    path = save_largest(designer, questions)
    report = timed(designer, "GET", f"{path}/check")
    assert report["longest"]["seconds"] == 3600 * MAX_QUESTIONS
    opened = timed(designer, "POST", f"{path}/open?version={report['version']}")
    interview = f"/interviews/{start_interview(interviewer, opened['id'])['id']}"
    timed(interviewer, "PUT", f"{interview}/answers/0", {"choice": "74"})
    assert timed(interviewer, "GET", interview)["next"]["text"] == "After x?"
    assert timed(analyst, "GET", f"{path}/counts")["questions"][1]["pending"] == 1


def check_most_quotes(designer, vary=lambda questions: questions):
    """Each question quotes 350 that come at the end, so most of the quotes are unsafe."""
    quoted = range(MAX_QUESTIONS - 350, MAX_QUESTIONS)
    text = "".join(f"{{{number}}}" for number in quoted)
    questions = [
        question(n, text, stop(n + 1), plain_choices(1))
        for n in range(MAX_QUESTIONS)
    ]

    path = save_largest(designer, vary(questions))
    report = timed(designer, "GET", f"{path}/check")
    assert len(report["unsafe_quotes"]) == sum(number + 1 for number in quoted)
    assert timed(designer, "POST", f"{path}/open", status=409)["code"] == "unsound"


def check_longest_correction(designer, interviewer, analyst):
    """One correction strands every other answer, and the next brings them all back."""
    questions = [
        question(n, "Next?", stop(n + 1), plain_choices(2))
        for n in range(MAX_QUESTIONS)
    ]
    questions[0]["if_refused"] = "end"
    survey = open_survey(designer, {"title": "Long", "questions": questions})
    path = f"/questionnaires/{survey}"
    answers = f"/interviews/{start_interview(interviewer, survey)['id']}/answers"
    began = time.monotonic()
    for number in range(MAX_QUESTIONS):
        finished = call(interviewer, "PUT", f"{answers}/{number}", {"choice": "1"})
    print(f"{time.monotonic() - began:6.2f} s  {MAX_QUESTIONS} answers")

    assert timed(interviewer, "PUT", f"{answers}/0", {"refused": True})["stranded"] == finished["answers"][1:]
    counts = timed(analyst, "GET", f"{path}/counts")["questions"]
    assert [each["skipped"] for each in counts] == [0] + [1] * (MAX_QUESTIONS - 1)
    assert timed(interviewer, "PUT", f"{answers}/0", {"choice": "1"}) == finished


def check_most_outdated(designer, interviewer, analyst):
    """Each question quotes up to 421 before it, so one correction outdates every other answer."""
    questions = [
        question(
            n,
            "?" + "".join(f"{{{quoted}}}" for quoted in range(min(n, 421))),
            stop(n + 1),
            [{"key": key, "label": "x"} for key in LONGEST_KEYS],
        )
        for n in range(MAX_QUESTIONS)
    ]

    path = save_largest(designer, questions)
    opened = call(designer, "POST", f"{path}/open")
    interview = start_interview(interviewer, opened["id"])["id"]

    # A thousand requests of this size would take minutes, so all but the last go straight in.
    last, (first_key, other_key) = MAX_QUESTIONS - 1, LONGEST_KEYS[:2]
    fill = f"""
        insert into answer (interview_id, question, choice, is_counted, given_for)
        select {interview}, n, '{first_key}', true, (
          select coalesce(jsonb_object_agg(quoted, '{first_key}'::text), '{{}}')
          from generate_series(0, least(n, 421) - 1) as quoted)
        from generate_series(0, {last} - 1) as n;
        update interview set next_question = '{last}' where id = {interview}"""
    run_sql(fill)

    answers = f"/interviews/{interview}/answers"
    finished = timed(interviewer, "PUT", f"{answers}/{last}", {"choice": first_key})
    assert finished["is_finished"]
    assert timed(interviewer, "PUT", f"{answers}/0", {"choice": other_key})["outdated"] == finished["answers"][1:]
    counts = timed(analyst, "GET", f"{path}/counts")["questions"]
    assert [each["pending"] for each in counts] == [0] + [1] * last
    assert timed(interviewer, "PUT", f"{answers}/0", {"choice": first_key}) == finished
    assert timed(interviewer, "GET", f"/interviews/{interview}") == finished


def check_most_required(designer, interviewer, analyst):
    """Every other question is required, with an if_refused that would loop, and the rest are refused."""
    questions = [
        question(n, "Next?", stop(n + 1), plain_choices(75))
        for n in range(MAX_QUESTIONS)
    ]
    for each in questions[1::2]:
        each.update(required=True, if_refused="0")

    path = save_largest(designer, questions)
    assert timed(designer, "GET", f"{path}/check")["shortest"]["seconds"] == 3600 * MAX_QUESTIONS
    opened = timed(designer, "POST", f"{path}/open")
    interview = start_interview(interviewer, opened["id"])["id"]
    last = MAX_QUESTIONS - 1
    run_sql(f"""
        insert into answer (interview_id, question, choice, is_counted, given_for)
        select {interview}, n, nullif(n % 2, 0), true, '{{}}' from generate_series(0, {last} - 1) as n;
        update interview set next_question = '{last}' where id = {interview}""")

    assert timed(interviewer, "GET", f"/interviews/{interview}")["next"]["required"] is True
    answer = f"/interviews/{interview}/answers/{last}"
    assert timed(interviewer, "PUT", answer, {"refused": True}, 400)["code"] == "answer_required"
    assert timed(interviewer, "PUT", answer, {"choice": "74"})["is_finished"]
    counts = timed(analyst, "GET", f"{path}/counts")["questions"]
    assert [each["refused"] for each in counts] == [1, 0] * (MAX_QUESTIONS // 2)


def check_busy_survey(designer, interviewer, analyst):
    """Interviews are answered and corrected at once on both copies, while an analyst counts."""
    size, respondents = 12, 64
    questions = []
    for number in range(size):
        after = [stop(number + 1, size), stop(number + 2, size)]
        choices = [{"key": "on", "label": "On"}, {"key": "skip", "label": "Skip", "skip_to": after[1]}]
        questions.append(question(number, "Next?", after[0], choices))

    survey = open_survey(designer, {"title": "Busy", "questions": questions})
    path = f"/questionnaires/{survey}"

    def conduct(respondent):
        chance = random.Random(respondent)
        view = start_interview(interviewer, survey, str(respondent))
        corrections = 4
        while not view["is_finished"] or corrections > 0:
            if view["is_finished"]:
                corrections -= 1
            key = (view.get("next") or chance.choice(view["answers"]))["question"]
            body = chance.choice([{"choice": "on"}, {"choice": "skip"}, {"refused": True}])
            target = f"/interviews/{view['id']}/answers/{key}"
            view = call(interviewer, "PUT", target, body, port=chance.choice(PORTS))
        call(analyst, "GET", f"{path}/counts")
        return {answer["question"]: answer.get("choice", "refused") for answer in view["answers"]}

    began = time.monotonic()
    with concurrent.futures.ThreadPoolExecutor(16) as pool:
        paths = list(pool.map(conduct, range(respondents)))
    print(f"{time.monotonic() - began:6.2f} s  {respondents} interviews")

    for counts in call(analyst, "GET", f"{path}/counts")["questions"]:
        outcomes = [answers.get(counts["question"], "skipped") for answers in paths]
        found = dict(counts["choices"], refused=counts["refused"], skipped=counts["skipped"])
        assert found == {name: outcomes.count(name) for name in found} and counts["pending"] == 0


with server(PORTS[0]), server(PORTS[1]):
    users = [add_user(role) for role in ("designer", "interviewer", "analyst")]
    check_most_rules(*users)
    check_most_quotes(users[0])
    check_most_quotes(users[0], with_ten_in_play)
    check_longest_correction(*users)
    check_most_outdated(*users)
    check_most_required(*users)
    check_busy_survey(*users)
