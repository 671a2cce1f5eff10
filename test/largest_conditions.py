#!/usr/bin/env python3
"""Runs the built server on the largest designs that have an ask_if.

Run it by `stet test --thorough --scripts`. Without --thorough the server isn't optimized, and the
check in check_most_situations can run out of CPU time.
"""
import functools

from harness import (
    MAX_QUESTIONS, PORTS, add_user, call, plain_choices, question, run_sql, save_largest, server,
    start_interview, stop, timed, with_ten_in_play,
)


def check_sections(designer, interviewer, analyst):
    """Sixteen sections each have ten questions, and then five follow-ups for each of those."""
    size = 960
    questions = [dict(question(n, "Did you?", stop(n + 1, size), plain_choices(2)), seconds=10) for n in range(size)]
    for section in range(0, size, 60):
        for number in range(10):
            first = section + 10 + 5 * number
            condition = {"question": str(section + number), "choices": ["0"]}
            questions[first]["ask_if"] = {"all": [condition], "otherwise": stop(first + 5, size)}

    quick = functools.partial(timed, max_seconds=2)
    survey = quick(designer, "POST", "/questionnaires", {"title": "Sections", "questions": questions}, 201)
    path = f"/questionnaires/{survey['id']}"
    report = quick(designer, "GET", f"{path}/check")
    assert (report["shortest"]["seconds"], report["longest"]["seconds"]) == (1600, 9600)
    quick(designer, "POST", f"{path}/open")
    interview = start_interview(interviewer, survey["id"])["id"]
    quick(interviewer, "PUT", f"/interviews/{interview}/answers/0", {"choice": "1"})
    counts = quick(analyst, "GET", f"{path}/counts")["questions"]
    assert [n for n, each in enumerate(counts) if each["skipped"]] == [10, 11, 12, 13, 14]

    # One more interview for each way to answer the first ten questions, put straight in.
    run_sql(f"""
        with added as (
          insert into interview (interviewer_id, questionnaire_id, respondent, next_question)
          select interviewer_id, questionnaire_id, way,
            (select 10 + 5 * min(n) from generate_series(0, 10) as n where (way >> n) % 2 = 0)
          from interview, generate_series(0, 1023) as way where questionnaire_id = {survey['id']}
          returning id, respondent::int as way)
        insert into answer (interview_id, question, choice, is_counted, given_for)
        select id, n, (way >> n) % 2, true, '{{}}' from added, generate_series(0, 9) as n order by id""")
    counts = quick(analyst, "GET", f"{path}/counts")["questions"]
    assert [each["skipped"] for each in counts] == [0] * 10 + [513] * 5 + [512] * 45 + [0] * 900


def check_most_situations(designer, interviewer, analyst):
    """Each situation has 46 ways on. First every quote is unsafe, and then none is."""
    questions = [question(n, "Next?", stop(n + 1), plain_choices(46)) for n in range(MAX_QUESTIONS)]
    for number in range(10, MAX_QUESTIONS):
        questions[number]["text"] = "After {999}?"
        for at, choice in enumerate(questions[number]["choices"]):
            choice["skip_to"] = stop(number + 1 + at)

    path = save_largest(designer, with_ten_in_play(questions))
    assert len(timed(designer, "GET", f"{path}/check")["unsafe_quotes"]) == MAX_QUESTIONS - 10
    for each in questions[10:]:
        each["text"] = "After {9}?"
    call(designer, "PUT", path, {"title": "Largest", "questions": questions})
    opened = timed(designer, "POST", f"{path}/open")

    answers = f"/interviews/{start_interview(interviewer, opened['id'])['id']}/answers"
    number = "0"
    while number:
        choice = "0" if int(number) < 10 else "42"
        number = call(interviewer, "PUT", f"{answers}/{number}", {"choice": choice}).get("next", {}).get("question")
    assert timed(interviewer, "PUT", f"{answers}/10", {"choice": "0"})["waiting"][-1]["question"] == "999"
    assert timed(interviewer, "PUT", f"{answers}/0", {"choice": "1"})["stranded"][0]["question"] == "999"
    counts = timed(analyst, "GET", f"{path}/counts")["questions"]
    assert [each["pending"] for each in counts] == [0] * 11 + [1] * 988 + [0]


def check_most_conditions(designer, interviewer, analyst):
    """Every question has ten conditions, which list many of the first one's 500 choices."""
    conditions = [{"question": "0", "choices": [str(n), *map(str, range(475, 500))]} for n in range(465, 475)]
    questions = [question(0, "Which?", "1", plain_choices(500))] + [
        dict(question(n, "Next?", stop(n + 1), plain_choices(1)), ask_if={"any": conditions})
        for n in range(1, MAX_QUESTIONS)
    ]

    path = save_largest(designer, questions)
    assert timed(designer, "GET", f"{path}/check")["shortest"]["questions"] == ["0"]
    opened = timed(designer, "POST", f"{path}/open")
    interview = start_interview(interviewer, opened["id"])["id"]
    answers = f"/interviews/{interview}/answers"
    timed(interviewer, "PUT", f"{answers}/0", {"choice": "499"})
    timed(interviewer, "PUT", f"{answers}/1", {"choice": "0"})
    assert timed(analyst, "GET", f"{path}/counts")["questions"][-1]["pending"] == 1

    run_sql(f"""
        insert into answer (interview_id, question, choice, is_counted, given_for)
        select {interview}, n, '0', true, '{{}}' from generate_series(2, {MAX_QUESTIONS} - 1) as n;
        update interview set next_question = null where id = {interview}""")
    finished = timed(interviewer, "GET", f"/interviews/{interview}")
    assert timed(interviewer, "PUT", f"{answers}/0", {"choice": "464"})["stranded"] == finished["answers"][1:]
    assert timed(interviewer, "PUT", f"{answers}/0", {"choice": "499"}) == finished


def check_most_misplaced(designer):
    """Each question has 37 skips, and conditions on the ten after it. Then a loop leads back from them all."""
    questions = [question(n, "Next?", stop(n + 1), plain_choices(37)) for n in range(MAX_QUESTIONS)]
    pairs = []
    for number, each in enumerate(questions):
        for at, choice in enumerate(each["choices"]):
            choice["skip_to"] = stop(number + 1 + at)
        later = [str(n) for n in range(number + 1, MAX_QUESTIONS)[:10]]
        if number > 0 and later:
            each["ask_if"] = {"any": [{"question": key, "refused": True} for key in later]}
            pairs += [{"question": each["key"], "names": key} for key in later]

    path = save_largest(designer, questions)
    report = timed(designer, "GET", f"{path}/check")
    assert report["misplaced_conditions"] == pairs

    questions[-1]["next"] = "0"
    timed(designer, "PUT", f"{path}?version={report['version']}", {"title": "Largest", "questions": questions})
    assert timed(designer, "GET", f"{path}/check")["misplaced_conditions"] == []
    assert timed(designer, "POST", f"{path}/open?version={report['version']}", status=409)["code"] == "draft_changed"


with server(PORTS[0]):
    users = [add_user(role) for role in ("designer", "interviewer", "analyst")]
    check_sections(*users)
    check_most_conditions(*users)
    check_most_misplaced(users[0])
    check_most_situations(*users)
