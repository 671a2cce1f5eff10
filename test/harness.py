"""What the scripts share. It has no #! line, so stet doesn't run it as a test."""
import contextlib
import http.client
import json
import os
import pathlib
import re
import subprocess
import time

ADMIN = "the admin's token for this script"
PORTS = [int(os.environ["PORT"]), int(os.environ["PORT"]) + 1]
MAX_BODY = 2_000_000
MAX_QUESTIONS = 1000


def encode(value):
    return json.dumps(value, separators=(",", ":"))


def call(token, method, path, body=None, status=200, port=PORTS[0]):
    headers = {"authorization": f"Bearer {token}", "content-type": "application/json"}
    with contextlib.closing(http.client.HTTPConnection("127.0.0.1", port, timeout=60)) as link:
        link.request(method, path, None if body is None else encode(body), headers)
        reply = link.getresponse()
        text = reply.read()
    assert reply.status == status, (method, path, reply.status, text[:300])
    return json.loads(text)


def timed(token, method, path, body=None, status=200, max_seconds=None):
    began = time.monotonic()
    reply = call(token, method, path, body, status)
    seconds = time.monotonic() - began
    print(f"{seconds:6.2f} s  {method} {path}", flush=True)
    assert max_seconds is None or seconds <= max_seconds
    return reply


def run_sql(statements):
    subprocess.run(["psql", os.environ["DATABASE_URL"], "--quiet", "--command", statements], check=True)


def readme_blocks(heading):
    """The language and the text of each fenced block under this heading of README.md."""
    readme = (pathlib.Path(__file__).resolve().parent.parent / "README.md").read_text()
    section = readme.partition(f"\n## {heading}\n")[2].partition("\n## ")[0]
    blocks = re.findall(r"```(\w+)\n(.*?)```", section, re.DOTALL)
    assert blocks, heading
    return blocks


@contextlib.contextmanager
def server(port):
    environment = dict(os.environ, PORT=str(port), ADMIN_TOKEN=ADMIN)
    with open(f"{port}.log", "w") as log:
        process = subprocess.Popen([os.environ["PROGRAM"]], env=environment, stdout=log, stderr=log)
    try:
        deadline = time.monotonic() + 60
        while True:
            try:
                call(ADMIN, "GET", "/questionnaires", port=port)
                break
            except ConnectionError:
                assert process.poll() is None and time.monotonic() < deadline, "it didn't start"
                time.sleep(0.1)
        yield
    finally:
        process.kill()
        process.wait()


def add_account(role):
    return call(ADMIN, "POST", "/accounts", {"name": role, "role": role}, 201)["id"]


def issue_token(account):
    return call(ADMIN, "POST", f"/accounts/{account}/token", status=201)["token"]


def add_user(role):
    """Returns the new account's token."""
    return issue_token(add_account(role))


def open_survey(designer, design):
    """Returns the questionnaire's id."""
    survey = call(designer, "POST", "/questionnaires", design, 201)["id"]
    call(designer, "POST", f"/questionnaires/{survey}/open")
    return survey


def start_interview(interviewer, survey, respondent="R"):
    """Returns the reply, which has the interview's id and its first question."""
    return call(interviewer, "POST", "/interviews", {"questionnaire_id": survey, "respondent": respondent}, 201)


def stop(number, size=MAX_QUESTIONS):
    """The key of the question with this number, or "end" if it's past the last."""
    return str(number) if number < size else "end"


def question(number, text, following, choices):
    return {"key": str(number), "text": text, "seconds": 3600, "next": following, "choices": choices}


def plain_choices(count):
    return [{"key": str(number), "label": "x"} for number in range(count)]


def with_ten_in_play(questions):
    """The last question depends on the first ten, so each one between has 1,024 situations."""
    questions[-1]["ask_if"] = {"all": [{"question": str(n), "choices": ["0"]} for n in range(10)]}
    return questions


def save_largest(designer, questions):
    design = {"title": "Largest", "questions": questions}
    assert 0.9 * MAX_BODY < len(encode(design)) <= MAX_BODY, len(encode(design))
    path = f"/questionnaires/{timed(designer, 'POST', '/questionnaires', design, 201)['id']}"
    timed(designer, "PUT", path, design)
    assert timed(designer, "GET", path)["design"] == design
    return path
