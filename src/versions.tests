import json
import keys
import random
import sim
import tasks
import server/scenarios { Reply, kill }
import ./design { Design }
import ./sample_surveys { consent_survey, survey, survey_with }
import ./scenes { add_user, with_server }

with scenarios
with Keys, KeyChecks = scenes.server_keys()

fn is_conflict(reply: Reply, code: Str) -> Bool {
  reply.status() == 409 and reply.text_at("code") == code
}

test "a designer can't open or replace a draft that has changed since they saw it" {
  with_server(() => {
    (dee, dan) = (add_user("dee", :designer), add_user("dan", :designer))
    path = "/questionnaires/1"
    first = dee.post("/questionnaires", consent_survey).text_at("version")
    expect dee.get(path).text_at("version") == first
    expect dee.get("{path}/check").text_at("version") == first

    optional = consent_survey.replace(`"next": "worked", "required": true`, `"next": "worked"`)
    second = dan.put("{path}?version={first}", optional).text_at("version")
    expect second != first
    replaced = dee.get(path)
    expect replaced.json_at("is_open") == "false" and replaced.text_at("version") == second

    expect is_conflict(dee.post("{path}/open?version={first}", ""), "draft_changed")
    expect is_conflict(dee.put("{path}?version={first}", consent_survey), "draft_changed")
    for (query, name) in [("version=", "version"), ("verison={second}", "verison")] {
      for refusal in [dee.post("{path}/open?{query}", ""), dee.put("{path}?{query}", survey)] {
        expect refusal.status() == 400 and refusal.text_at("field") == name
      }
    }

    expect dee.get(path).body == replaced.body

    kill()
    scenarios.start([])
    for _ in 0..2 {
      expect dee.post("{path}/open?version={second}", "").json_at("is_open") == "true"
      expect dee.get(path).text_at("version") == second
    }

    expect is_conflict(dee.post("{path}/open?version={first}", ""), "draft_changed")
    expect is_conflict(dee.put("{path}?version={first}", consent_survey), "already_open")
  })
}

test "when two designers replace one version at once, only one does" {
  with_server(() => {
    designers = [add_user("dee", :designer), add_user("dan", :designer)]
    seen = designers[0].post("/questionnaires", survey).text_at("version")
    titles = ["Dee's", "Dan's"]
    replies = simulate(
      only: [],
      () => tasks.map_index(
        2,
        i => designers[i].put(
          "/questionnaires/1?version={seen}",
          survey_with("Time use", titles[i]),
        ),
      ),
    )
    winner = replies.find_where(reply => reply.status() == 200) else panic("one succeeds")
    expect is_conflict(replies[1 - winner], "draft_changed")
    saved = designers[0].get("/questionnaires/1")
    expect saved.text_at("design.title") == titles[winner]
    expect saved.text_at("version") == replies[winner].text_at("version")
  })
}

test "an opening that races a replacement never opens the new design" {
  with_server(() => {
    (dee, dan) = (add_user("dee", :designer), add_user("dan", :designer))
    seen = dee.post("/questionnaires", survey).text_at("version")
    (opened, replaced) = simulate(
      only: [],
      () => tasks.all(
        () => dee.post("/questionnaires/1/open?version={seen}", ""),
        () => dan.put("/questionnaires/1", consent_survey),
      ),
    )
    saved = dee.get("/questionnaires/1")
    if opened.status() == 200 {
      expect is_conflict(replaced, "already_open") and saved.text_at("version") == seen
    } else {
      expect is_conflict(opened, "draft_changed") and saved.json_at("is_open") == "false"
    }
  })
}

// The first three are one design, written in different ways. The last can't open.
fn drafts() -> List<Text> {
  [
    survey,
    json.encode(json.decode<Design>(survey)),
    survey_with(`"key": "mode", "text"`, `"required": null, "key": "mode", "text"`),
    survey_with(`"key": "mode", "text"`, `"required": true, "key": "mode", "text"`),
    survey_with("Time use", "Time Use"),
    survey_with("Meals", "Meals "),
    survey_with(`"max_seconds": 120`, `"max_seconds": 121`),
    survey_with(`, "skip_to": "mode"`, ""),
  ]
}

test "a version stands for one design, and a request that names it acts on no other" (
  seed: sim.Seed,
) {
  set_time_limit(120s)
  with_server(() => {
    (dee, texts) = (add_user("dee", :designer), drafts())
    designs = texts.map(text => json.decode<Design>(text))
    var rng = random.new(seed), at = rng.below(texts.size), is_open = false
    var seen: List<(Text, Size)> = [(dee.post("/questionnaires", texts[at]).text_at("version"), at)]
    for _ in 0..12 {
      (version, of) = seen[rng.below(seen.size)]
      (query, is_stale) = match rng.below(6) {
        0 => ("", false)
        1 => ("?version={version[1..]}", true)
        else => ("?version={version}", designs[of] != designs[at])
      }

      if rng.below(5) == 0 {
        reply = dee.post("/questionnaires/1/open{query}", "")
        if is_stale {
          expect is_conflict(reply, "draft_changed")
        } else if at == texts.size - 1 {
          expect is_conflict(reply, "unsound")
        } else {
          expect reply.status() == 200
          is_open = true
        }
      } else {
        new = rng.below(texts.size)
        reply = dee.put("/questionnaires/1{query}", texts[new])
        if is_open {
          expect is_conflict(reply, "already_open")
        } else if is_stale {
          expect is_conflict(reply, "draft_changed")
        } else {
          at = new
          seen.push((reply.text_at("version"), at))
        }
      }

      shown = dee.get("/questionnaires/1")
      expect json.decode<Design>(shown.json_at("design")) == designs[at]
      expect shown.json_at("is_open") == "{is_open}"
      present = shown.text_at("version")
      expect present.bytes.all(byte => byte.is_letter() or byte.is_digit())
      expect dee.get("/questionnaires/1/check").text_at("version") == present
      expect seen.all(each => (each.0 == present) == (designs[each.1] == designs[at]))
    }
  })
}
