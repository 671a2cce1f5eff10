// Compares the whole server with the slow model, on the sample surveys and on random designs.
import json
import keys
import random
import sim
import server/scenarios
import ./design { Design }
import ./model { Check, Kept, Latest, Timed, Totals, View }
import ./random_designs { draw_any_design, draw_sound_design }
import ./sample_surveys { conditional_survey, consent_survey, quoting_survey, survey }
import ./scenes { add_user, answer, open_survey, start_interview, with_server }

with scenarios
with Keys, KeyChecks = scenes.server_keys()

// Any loop or bypass will do, as long as it's a real one. Returns whether the design can open.
fn compare_check(check: Check, design: Design) -> Bool {
  names = design.questions.map(question => "{question.key}")
  expect check.unreachable == names.filter(key => model.routes_to(design, key).is_empty())
  expect check.misplaced_conditions == model.misplaced_in(design)

  unsafe = names.flat_map(
    key => names
      .filter(
        quoted => model.find(design, key).text.contains("\{{quoted}}")
          and not model.bypasses(design, key, quoted).is_empty()
      )
      .map(quoted => (key, quoted))
  )
  expect check.unsafe_quotes.map(quote => (quote.question, quote.quotes)).sorted()
    == unsafe.sorted()
  for quote in check.unsafe_quotes {
    expect model.bypasses(design, quote.question, quote.quotes).has(quote.bypass)
  }

  loops = model.all_routes(design).filter(route => route.last() != "end")
  if loops.is_empty() {
    times = model.all_routes(design).map(route => {
      questions = copy route[..route.size - 1]
      Timed { seconds: questions.sum(key => model.find(design, key).seconds), questions }
    })

    expect check.endless_route is none
    expect check.shortest == times.sorted_by(route => route.seconds)[0]
    expect check.longest == times.sorted_by(route => -route.seconds)[0]
    expect check.is_overlong
      == (design.max_seconds is some(limit) and times.any(route => route.seconds > limit))
  } else {
    expect check.endless_route is some(route) and loops.has(route)
    expect (check.shortest, check.longest, check.is_overlong) is (none, none, none)
  }

  expect check.can_open == (check.unreachable.is_empty() and unsafe.is_empty() and loops.is_empty())
  check.can_open
}

// Saves a design, checks it and tries to open it. Returns its id if it opened.
fn compare_opening(designer: scenarios.TestClient, design: Design) -> Int? {
  id = designer.post("/questionnaires", json.encode(design)).int_at("id")
  can_open =
    compare_check(json.decode<Check>(designer.get("/questionnaires/{id}/check").body), design)
  expect designer.post("/questionnaires/{id}/open", "").status() == if can_open { 200 } else { 409 }
  if can_open { id } else { none }
}

// Makes random answers and corrections in three interviews, and returns each view that it compared.
fn compare_interviews(id: Int, design: Design, steps: Int, edit rng: random.Rng) -> List<View> {
  (ana, ivy) = (add_user("ana", :analyst), add_user("ivy", :interviewer))
  var respondents = List.filled(3, Latest()), ids = List<Int>(), views = List<View>()
  for at in 0..respondents.size {
    started = start_interview(ivy, id, "R{at}")
    expect json.decode<View>(started.body) == model.view_of(design, Latest())
    ids.push(started.int_at("id"))
  }

  for _ in 0..steps {
    who = rng.below(respondents.size)
    (asked, next) = model.walk(design, respondents[who])
    any_question = design.questions[rng.below(design.questions.size)]
    question = if next != "end" and rng.below(2) == 0 {
      model.find(design, next)
    } else {
      any_question
    }

    choice = model.attempts(question)[rng.below(question.choices.size + 1)]
    reply = answer(
      ivy,
      ids[who],
      if choice == model.refusal { question.key } else { "{question.key}={choice}" },
    )
    if choice == model.refusal and question.required == true {
      expect reply.status() == 400 and reply.text_at("code") == "answer_required"
      expect json.decode<View>(ivy.get("/interviews/{ids[who]}").body)
        == model.view_of(design, respondents[who])
      continue
    }

    if question.key != next and not asked.has(question.key) {
      expect reply.status() == 409
      continue
    }

    at_the_time = Map.of_pairs(respondents[who].map((key, kept) => (key, kept.choice)))
    respondents[who][question.key] = Kept { choice, at_the_time }
    view = model.view_of(design, respondents[who])
    expect json.decode<View>(reply.body) == view
    expect json.decode<Totals>(ana.get("/questionnaires/{id}/counts").body)
      == model.totals_of(design, respondents)
    views.push(view)
  }

  for who, latest in respondents {
    expect json.decode<View>(ivy.get("/interviews/{ids[who]}").body)
      == model.view_of(design, latest)
  }

  views
}

test "paths and counts match the model after every answer and correction" {
  set_time_limit(120s)
  with_server(() => {
    id = open_survey(add_user("dee", :designer), survey)
    var rng = random.new(1)
    views = compare_interviews(id, json.decode<Design>(survey), 200, edit rng)
    expect views.any(view => view.stranded.size >= 3)
    expect views.any(view => not view.waiting.is_empty())
    expect views.any(view => view.next?.text == "How long did you work at the office?")
  })
}

test "outdated answers match the model, where one quote depends on another" {
  set_time_limit(120s)
  with_server(() => {
    id = open_survey(add_user("dee", :designer), quoting_survey)
    var rng = random.new(1)
    views = compare_interviews(id, json.decode<Design>(quoting_survey), 200, edit rng)
    expect views.any(view => view.outdated.size == 2 and view.waiting.size == 1)
    expect views.any(view => view.outdated.any(each => each.refused))
    expect views.any(view => view.stranded.size == 4)
  })
}

test "questions that are passed over match the model, after every answer and correction" {
  set_time_limit(120s)
  with_server(() => {
    design = json.decode<Design>(conditional_survey)
    id = compare_opening(add_user("dee", :designer), design) else panic("it opens")
    var rng = random.new(1)
    views = compare_interviews(id, design, 400, edit rng)
    expect views.any(view => view.stranded.size >= 4)
    expect views.any(view => view.outdated.size > 0 and view.waiting.size > 0)
  })
}

test "required questions match the model, after every answer, refusal and correction" {
  set_time_limit(120s)
  with_server(() => {
    design = json.decode<Design>(consent_survey)
    id = compare_opening(add_user("dee", :designer), design) else panic("it opens")
    var rng = random.new(1)
    views = compare_interviews(id, design, 200, edit rng)
    expect views.any(view => view.next?.required == true)
    expect views.any(view => view.stranded.any(each => each.question == "place"))
  })
}

test "a random design's check, opening, paths and counts match the model" (seed: sim.Seed) {
  set_time_limit(120s)
  with_server(() => {
    dee = add_user("dee", :designer)
    var rng = random.new(seed)
    for _ in 0..4 { _ = compare_opening(dee, draw_any_design(edit rng)) }

    design = draw_sound_design(edit rng)
    id = compare_opening(dee, design) else panic("a sound design opens")
    _ = compare_interviews(id, design, 30, edit rng)
  })
}
