// Draws designs for comparison.tests, and tests that they're varied enough to find something.
import random
import ./design { AskIf, Choice, Condition, Design, Question }
import ./model { all_routes, bypasses, misplaced_in, routes_to }

// One key begins another, and their order isn't the alphabet's.
const question_keys: [Str] = ["q", "q1", "q10", "end_", "b", "9", "_", "a"]

// With `may_loop`, a rule can lead anywhere. Otherwise it leads to a later key or the end.
fn draw_rules(edit rng: random.Rng, may_loop: Bool) -> List<Question> {
  size = rng.between(1, question_keys.size)
  stops = question_keys[..size].map(key => "{key}") + ["end"]
  var questions = List.filled_by(size, at => {
    ahead = if may_loop and rng.below(3) == 0 { stops[..] } else { stops[at + 1..] }
    Question {
      key: stops[at],
      text: "Où?",
      seconds: rng.between(1, 3),
      choices: List.filled_by(rng.between(1, 3), number => Choice {
        key: "c{number}",
        label: "choice {number} of {stops[at]}",
        skip_to: if rng.below(2) == 0 { draw_stop(edit rng, ahead) } else { none },
      }),
      next: draw_stop(edit rng, ahead),
      if_refused: if rng.below(3) == 0 { draw_stop(edit rng, ahead) } else { none },
      refused_label: if rng.below(2) == 0 { "no answer to {stops[at]}" } else { none },
      required: if rng.below(2) == 0 { rng.below(3) > 0 } else { none },
    }
  })

  rng.shuffle(edit questions[1..])
  questions
}

// It prefers the nearer stops, which makes for longer routes.
fn draw_stop(edit rng: random.Rng, stops: [Text]) -> Text {
  stops[min(rng.below(stops.size), rng.below(stops.size))]
}

fn add_quote(edit question: Question, key: Str) { question.text = "\{{key}}, {question.text}" }

// It mostly names earlier keys, and its `otherwise` is a later one unless `may_loop`.
fn draw_ask_if(edit rng: random.Rng, questions: [Question], at: Size, may_loop: Bool) -> AskIf {
  rank = question_keys.find(questions[at].key) else panic("it has one of those keys")
  others = questions.filter(other => other.key != questions[at].key)
  earlier = others.filter(other => question_keys[..rank].has(other.key))
  conditions = List.filled_by(rng.between(1, 2), _ => {
    among = if rng.below(6) == 0 { others[..] } else { earlier[..] }
    named = among[rng.below(among.size)]
    choices = named.choices.filter(_ => rng.below(2) == 0).map(choice => choice.key)
    Condition { question: named.key, choices, refused: choices.is_empty() or rng.below(3) == 0 }
  })

  stops =
    others.filter(other => may_loop or not earlier.has(other)).map(other => "{other.key}") + ["end"]
  rule = AskIf { otherwise: if rng.below(2) == 0 { draw_stop(edit rng, stops) } else { none } }
  if rng.below(2) == 0 {
    AskIf { ..rule, all: conditions }
  } else {
    AskIf { ..rule, any: conditions }
  }
}

// Five questions can't have over ten conditions between them.
fn draw_holders(edit rng: random.Rng, size: Size) -> List<Size> {
  if size == 1 or rng.below(3) == 0 { return [] }
  List.filled_by(5, _ => rng.between(1, size - 1))
}

pub fn draw_any_design(edit rng: random.Rng) -> Design {
  may_loop = rng.below(2) == 0
  var questions = draw_rules(edit rng, may_loop)
  for at in draw_holders(edit rng, questions.size) {
    questions[at].ask_if = draw_ask_if(edit rng, questions, at, may_loop)
  }

  for _ in 0..rng.below(4) {
    quoted = copy questions[rng.below(questions.size)].key
    add_quote(edit questions[rng.below(questions.size)], quoted)
  }

  Design {
    title: "Any",
    max_seconds: if rng.below(4) > 0 { rng.between(1, 9) } else { none },
    questions,
  }
}

pub fn draw_sound_design(edit rng: random.Rng) -> Design {
  drawn = Design { title: "Sound", questions: draw_rules(edit rng, may_loop: false) }
  reached = Set.of(all_routes(drawn).flat_map(route => route))
  var questions = drawn.questions.filter(question => reached.has(question.key))
  for edit question in questions {
    if not reached.has(question.next) { question.next = "end" }  // No response was using it.
    if question.if_refused is some(key) and not reached.has(key) { question.if_refused = "end" }
  }

  for at in draw_holders(edit rng, questions.size) {
    var tried = copy questions
    tried[at].ask_if = draw_ask_if(edit rng, questions, at, may_loop: false)
    routes = all_routes(Design { ..drawn, questions: tried })
    if Set.of(routes.flat_map(route => route)) == reached { questions = tried }
  }

  unquoted = Design { ..drawn, questions }
  for edit question in questions {
    for _ in 0..3 {
      quoted = drawn.questions[rng.below(drawn.questions.size)].key
      if bypasses(unquoted, question.key, quoted).is_empty() { add_quote(edit question, quoted) }
    }
  }

  Design { title: drawn.title, questions }
}

test "the random designs have loops and unreachable questions, and sound ones have every kind of rule" {
  var rng = random.new(0)
  flawed = List.filled_by(100, _ => draw_any_design(edit rng))
  expect flawed.count(design => all_routes(design).any(route => route.last() != "end")) >= 10
  expect flawed.count(
    design => design.questions.any(question => routes_to(design, question.key).is_empty())
  ) >= 10

  sound = List.filled_by(100, _ => draw_sound_design(edit rng))
  expect sound.count(design => all_routes(design).size >= 4) >= 25
  expect sound.count(design => design.questions.count(each => each.ask_if is not none) >= 2) >= 25
  expect sound.count(design => design.questions.any(question => question.text.count("\{") >= 2))
    >= 25
}

fn has_fewer_routes_than_if_optional(design: Design) -> Bool {
  optional = design.questions.map(question => Question { ..question, required: none })
  all_routes(design).size < all_routes(Design { ..design, questions: optional }).size
}

test "in many random designs, a required question takes away a route" {
  var rng = random.new(0)
  flawed = List.filled_by(100, _ => draw_any_design(edit rng))
  sound = List.filled_by(100, _ => draw_sound_design(edit rng))
  expect flawed.count(has_fewer_routes_than_if_optional) >= 10
  expect sound.count(has_fewer_routes_than_if_optional) >= 10
}

test "many random designs have misplaced conditions, with a loop or without" {
  var rng = random.new(0)
  flawed = List
    .filled_by(100, _ => draw_any_design(edit rng))
    .filter(design => not misplaced_in(design).is_empty())
  looping = flawed.count(design => all_routes(design).any(route => route.last() != "end"))
  expect looping >= 5 and flawed.size - looping >= 5
  expect flawed.count(design => misplaced_in(design).size >= 2) >= 10
}
