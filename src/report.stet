// What an inspection found, in a designer's own keys.
import json { Json }
import ./design { Design, has_question }
import ./design_rules { Asked, is_whole_route, seconds_along }
import ./flow { passes }
import ./inspection { Routes }
import ./misplaced
import ./questionnaire { Questionnaire }
import ./timing { Timed }

// A bypass can be as long as the questionnaire, so only the first few unsafe quotes come with one.
const max_bypasses = 10

pub data TimedRoute { seconds: Int, questions: List<Text> }
pub data UnsafeQuote { question: Text, quotes: Text, bypass: List<Text>? }
pub data MisplacedCondition { question: Text, names: Text }

// A questionnaire that has an endless route has no times.
pub data Report {
  can_open: Bool,
  unreachable: List<Text>,
  endless_route: List<Text>? = none,
  unsafe_quotes: List<UnsafeQuote>,
  misplaced_conditions: List<MisplacedCondition>,
  shortest: TimedRoute? = none,
  longest: TimedRoute? = none,
  is_overlong: Bool? = none,
}

pub Report is Json

pub fn of(questionnaire: Questionnaire) -> Report {
  spec design = questionnaire.design
  claim result.can_open == design_rules.is_sound(design)
  claim are_the_unreachable(design, result.unreachable)
  claim are_the_unsafe_quotes(design, result.unsafe_quotes)
  claim are_the_misplaced(design, result.misplaced_conditions)
  claim if design_rules.every_route_ends(design) {
    has_times(design, result)
  } else {
    has_loop(design, result)
  }

  // No interview goes over the designer's limit unless the report has warned of it.
  claim if result.is_overlong is some(is_overlong) {
    is_overlong
      == (design.max_seconds is some(limit) and any asked: Asked {
        is_whole_route(design, asked.keys) and seconds_along(design, asked.keys) > limit
      })
  }

  proof design_rules.soundness_agrees(questionnaire)
  proof design_rules.endings_agree(questionnaire)
  findings = inspection.inspect(questionnaire.flow)
  var report = Report {
    can_open: findings.can_open(),
    unreachable: describe_unreachable(questionnaire, findings.unreachable),
    unsafe_quotes: describe_quotes(questionnaire, findings.routes, findings.unsafe_quotes),
    misplaced_conditions: describe_misplaced(questionnaire),
  }

  match findings.timing {
    :loops(route) => report.endless_route = describe_loop(questionnaire, route)
    :ends(shortest, longest) => {
      proof design_rules.limits_carry_over(questionnaire, shortest.seconds, longest.seconds)
      report.shortest = describe_route(questionnaire, shortest)
      report.longest = describe_route(questionnaire, longest)
      report.is_overlong =
        questionnaire.design.max_seconds is some(limit) and longest.seconds > limit
    }
  }

  report
}

fn describe_unreachable(questionnaire: Questionnaire, questions: [Size]) -> List<Text> {
  proved require inspection.are_the_unreachable(questionnaire.flow, questions)
  claim are_the_unreachable(questionnaire.design, result)

  prove every at, question in questionnaire.design.questions {
    questions.has(at) == not design_rules.is_reachable(questionnaire.design, question.key)
  } by {
    design_rules.reach_agrees(questionnaire, at)
  }

  questionnaire.keys_of(questions)
}

fn describe_loop(questionnaire: Questionnaire, route: [Size]) -> List<Text> {
  proved require questionnaire.flow.starts_an_interview(route)
    and passes(route, route[route.size - 1])
  claim design_rules.follows_links(questionnaire.design, result) and design_rules.asks_twice(result)

  keys = questionnaire.keys_of(route)
  proof design_rules.chains_agree(questionnaire, keys, route)
  keys
}

// The end isn't a question, so it's left out.
fn describe_route(questionnaire: Questionnaire, route: Timed) -> TimedRoute {
  proved require route.is_interview(questionnaire.flow)
  claim result.seconds == route.seconds and is_timed_route(questionnaire.design, result)

  questions = questionnaire.keys_of(route.stops[..route.stops.size - 1])
  proof design_rules.whole_routes_agree(questionnaire, questions, route.stops)
  TimedRoute { seconds: route.seconds, questions }
}

fn describe_quotes(
  questionnaire: Questionnaire,
  routes: Routes,
  quotes: [inspection.Quote],
) -> List<UnsafeQuote> {
  proved require routes.are_of(questionnaire.flow)
  proved require inspection.are_the_unsafe_quotes(questionnaire.flow, quotes)
  claim are_the_unsafe_quotes(questionnaire.design, result)

  spec design = questionnaire.design
  prove every at, question in design.questions {
    every other, quoted in design.questions {
      design_rules.is_unsafe_quote(design, question, quoted)
        == quotes.has(inspection.Quote { question: at, quoted: other })
    }
  } by {
    design_rules.unsafe_quotes_agree(questionnaire, at, other)
  }

  List.filled_by(quotes.size, at => UnsafeQuote {
    question: questionnaire.key_of(quotes[at].question),
    quotes: questionnaire.key_of(quotes[at].quoted),
    bypass: if at < max_bypasses {
      describe_bypass(questionnaire, routes, quotes[at])
    } else {
      none
    },
  })
}

fn describe_bypass(
  questionnaire: Questionnaire,
  routes: Routes,
  quote: inspection.Quote,
) -> List<Text> {
  proved require routes.are_of(questionnaire.flow)
  require quote.question < questionnaire.flow.end() and quote.quoted < questionnaire.flow.end()
  claim design_rules.is_bypass(
    questionnaire.design,
    result,
    questionnaire.key_of(quote.question),
    questionnaire.key_of(quote.quoted),
  )

  route = routes.bypass(questionnaire.flow, quote)
  keys = questionnaire.keys_of(route)
  proof design_rules.routes_agree(questionnaire, keys, route, quote.question)
  keys
}

fn describe_misplaced(questionnaire: Questionnaire) -> List<MisplacedCondition> {
  claim are_the_misplaced(questionnaire.design, result)

  spec design = questionnaire.design
  pairs = misplaced.find(questionnaire.flow)
  prove every at, question in design.questions {
    every other, named in design.questions {
      design_rules.is_misplaced(design, question, named)
        == pairs.has(misplaced.Pair { question: at, named: other })
    }
  } by {
    design_rules.misplaced_agrees(questionnaire, at, other)
  }

  pairs.map(pair => MisplacedCondition {
    question: questionnaire.key_of(pair.question),
    names: questionnaire.key_of(pair.named),
  })
}

// ## What a report has to say

spec fn are_the_unreachable(design: Design, keys: [Text]) -> Bool {
  (every key in keys { has_question(design.questions, key) })
    and every question in design.questions {
      keys.has(question.key) == not design_rules.is_reachable(design, question.key)
    }
}

spec fn are_the_unsafe_quotes(design: Design, listed: [UnsafeQuote]) -> Bool {
  (every question in design.questions {
    every quoted in design.questions {
      design_rules.is_unsafe_quote(design, question, quoted) == any quote in listed {
        quote.question == question.key and quote.quotes == quoted.key
      }
    }
  })
    and every at, quote in listed {
      has_question(design.questions, quote.question)
        and has_question(design.questions, quote.quotes)
        and match quote.bypass {
          some(keys) =>
            at < 10 and design_rules.is_bypass(design, keys, quote.question, quote.quotes)
          none => at >= 10
        }
    }
}

spec fn are_the_misplaced(design: Design, listed: [MisplacedCondition]) -> Bool {
  (every question in design.questions {
    every named in design.questions {
      design_rules.is_misplaced(design, question, named)
        == any each in listed { each.question == question.key and each.names == named.key }
    }
  })
    and every each in listed {
      has_question(design.questions, each.question) and has_question(design.questions, each.names)
    }
}

spec fn has_loop(design: Design, report: Report) -> Bool {
  report.endless_route is some(keys)
    and design_rules.follows_links(design, keys)
    and design_rules.asks_twice(keys)
    and (report.shortest, report.longest, report.is_overlong) is (none, none, none)
}

// Both routes can be taken, in the time that's given, and every other is between them.
spec fn has_times(design: Design, report: Report) -> Bool {
  report.endless_route is none
    and report.is_overlong is not none
    and report.shortest is some(shortest)
    and report.longest is some(longest)
    and is_timed_route(design, shortest)
    and is_timed_route(design, longest)
    and every asked: Asked {
      if is_whole_route(design, asked.keys) {
        shortest.seconds <= seconds_along(design, asked.keys) <= longest.seconds
      }
    }
}

spec fn is_timed_route(design: Design, route: TimedRoute) -> Bool {
  is_whole_route(design, route.questions)
    and route.seconds == seconds_along(design, route.questions)
}
