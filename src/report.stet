// What an inspection found, in a designer's own keys.
import json { Json }
import ./inspection
import ./questionnaire { Questionnaire }
import ./timing { Timed }

// A bypass can be as long as the questionnaire, so only the first few unsafe quotes come with one.
const max_bypasses = 10

pub data TimedRoute { seconds: Int, questions: List<Text> }
pub data UnsafeQuote { question: Text, quotes: Text, bypass: List<Text>? }

// A questionnaire that has an endless route has no times.
pub data Report {
  can_open: Bool,
  unreachable: List<Text>,
  endless_route: List<Text>? = none,
  unsafe_quotes: List<UnsafeQuote>,
  shortest: TimedRoute? = none,
  longest: TimedRoute? = none,
  is_overlong: Bool? = none,
}

pub Report is Json

pub fn of(questionnaire: Questionnaire) -> Report {
  claim result.can_open == questionnaire.flow.is_sound()

  findings = inspection.inspect(questionnaire.flow)
  var report = Report {
    can_open: findings.can_open(),
    unreachable: questionnaire.keys_of(findings.unreachable),
    unsafe_quotes: describe_quotes(questionnaire, findings.unsafe_quotes),
  }

  match findings.timing {
    :loops(route) => report.endless_route = questionnaire.keys_of(route)
    :ends(shortest, longest) => {
      report.shortest = describe_route(questionnaire, shortest)
      report.longest = describe_route(questionnaire, longest)
      report.is_overlong =
        questionnaire.design.max_seconds is some(limit) and longest.seconds > limit
    }
  }

  report
}

fn describe_route(questionnaire: Questionnaire, route: Timed) -> TimedRoute {
  TimedRoute { seconds: route.seconds, questions: questionnaire.keys_of(route.stops) }
}

fn describe_quotes(questionnaire: Questionnaire, quotes: [inspection.Quote]) -> List<UnsafeQuote> {
  List.filled_by(quotes.size, at => UnsafeQuote {
    question: questionnaire.key_of(quotes[at].question),
    quotes: questionnaire.key_of(quotes[at].quoted),
    bypass: if at < max_bypasses {
      questionnaire.keys_of(inspection.bypass(questionnaire.flow, quotes[at]))
    } else {
      none
    },
  })
}
