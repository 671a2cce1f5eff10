// Finds everything that keeps a questionnaire from opening.
import ./flow { Flow, passes }
import ./reach
import ./situations { Loop, Situations }
import ./timing { Timed }

pub data Quote { question: Size, quoted: Size }

pub type Timing = ends(shortest: Timed, longest: Timed) | loops(List<Size>)

pub data Findings { unreachable: List<Size>, timing: Timing, unsafe_quotes: List<Quote> }

pub fn Findings.can_open(self) -> Bool {
  @unreachable.is_empty() and @timing is :ends(_, _) and @unsafe_quotes.is_empty()
}

pub fn inspect(flow: Flow) -> Findings {
  // A sound questionnaire can always open, and no other can.
  claim result.can_open() == flow.is_sound()
  claim are_the_unreachable(flow, result.unreachable)
  claim are_the_unsafe_quotes(flow, result.unsafe_quotes)

  Findings {
    unreachable: find_unreachable(flow),
    timing: measure(flow),
    unsafe_quotes: find_unsafe_quotes(flow),
  }
}

fn measure(flow: Flow) -> Timing {
  situations = Situations(flow) catch Loop { route } { return :loops(route) }
  :ends(timing.best_route(situations, :shortest), timing.best_route(situations, :longest))
}

pub spec fn are_the_unreachable(flow: Flow, questions: [Size]) -> Bool {
  every question: Size {
    questions.has(question) == (question < flow.nodes.size and not flow.can_reach(0, question))
  }
}

fn find_unreachable(flow: Flow) -> List<Size> {
  claim are_the_unreachable(flow, result)
  claim result.is_empty() == every question in 0..flow.nodes.size { flow.can_reach(0, question) }

  is_reached = reach.reachable(flow, 0)
  var found = List<Size>()
  for question in 0..flow.end() {
    if not is_reached[question] { found.push(question) }
  }

  found
}

spec fn is_unsafe(flow: Flow, quote: Quote) -> Bool {
  quote.question < flow.nodes.size
    and flow.nodes[quote.question].quotes.has(quote.quoted)
    and flow.can_avoid(0, quote.question, quote.quoted)
}

pub spec fn are_the_unsafe_quotes(flow: Flow, quotes: [Quote]) -> Bool {
  every quote: Quote { quotes.has(quote) == is_unsafe(flow, quote) }
}

// This makes one search for each question that's quoted, however many others quote it.
fn find_unsafe_quotes(flow: Flow) -> List<Quote> {
  claim are_the_unsafe_quotes(flow, result)
  claim result.is_empty() == flow.quotes_are_safe()

  var found = List<Quote>()
  for quoted in 0..flow.end() {
    if not flow.nodes.any(node => node.quotes.has(quoted)) { continue }
    around = reach.search(flow, 0, barrier: quoted)
    for question in 0..flow.end() {
      invariant every quote: Quote {
        found.has(quote)
          == ((quote.quoted < quoted or (quote.quoted == quoted and quote.question < question))
            and is_unsafe(flow, quote))
      }

      proof around.is_exact(flow, question)
      if around.has(question) and flow.nodes[question].quotes.has(quoted) {
        found.push(Quote { question, quoted })
      }
    }
  }

  found
}

// A route to the question that hasn't passed through the one that it quotes.
pub fn bypass(flow: Flow, quote: Quote) -> List<Size> {
  claim flow.is_route(result, 0, quote.question) and not passes(result, quote.quoted)

  around = reach.search(flow, 0, barrier: quote.quoted)
  if not around.has(quote.question) { panic("an unsafe quote has a bypass") }
  around.route_to(flow, quote.question)
}
