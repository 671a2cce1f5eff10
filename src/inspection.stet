// Finds everything that keeps a questionnaire from opening.
import bitset { BitSet }
import ./bypasses
import ./flow { Flow, Route, has_repeat, passes }
import ./reach
import ./situations { Loop, Situations }
import ./timing { Timed }

pub data Quote { question: Size, quoted: Size }

pub type Timing = ends(shortest: Timed, longest: Timed) | loops(List<Size>)

// The routes that the check goes by: those that responses give, or with a loop, all that links do.
pub type Routes = by_responses(Situations, missed: List<BitSet>) | by_links(endless: List<Size>)

pub data Findings {
  routes: Routes,
  unreachable: List<Size>,
  timing: Timing,
  unsafe_quotes: List<Quote>,
}

pub fn Findings.can_open(self) -> Bool {
  @unreachable.is_empty() and @timing is :ends(_, _) and @unsafe_quotes.is_empty()
}

pub fn inspect(flow: Flow) -> Findings {
  // A sound questionnaire can always open, and no other can.
  claim result.can_open() == flow.is_sound()
  claim result.routes.are_of(flow) and result.timing.is_of(flow)
  claim are_the_unreachable(flow, result.unreachable)
  claim are_the_unsafe_quotes(flow, result.unsafe_quotes)

  routes = find_routes(flow)
  Findings {
    unreachable: find_unreachable(flow, routes),
    timing: measure(routes, proof_only(flow)),
    unsafe_quotes: find_unsafe_quotes(flow, routes),
    routes,
  }
}

pub spec fn Routes.are_of(self, flow: Flow) -> Bool {
  match self {
    :by_responses(situations, missed) =>
      flow.every_route_ends() and situations.flow == flow and bypasses.are_missed(flow, missed)
    :by_links(endless) => not flow.every_route_ends() and flow.is_endless(endless)
  }
}

fn find_routes(flow: Flow) -> Routes {
  claim result.are_of(flow)

  situations = Situations(flow) catch Loop { route } { return :by_links(route) }
  missed = bypasses.find_missed(situations)
  :by_responses(situations, missed)
}

// It has a loop just when there is one. Otherwise both routes can be taken, in the time that's
// given, and every other is between them.
pub spec fn Timing.is_of(self, flow: Flow) -> Bool {
  match self {
    :loops(route) => not flow.every_route_ends() and flow.is_endless(route)
    :ends(shortest, longest) => flow.every_route_ends()
      and shortest.is_interview(flow)
      and longest.is_interview(flow)
      and every route: Route {
        if flow.can_take(route.stops, flow.nodes.size) {
          shortest.seconds <= flow.seconds_along(route.stops) <= longest.seconds
        }
      }
  }
}

fn measure(routes: Routes, flow: ProofOnly<Flow>) -> Timing {
  proved require routes.are_of(flow)
  claim result.is_of(flow)

  match routes {
    :by_responses(situations, _) =>
      :ends(timing.best_route(situations, :shortest), timing.best_route(situations, :longest))
    :by_links(endless) => :loops(endless)
  }
}

// For each question, whether some route comes to it without having passed the barrier.
fn Routes.around(self, flow: Flow, barrier: Size) -> List<Bool> {
  proved require @are_of(flow) and barrier <= flow.nodes.size
  claim result.size == flow.nodes.size
  claim every question, is_reached in result { is_reached == flow.can_bypass(question, barrier) }

  match self {
    :by_responses(_, missed) => {
      prove every question in 0..flow.nodes.size {
        flow.can_bypass(question, barrier) == missed[question].has(barrier)
      } by {
        flow.bypasses_miss(question, barrier)
      }

      List.filled_by(flow.end(), question => missed[question].has(barrier))
    }
    :by_links(_) => {
      found = reach.search(flow, 0, barrier)
      prove every question in 0..flow.nodes.size {
        flow.can_bypass(question, barrier) == found.has(question)
      } by {
        found.is_exact(flow, question)
      }

      List.filled_by(flow.end(), question => found.has(question))
    }
  }
}

pub spec fn are_the_unreachable(flow: Flow, questions: [Size]) -> Bool {
  every question: Size {
    questions.has(question) == (question < flow.nodes.size and not flow.is_reachable(question))
  }
}

fn find_unreachable(flow: Flow, routes: Routes) -> List<Size> {
  proved require routes.are_of(flow)
  claim are_the_unreachable(flow, result)
  claim result.is_empty() == every question in 0..flow.nodes.size { flow.is_reachable(question) }

  // No route passes the end.
  prove every question in 0..flow.nodes.size {
    flow.is_reachable(question) == flow.can_bypass(question, flow.end())
  }

  is_reached = routes.around(flow, barrier: flow.end())
  var found = List<Size>()
  for question in 0..flow.end() {
    if not is_reached[question] { found.push(question) }
  }

  found
}

spec fn is_unsafe(flow: Flow, quote: Quote) -> Bool {
  quote.question < flow.nodes.size
    and flow.nodes[quote.question].quotes.has(quote.quoted)
    and flow.can_bypass(quote.question, quote.quoted)
}

pub spec fn are_the_unsafe_quotes(flow: Flow, quotes: [Quote]) -> Bool {
  every quote: Quote { quotes.has(quote) == is_unsafe(flow, quote) }
}

// With a loop, this makes one search for each question that's quoted, however many quote it.
fn find_unsafe_quotes(flow: Flow, routes: Routes) -> List<Quote> {
  proved require routes.are_of(flow)
  claim are_the_unsafe_quotes(flow, result)
  claim result.is_empty() == flow.quotes_are_safe()

  var found = List<Quote>()
  for quoted in 0..flow.end() {
    if not flow.nodes.any(node => node.quotes.has(quoted)) { continue }
    is_reached = routes.around(flow, barrier: quoted)
    for question in 0..flow.end() {
      invariant every quote: Quote {
        found.has(quote)
          == ((quote.quoted < quoted or (quote.quoted == quoted and quote.question < question))
            and is_unsafe(flow, quote))
      }

      if is_reached[question] and flow.nodes[question].quotes.has(quoted) {
        found.push(Quote { question, quoted })
      }
    }
  }

  found
}

// A route to the question that hasn't passed through the one that it quotes.
pub fn Routes.bypass(self, flow: Flow, quote: Quote) -> List<Size> {
  proved require @are_of(flow)
  claim flow.is_checked_route(result, quote.question) and not passes(result, quote.quoted)

  match self {
    :by_responses(situations, _) => bypasses.find_route(situations, quote.question, quote.quoted)
    :by_links(_) => {
      around = reach.search(flow, 0, barrier: quote.quoted)
      if not around.has(quote.question) { panic("an unsafe quote has a bypass") }
      around.route_to(flow, quote.question)
    }
  }
}
