part of flow

// ## Links

pub proof fn Flow.link_reaches(self, from: Size, to: Size) {
  require from == to or @links(from, to)
  claim @can_reach(from, to)

  route = if from == to { Route { stops: [from] } } else { Route { stops: [from, to] } }
  prove @is_route(route.stops, from, to)
}

pub proof fn Flow.routes_join(self, from: Size, middle: Size, to: Size) {
  require @can_reach(from, middle) and @can_reach(middle, to)
  claim @can_reach(from, to)

  prove every first: Route {
    every second: Route {
      if @is_route(first.stops, from, middle) and @is_route(second.stops, middle, to) {
        @can_reach(from, to)
      }
    }
  } by {
    prove @is_route(@joined(first.stops, second.stops, from, middle, to).stops, from, to)
  }
}

spec fn Flow.joined(self, first: [Size], second: [Size], from: Int, middle: Int, to: Int) -> Route {
  require @is_route(first, from, middle) and @is_route(second, middle, to)
  claim @is_route(result.stops, from, to)

  Route { stops: first + second[1..] }
}

proof fn Flow.no_way_back(self, from: Size, to: Size) {
  require @every_route_ends() and @can_reach(0, from) and @links(from, to)
  claim not @can_reach(to, from)

  prove every first: Route {
    every back: Route {
      if @is_route(first.stops, 0, from) { not @is_route(back.stops, to, from) }
    }
  } by {
    if @is_route(back.stops, to, from) {
      whole = Route { stops: first.stops + back.stops }
      prove @is_route(whole.stops, 0, from)
    }
  }
}

pub proof fn Flow.link_goes_beyond(self, steps: [Step], from: Size, to: Size) {
  require @every_route_ends() and @is_beyond(from, steps) and @links(from, to)
  claim @is_beyond(to, steps) and @comes_after(to, from)

  @link_reaches(from, to)
  @no_way_back(from, to)
  @routes_join(0, from, to)
}

pub proof fn Flow.exit_is_a_link(self, from: Size, response: Size) {
  require from < @nodes.size and response < @nodes[from].exits.size
  claim @links(from, @nodes[from].exits[response])
}

pub proof fn Flow.detour_is_a_link(self, steps: [Step], from: Size, to: Size) {
  require @detour(steps, from) == to
  claim @links(from, to) and to <= @nodes.size
}

// ## Passing over

// The questions that are passed over, and the stop after them.
spec fn Flow.hops(self, steps: [Step], from: Size, hops_left: Int) -> Route {
  require hops_left >= 0
  claim @is_route(result.stops, from, @first_asked(steps, from, hops_left))
  claim @detour(steps, @first_asked(steps, from, hops_left)) is none
    or result.stops.size == hops_left + 1
  decreases hops_left

  if hops_left > 0 and @detour(steps, from) is some(next) {
    proof @detour_is_a_link(steps, from, next)
    return Route { stops: [from] + @hops(steps, next, hops_left - 1).stops }
  }

  Route { stops: [from] }
}

// With no loop, the limit on hops never cuts the passing over short.
proof fn Flow.passing_over_ends(self, steps: [Step], from: Size) {
  require @every_route_ends() and @can_reach(0, from)
  claim @detour(steps, @first_asked(steps, from, @nodes.size)) is none

  (to, passed) = (@first_asked(steps, from, @nodes.size), @hops(steps, from, @nodes.size).stops)
  if @detour(steps, to) is not none {
    @later_route_ends(passed, from, to)

    pigeonhole_in_range(passed, stop => stop, 0, @nodes.size)
  }
}

proof fn Flow.later_route_ends(self, stops: [Size], from: Size, to: Size) {
  require @every_route_ends() and @can_reach(0, from) and @is_route(stops, from, to)
  claim not has_repeat(stops)

  prove every first: Route {
    if @is_route(first.stops, 0, from) { not has_repeat(stops) }
  } by {
    whole = @joined(first.stops, stops, 0, from, to)
    prove not has_repeat(whole.stops)
  }
}

proof fn Flow.spare_hop(self, steps: [Step], from: Size, hops_left: Int) {
  require hops_left >= 0 and @detour(steps, @first_asked(steps, from, hops_left)) is none
  claim @first_asked(steps, from, hops_left + 1) == @first_asked(steps, from, hops_left)
  decreases hops_left

  if hops_left > 0 and @detour(steps, from) is some(next) { @spare_hop(steps, next, hops_left - 1) }
}

pub proof fn Flow.passes_over(self, steps: [Step], from: Size, to: Size) {
  require @every_route_ends() and @is_beyond(from, steps) and @detour(steps, from) == to
  claim @first_asked(steps, from, @nodes.size) == @first_asked(steps, to, @nodes.size)
  claim @is_beyond(to, steps)

  @passing_over_ends(steps, from)
  @spare_hop(steps, to, @nodes.size - 1)
  @detour_is_a_link(steps, from, to)
  @link_goes_beyond(steps, from, to)
}

proof fn Flow.hops_go_beyond(self, steps: [Step], from: Size, hops_left: Int) {
  require @every_route_ends() and @is_beyond(from, steps)
  claim @is_beyond(@first_asked(steps, from, hops_left), steps)
  decreases hops_left

  if hops_left > 0 and @detour(steps, from) is some(next) {
    @passes_over(steps, from, next)
    @hops_go_beyond(steps, next, hops_left - 1)
  }
}

// ## Steps

pub proof fn Flow.allows_fewer(self, steps: [Step], count: Int) {
  require @allows(steps) and 0 <= count <= steps.size
  claim @allows(steps[..count])
}

// The next stop is beyond all the questions that have been asked, so it's none of them.
pub proof fn Flow.steps_go_beyond(self, steps: [Step]) {
  require @every_route_ends() and @allows(steps)
  claim @is_beyond(@exit_after(steps), steps) and @is_beyond(@stop_after(steps), steps)
  claim @detour(steps, @stop_after(steps)) is none
  decreases steps.size

  if steps.last() is some(last) {
    earlier = steps[..steps.size - 1]
    @steps_go_beyond(earlier)
    @exit_is_a_link(last.question, last.response)
    @link_goes_beyond(earlier, last.question, @exit_after(steps))
  } else {
    @link_reaches(0, 0)
  }

  @hops_go_beyond(steps, @exit_after(steps), @nodes.size)
  @passing_over_ends(steps, @exit_after(steps))
}

// What lies ahead of an interview's next step lay ahead before it.
pub proof fn Flow.lay_ahead_before(self, steps: [Step], step: Step, question: Int) {
  require @may_yet_ask(steps + [step], question)
  claim @may_yet_ask(steps, question)
}

// The questions that these steps answer, and then the stop that they lead to.
pub spec fn Flow.trace(self, steps: [Step]) -> Route {
  require @allows(steps)
  claim @is_trace(steps, result.stops)

  Route { stops: steps.map(step => step.question) + [@stop_after(steps)] }
}

pub proof fn Flow.trace_can_be_taken(self, steps: [Step], stops: [Size]) {
  require @is_trace(steps, stops)
  claim @can_take(stops, @stop_after(steps))
  claim every question: Size { passes(stops, question) == answers(steps, question) }
}

pub proof fn Flow.bypasses_miss(self, question: Size, other: Size) {
  require @every_route_ends()
  claim @can_bypass(question, other) == @can_miss(question, other)

  prove every given: Given {
    if @allows(given.steps)
        and @stop_after(given.steps) == question
        and not answers(given.steps, other) {
      @can_bypass(question, other)
    }
  } by {
    route = @trace(given.steps)
    @trace_can_be_taken(given.steps, route.stops)
    prove @is_checked_route(route.stops, question)
  }
}
