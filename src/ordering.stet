// Sorts a flow's questions by their links, from the end back, or else finds a loop.
import ./flow { Flow, Route, has_repeat, passes }

pub type Ordering = sorted(List<Size>) | loops(List<Size>)

// Each question is listed after all those that it links to. Any that lead to a loop are left out.
pub spec fn is_sorted(flow: Flow, order: [Size]) -> Bool {
  order.size <= flow.nodes.size and not has_repeat(order) and every i, question in order {
    question < flow.nodes.size and every to in 0..flow.nodes.size {
      if flow.links(question, to) { order[..i].has(to) }
    }
  }
}

// If every rule skips forward, the first sweep places all the questions.
pub fn sort(flow: Flow) -> Ordering {
  // It finds a loop just when there is one.
  claim (result is :sorted(_)) == flow.every_route_ends()
  claim if result is :loops(route) { flow.starts_an_interview(route) and has_repeat(route) }
  claim if result is :loops(route) { passes(route, route[route.size - 1]) }
  claim if result is :sorted(order) { is_sorted(flow, order) and order.has(0) }

  var order = List<Size>(), is_placed = List.filled(flow.end(), false)
  loop {
    invariant is_sorted(flow, order) and are_placed(flow, order, is_placed)

    var has_grown = false
    for question in reverse 0..flow.end() {
      if not is_placed[question] and first_unplaced(flow, is_placed, question) is none {
        order.push(question)
        is_placed[question] = true
        has_grown = true
      }
    }

    if not has_grown { break }
  }

  if not is_placed[0] { return :loops(find_loop(flow, is_placed)) }
  prove every route: Route {
    if flow.starts_an_interview(route.stops) { not has_repeat(route.stops) }
  } by {
    never_repeats(flow, order, route.stops)
  }

  :sorted(order)
}

spec fn are_placed(flow: Flow, order: [Size], is_placed: [Bool]) -> Bool {
  is_placed.size == flow.nodes.size
    and order.size == is_placed.count(each => each)
    and every question in 0..is_placed.size { is_placed[question] == order.has(question) }
}

fn first_unplaced(flow: Flow, is_placed: [Bool], from: Size) -> Size? {
  require from < flow.nodes.size and is_placed.size == flow.nodes.size
  claim if result is some(to) {
    to < is_placed.size and flow.links(from, to) and not is_placed[to]
  }

  claim if result is none {
    every to in 0..is_placed.size { is_placed[to] or not flow.links(from, to) }
  }

  node = flow.nodes[from]
  for at in 0..node.link_count() {
    to = node.link(at)
    if to != flow.end() and not is_placed[to] { return to }
  }

  none
}

// Keeps to the questions that have no place, until it meets one of them again.
fn find_loop(flow: Flow, is_placed: [Bool]) -> List<Size> {
  claim flow.starts_an_interview(result) and has_repeat(result)
  claim passes(result, result[result.size - 1])

  var stops: List<Size> = [0], at: Size = 0
  loop {
    invariant flow.is_route(stops, 0, at)

    at = first_unplaced(flow, is_placed, at) else panic("a question with no place leads to another")
    is_repeat = stops.has(at)
    stops.push(at)
    if is_repeat { return stops }
  }
}

// Each link leads nearer to the start of the list.
proof fn never_repeats(flow: Flow, order: [Size], route: [Size]) {
  require is_sorted(flow, order) and order.has(0) and flow.starts_an_interview(route)
  claim not has_repeat(route)

  prove every i in 0..route.size { route[i] == flow.nodes.size or order.has(route[i]) }
  prove every i in 1..route.size { rank(order, route[i]) < rank(order, route[i - 1]) }
}

spec fn rank(order: [Size], stop: Size) -> Int {
  if order.find(stop) is some(at) { at + 1 } else { 0 }
}
