// A route is the radios that a test's bytes pass through, from its sender to its receiver.

import ./mesh { Name, Pair, pair }

pub type Route = List<Name>
  where 2 <= it.size <= 32 and has_no_repeats(it), "must be 2 to 32 different radios"

fn has_no_repeats(radios: [Name]) -> Bool {
  every i in 0..radios.size {
    every j in 0..i { radios[i] != radios[j] }
  }
}

// Returns the links that a route crosses, in order.
pub fn links_along(route: Route) -> List<Pair> {
  List.filled_by(route.size - 1, i => pair(route[i], route[i + 1]))
}

pub fn crosses(route: Route, link: Pair) -> Bool {
  any i in 1..route.size { pair(route[i - 1], route[i]) == link }
}

pub fn touches(route: Route, radios: Pair) -> Bool {
  route.any(radio => radio == radios.0 or radio == radios.1)
}
