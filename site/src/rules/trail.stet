// Following a bundle, and then perhaps a smaller bundle inside it.
import ./ballots { Stack, ballots_of }
import ./bundles { Bundle, Route, bundle_on, follow }
import ./count { Count }

// `bundles` has each one that was followed, counting only the ballots that were in view by then.
pub data Trail { bundles: List<Bundle>, stacks: List<Stack> }

// Returns none if there's nothing to follow, as when the routes are from an earlier count.
pub fn Trail.of(count: Count, routes: [Route]) -> Trail? {
  // It keeps every ballot that took all of the routes, and no other.
  claim if result is some(trail) {
    every stack: Stack {
      trail.stacks.has(stack)
        == (count.stacks.has(stack) and routes.all(route => route.is_taken_by(count, stack)))
    }
  }

  // It has no ballot twice, and the last bundle is the one that's in view.
  claim if result is some(trail) {
    trail.stacks == taking(count, count.stacks, routes)
      and trail.bundles.map(bundle => bundle.route) == routes
      and trail.bundles.last()?.ballots == ballots_of(trail.stacks)
  }

  // Each step names the right sender, and counts just the ballots that were in view by then.
  claim if result is some(trail) {
    every at, bundle in trail.bundles {
      bundle.is_true_of(count, taking(count, count.stacks, routes[..at]))
    }
  }

  // It doesn't give up on routes that some ballot took.
  spec are_usable = not routes.is_empty() and routes.all(route => route.round < count.rounds.size)
  claim if are_usable and result is none {
    every stack in count.stacks { not routes.all(route => route.is_taken_by(count, stack)) }
  }

  if routes.is_empty() or routes.any(route => route.round >= count.rounds.size) { return none }

  var bundles = List<Bundle>(), stacks = count.stacks
  for at, route in routes {
    invariant identical(stacks[..], taking(count, count.stacks, routes[..at]))
    invariant bundles.map(bundle => bundle.route) == routes[..at]
    invariant at == 0 or bundles.last()?.ballots == ballots_of(stacks)

    proof narrows(count, count.stacks, routes[..at], route)
    prove identical(routes[..at] + [route], routes[..at + 1])
    bundles.push(bundle_on(count, stacks, route))
    stacks = follow(count, stacks, route)
  }

  if stacks.is_empty() { none } else { Trail { bundles, stacks } }
}

// The stacks that took every one of the routes.
spec fn taking(count: Count, stacks: [Stack], routes: [Route]) -> [Stack] {
  stacks.filter(stack => routes.all(route => route.is_taken_by(count, stack)))
}

proof fn narrows(count: Count, stacks: [Stack], done: [Route], next: Route) {
  claim identical(
    taking(count, stacks, done).filter(stack => next.is_taken_by(count, stack)),
    taking(count, stacks, done + [next]),
  )

  if stacks.size > 0 { narrows(count, stacks[..stacks.size - 1], done, next) }
}
