// Following a bundle, and then perhaps a smaller bundle inside it.
import ./ballots { Stack }
import ./bundles { Bundle, Route, bundle_on, follow }
import ./count { Count }

// `bundles` has each one that was followed, counting only the ballots that were in view by then.
pub data Trail { bundles: List<Bundle>, stacks: List<Stack> }

// Returns none if there's nothing to follow, as when the routes are from an earlier count.
pub fn Trail.of(count: Count, routes: [Route]) -> Trail? {
  // It keeps every ballot that took all of the routes, and no other.
  claim if result is some(trail) {
    every stack: Stack {
      trail.stacks.has(stack)
        == (count.stacks.has(stack) and routes.all(route => route.carries(count, stack)))
    }
  }

  // It doesn't give up on routes that some ballot took.
  spec are_usable = not routes.is_empty() and routes.all(route => route.round < count.rounds.size)
  claim if are_usable and result is none {
    every stack in count.stacks { not routes.all(route => route.carries(count, stack)) }
  }

  if routes.is_empty() or routes.any(route => route.round >= count.rounds.size) { return none }

  var bundles = List<Bundle>(), stacks = count.stacks
  for at, route in routes {
    invariant every stack: Stack {
      stacks.has(stack)
        == (count.stacks.has(stack) and routes[..at].all(done => done.carries(count, stack)))
    }

    bundles.push(bundle_on(count, stacks, route))
    stacks = follow(count, stacks, route)
  }

  if stacks.is_empty() { none } else { Trail { bundles, stacks } }
}
