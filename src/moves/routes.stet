// Decides which of a day's departures and arrivals match.
import ../amounts { Shares }
import ../ledger { Place }
import ./courses { Courses }
import ./sides { Side, Sides }

pub data Route { from: Place, to: Place }

// What a departure and an arrival have to share, from the surest sign to the least sure.
type Likeness = transfer | renaming | exchange

fn Likeness.key(self, place: Place, shares: Shares) -> (Text, Shares?) {
  match self {
    :transfer => (place.security, shares)
    :renaming => (place.account, shares)
    :exchange => (place.account, none)
  }
}

// Where shares pass through, the arrival and the departure don't match each other.
fn only_match(place: Place, others: [Place], passing: Set<Place>) -> Place? {
  matches = others.first_items(3).filter(other => other != place or not passing.has(place))
  if matches is [only] { only } else { none }
}

// Of places that are all alike, two match if there's no third. But shares that pass through have
// both a way in and a way out, so their only match is theirs unless it's also another's that do.
fn routes_among(leaving: [Place], coming: [Place], passing: Set<Place>) -> List<Route> {
  var wanted = Set<Route>()
  for from in leaving {
    to = only_match(from, coming, passing) else continue
    if passing.has(from) or only_match(to, leaving, passing) == from {
      _ = wanted.add(Route { from, to })
    }
  }

  for to in coming {
    if passing.has(to) and only_match(to, leaving, passing) is some(from) {
      _ = wanted.add(Route { from, to })
    }
  }

  routes = wanted.keys()
  by_source = routes.group_by(route => route.from)
  by_target = routes.group_by(route => route.to)
  routes.filter(route => by_source[route.from].size == 1 and by_target[route.to].size == 1)
}

fn likeliest(
  take sent: Map<Place, Shares>,
  take received: Map<Place, Shares>,
  passing: Set<Place>,
) -> List<Route> {
  var routes = List<Route>()
  for likeness in Likeness.all {
    coming = received.keys().group_by(place => likeness.key(place, received[place]))
    for key, leaving in sent.keys().group_by(place => likeness.key(place, sent[place])) {
      if coming.get(key) is some(alike) { routes.append(routes_among(leaving, alike, passing)) }
    }

    sources = Set.of(routes.map(route => route.from))
    targets = Set.of(routes.map(route => route.to))
    sent.retain((place, _) => not sources.has(place))
    received.retain((place, _) => not targets.has(place))
  }

  routes
}

// The places that routes go round, where shares arrive in each before they leave it.
fn in_circles(routes: [Route], courses: Courses) -> Set<Place> {
  onward = routes.filter(route => courses.by_place[route.from].has_arrival())
  var next = Map.of(onward, route => (route.from, route.to)), found = Set<Place>()
  for route in onward {
    var trail = List<Place>(), place = copy route.from
    while next.swap_remove(place) is some(to) { trail.push(replace(edit place, to)) }

    if place == route.from { found.extend(trail) }
  }

  found
}

fn shares_by_place(sides: Map<Place, Side>) -> Map<Place, Shares> {
  Map.of_pairs(sides.map((place, side) => (place, side.shares)))
}

// No place is in two routes as a source, or as a target.
pub fn find(sides: Sides, courses: Courses) -> List<Route> {
  var sent = shares_by_place(sides.departures), received = shares_by_place(sides.arrivals)
  loop {
    routes = likeliest(copy sent, copy received, courses.passing)

    // Shares can't come from where they have yet to go, so those matches are only a coincidence.
    unclear = in_circles(routes, courses).intersection(courses.passing)
    if unclear.is_empty() { return routes }
    sent.retain((place, _) => not unclear.has(place))
    received.retain((place, _) => not unclear.has(place))
  }
}
