// Finds the augmenting paths of a matching, as Dinic's algorithm does: one survey lists every step
// that leads toward spare time by a shortest way, and then serves for many paths.
//
// This only proposes paths. A mistake here could leave room unused, but can't overload a courier.
import ./matching { Link }

// One courier passes some of a neighborhood's orders to another. Both fields are links.
pub data Handover { giver: Size, taker: Size }

// The first handover's taker has time to spare. Each handover frees the next one's taker, and the
// last frees the courier of the link `target`, who carries the new orders.
pub data AugmentingPath { handovers: List<Handover> = [], target: Size }

// Links, by their positions in the matching's list.
type Links = List<Size>

pub type PathFinder {
  courier_links: List<Links> = [],
  neighborhood_links: List<Links>,

  // The last survey's steps, less those that have turned out to be used up.
  takers: List<Links>,       // by neighborhood: who might carry more of its orders
  givers: List<Links> = [],  // by courier: which orders they might be relieved of
}

pub fn PathFinder.new(neighborhood_count: Size) -> PathFinder {
  no_links = List.filled(neighborhood_count, List<Size>())
  PathFinder { neighborhood_links: no_links, takers: no_links }
}

// The courier has a link for each of these neighborhoods, from `first_link` on.
pub fn PathFinder.add_courier(edit self, first_link: Size, neighborhoods: [Size]) {
  for at, neighborhood in neighborhoods { @neighborhood_links[neighborhood].push(first_link + at) }
  @courier_links.push(List.filled_by(neighborhoods.size, at => first_link + at))
  @givers.push([])
}

// Returns none only if the neighborhood has no room left. `spare` is by courier.
pub fn PathFinder.find(
  edit self,
  links: [Link],
  spare: [Size],
  neighborhood: Size,
) -> AugmentingPath? {
  if @follow(links, spare, neighborhood) is some(path) { return path }
  @survey(links, spare)
  @follow(links, spare, neighborhood)
}

fn PathFinder.follow(
  edit self,
  links: [Link],
  spare: [Size],
  neighborhood: Size,
) -> AugmentingPath? {
  while @takers[neighborhood].last() is some(taker) {
    courier = links[taker].courier
    if spare[courier] > 0 { return AugmentingPath { target: taker } }

    while @givers[courier].last() is some(giver) {
      // allow(may-not-terminate): each call is a step nearer to where the survey began.
      if links[giver].orders > 0
          and @follow(links, spare, links[giver].neighborhood) is some(relief) {
        return relief.extended(giver, taker)
      }

      _ = @givers[courier].pop()
    }

    _ = @takers[neighborhood].pop()
  }

  none
}

fn AugmentingPath.extended(take self, giver: Size, target: Size) -> AugmentingPath {
  @handovers.push(Handover { giver, taker: @target })
  @target = target
  self
}

// A breadth-first search, outward from the couriers who have time to spare.
fn PathFinder.survey(edit self, links: [Link], spare: [Size]) {
  for edit steps in @takers { steps.clear() }
  for edit steps in @givers { steps.clear() }

  var couriers = List<Size>()
  for courier, orders in spare {
    if orders > 0 { couriers.push(courier) }
  }

  while not couriers.is_empty() {
    neighborhoods = spread(couriers, @courier_links, edit @takers, link => links[link].neighborhood)
    couriers = spread(neighborhoods, @neighborhood_links, edit @givers, link => {
      Link { courier, orders, .. } = links[link]
      if orders > 0 and spare[courier] == 0 { courier } else { none }
    })
  }
}

// Goes one link further from `frontier`, records each step that ends somewhere new, and returns
// those ends.
fn spread(
  frontier: [Size],
  links_from: [Links],
  edit steps: [Links],
  far_end: fn(Size) -> Size?,
) -> List<Size> {
  is_new = steps.map(found => found.is_empty())
  var reached = List<Size>()
  for near in frontier {
    for link in links_from[near] {
      far = far_end(link) else continue
      if not is_new[far] { continue }
      if steps[far].is_empty() { reached.push(far) }
      steps[far].push(link)
    }
  }

  reached
}

// Returns this neighborhood, and all those whose orders take up a courier who could help it,
// directly or by relieving another.
pub fn PathFinder.rivals(self, links: [Link], neighborhood: Size) -> List<Size> {
  var rivals = Set.of([neighborhood]), pending: List<Size> = [neighborhood]
  var is_tried = List.filled(@courier_links.size, false)
  while pending.pop() is some(here) {
    for wanted in @neighborhood_links[here] {
      courier = links[wanted].courier
      if replace(edit is_tried[courier], true) { continue }
      for busy in @courier_links[courier] {
        there = links[busy].neighborhood
        if links[busy].orders > 0 and not rivals.has(there) {
          rivals.add(there)
          pending.push(there)
        }
      }
    }
  }

  rivals.keys()
}
