import graph
import random

fn matching_of(slots: Size, supplies: [Supply]) -> Matching {
  var matching = Matching(slots)
  for supply in supplies { matching.add_supply(supply) }
  matching
}

// Returns how many of these further orders in one slot found a supply.
fn Matching.carry_up_to(edit self, slot: Size, wanted: Size) -> Int {
  var left = only_in(slot, wanted)
  @carry_most(edit left)
  wanted - left[slot]
}

// Finds supplies for all of these further orders, or else tries for none of them.
fn Matching.carry_all(edit self, orders: [Size]) -> Bool {
  nothing = List.filled(orders.size, Size(0))
  var extra = copy nothing
  if @try_instead(edit extra, orders) { return true }
  expect @try_instead(edit extra, nothing)
  false
}

fn only_in(slot: Size, orders: Size) -> List<Size> { List.filled(slot, Size(0)) + [orders] }

test "supplies relieve one another along a chain" {
  var matching = matching_of(3, [
    Supply { orders: 5, slots: [0, 1] },
    Supply { orders: 5, slots: [1, 2] },
    Supply { orders: 3, slots: [2] },
  ])

  expect matching.rivals([0]).keys() == [0]
  expect matching.carry_up_to(1, 5) == 5
  expect matching.carry_up_to(2, 5) == 5
  expect matching.carry_up_to(0, 9) == 3
  expect matching.rivals([0]).keys() == [0, 1, 2]
}

test "orders that don't all fit leave their room to others" {
  var matching = matching_of(2, [Supply { orders: 5, slots: [0, 1] }])
  expect not matching.carry_all([6, 0])
  expect not matching.carry_all([3, 3])
  expect matching.carry_all([0, 5])
}

test "a slot that no supply serves has no room" {
  var matching = matching_of(2, [Supply { orders: 5, slots: [1] }])
  expect matching.carry_up_to(0, 1) == 0
  expect matching.rivals([0]).keys() == [0]
}

const slot_count = 5
type Slot = Int where 0 <= it < slot_count
type Few = Int where 0 <= it <= 12

// The most orders that can be carried, by trying every cut of the network.
fn smallest_cut(supplies: [Supply], demand: [Int]) -> Int {
  var smallest = demand.sum()
  for group in 0..(1 << slot_count) {
    var cut = 0
    for slot, orders in demand {
      if ((group >> slot) & 1) == 0 { cut += orders }
    }

    for supply in supplies {
      if supply.slots.any(slot => ((group >> slot) & 1) == 1) { cut += supply.orders }
    }

    smallest = min(smallest, cut)
  }

  smallest
}

type Step = hire(Few, Slot, Slot) | ask(Slot, Few) | insist(Slot, Few, Slot, Few)

test "the flow is always as large as the smallest cut" (steps: List<Step>) {
  var matching = Matching(slot_count)
  var supplies = List<Supply>()
  var demand = List.filled(slot_count, 0)
  for step in steps {
    before = demand.sum()
    match step {
      :hire(orders, first, second) => {
        supply = Supply { orders, slots: [first, second] }
        supplies.push(supply)
        matching.add_supply(supply)
      }
      :ask(slot, orders) => {
        demand[slot] += orders
        fitting = smallest_cut(supplies, demand) - before
        expect matching.carry_up_to(slot, orders) == fitting
        demand[slot] -= orders - fitting
      }
      :insist(first, count, second, others) => {
        var orders = List.filled(slot_count, Size(0))
        orders[first] += count
        orders[second] += others
        more = List.filled_by(slot_count, slot => demand[slot] + orders[slot])
        fits = smallest_cut(supplies, more) == more.sum()
        expect matching.carry_all(orders) == fits
        if fits { demand = more }
      }
    }
  }
}

test "along a long road, the flow is as large as the library's" (seed: u8) {
  (stops, supply_count) = (30, 60)
  (source, sink) = (stops + supply_count, stops + supply_count + 1)
  var rng = random.new(seed), matching = Matching(stops)
  var edges = List<(Int, Int)>(), capacities = List<u32>()
  for node in stops..source {
    first = rng.below(stops - 2)
    supply = Supply { orders: rng.below(50), slots: [first, first + 1, first + 2] }
    matching.add_supply(supply)
    edges.push((node, sink))
    for stop in supply.slots { edges.push((stop, node)) }
    capacities.grow_to(edges.size, u32(supply.orders))
  }

  var total = 0
  for _ in 0..150 {
    (stop, orders) = (rng.below(stops), rng.below(20))
    total += matching.carry_up_to(stop, orders)
    edges.push((source, stop))
    capacities.push(u32(orders))
  }

  network = graph.Network.from_edges(sink + 1, edges) else panic("every edge joins two nodes")
  expect total == network.max_flow(source, sink, capacities).total
}
