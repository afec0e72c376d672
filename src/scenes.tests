// Steps for the tests that run the real server on a simulated network, disk and clock.
import json { Json }
import server/scenarios { Reply, TestClient, as_user }
import ./main

const manager_token: Str = "the-token-of-a-manager"
const app_token: Str = "the-token-of-the-app"

pub fn with_server(scene: fn()) {
  scenarios.run(
    main.main,
    settings: ["MANAGER_TOKENS=mia:{manager_token}", "APP_TOKENS=app:{app_token}"],
    scene,
  )
}

pub fn manager() -> TestClient {
  as_user("mia").with_header("authorization", "Bearer {manager_token}")
}

pub fn app() -> TestClient {
  as_user("app").with_header("authorization", "Bearer {app_token}")
}

pub fn put_periods(shares: Str) -> Reply { manager().put("/periods", "\{\"shares\":{shares}}") }

pub fn set_periods(shares: Str) { expect put_periods(shares).status() == 200 }

pub fn add_neighborhood(id: Str, orders_per_member: Int = 1) {
  form = json.object().put("orders_per_member", orders_per_member).finish()
  expect manager().put("/neighborhoods/{id}", form).status() == 200
}

pub fn put_shares(id: Str, orders_per_member: Int, shares: Str) -> Reply {
  form = "\{\"orders_per_member\":{orders_per_member},\"shares\":{shares}}"
  manager().put("/neighborhoods/{id}", form)
}

// The courier carries one order an hour.
pub fn courier_form(hours: Int, neighborhoods: List<Text>) -> Text {
  json.object()
    .put("hours", hours)
    .put("orders_per_hour", 1)
    .put("neighborhoods", neighborhoods)
    .finish()
}

pub fn add_courier(id: Str, hours: Int, neighborhoods: List<Text>) {
  expect manager().put("/couriers/{id}", courier_form(hours, neighborhoods)).status() == 200
}

pub fn put_shifts(id: Str, hours: Int, neighborhoods: List<Text>, shifts: Str) -> Reply {
  form = courier_form(hours, neighborhoods)
  manager().put("/couriers/{id}", "{form.trim_suffix("}")},\"shifts\":{shifts}}")
}

pub fn set_shifts(id: Str, hours: Int, neighborhoods: List<Text>, shifts: Str) {
  expect put_shifts(id, hours, neighborhoods, shifts).status() == 200
}

pub fn join_line(neighborhood: Str, id: Str) -> Reply {
  app().post("/people", json.object().put("id", id).put("neighborhood", neighborhood).finish())
}

pub fn line_up(neighborhood: Str, ids: [Str]) {
  for id in ids { expect join_line(neighborhood, id).status() == 201 }
}

pub data Newcomer { id: Text, neighborhood: Text }
data Import is Json { people: List<Newcomer> }

pub fn post_import(people: [Newcomer]) -> Reply {
  manager().post("/imports", json.encode(Import { people }))
}

// People called p0, p1 and so on, who take turns to join these neighborhoods.
pub fn crowd(size: Size, neighborhoods: [Text]) -> List<Newcomer> {
  List.filled_by(size, at => Newcomer {
    id: "p{at}",
    neighborhood: neighborhoods[at % neighborhoods.size],
  })
}

pub fn import_crowd(size: Size, neighborhoods: [Text]) {
  for batch in crowd(size, neighborhoods).chunks(2_000) {
    expect post_import(batch).status() == 201
  }
}

pub fn import_to_docks(ids: [Str]) -> Reply {
  post_import(ids.map(id => Newcomer { id, neighborhood: "docks" }))
}

pub fn set_policy(patch: Str) { expect manager().patch("/policy", patch).status() == 200 }

// Returns how many people were invited.
pub fn release_wave() -> Int { manager().post("/waves", "").int_at("invited") }

// The docks expect 1 order a member, so Cy has room for as many people as hours.
pub fn open_docks(hours: Int, waiting: [Str] = []) {
  add_neighborhood("docks")
  add_courier("cy", hours, ["docks"])
  line_up("docks", waiting)
}

// The same, and a wave then takes all of that room.
pub fn fill_docks(hours: Int, waiting: [Str]) {
  open_docks(hours, waiting)
  expect release_wave() == hours
}

// These people join the docks, and a wave invites them all.
pub fn invite(ids: [Str]) {
  line_up("docks", ids)
  expect release_wave() == ids.size
}

pub fn admit(id: Str) {
  invite([id])
  expect accept_for(id).status() == 200
}

// Returns who got each invitation, oldest first.
pub fn invited_so_far() -> List<Text> { listed("limit=1000") }

// The same, for one page of the list.
pub fn listed(query: Str) -> List<Text> {
  feed = app().get("/invitations?{query}")
  expect feed.status() == 200
  List.filled_by(feed.int_at("invitations.size"), at => feed.text_at("invitations.{at}.person"))
}

pub fn accept_for(id: Str) -> Reply { app().post("/people/{id}/accept", "") }

pub fn withdraw_for(id: Str) -> Reply { app().post("/people/{id}/withdraw", "") }

pub fn restore_for(id: Str) -> Reply { app().post("/people/{id}/restore", "") }

pub fn status_of(id: Str) -> Text { app().get("/people/{id}").text_at("status") }

pub fn position(id: Str) -> Int { app().get("/people/{id}").int_at("position") }

pub fn refer(id: Str, by: Str) -> Reply {
  app().post("/people/{id}/referral", json.object().put("by", by).finish())
}

// This reply is declared again here, so that a change to its names or units is noticed.
pub type Orders = Decimal(6)

pub data Capacity is Json {
  expected_orders: Orders,
  offered_orders: Orders,
  unmatched_orders: Orders,
  neighborhoods: List<NeighborhoodCapacity>,
}

pub data NeighborhoodCapacity {
  id: Text,
  is_paused: Bool,
  members: Int,
  invited: Int,
  waiting: Int,
  next_wave: Int,
  expected_orders: Orders,
  couriers: Map<Text, Orders>,
  periods: List<PeriodCapacity>,
}

pub data PeriodCapacity {
  id: Text,
  expected_orders: Orders,
  is_short: Bool,
  couriers: Map<Text, Orders>,
}

pub fn capacity() -> Capacity { json.decode<Capacity>(manager().get("/capacity").body) }
