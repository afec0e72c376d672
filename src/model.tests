// A slow, plain launch, written from the spec and NOTES.md. It calls none of the server's code.

pub table Place | orders_per_member: Int {
  docks         | 1
  hill          | 2
  park          | 3
}

pub const acceptance_percent = 60
pub const referral_percent = 40
pub const invitation_minutes = 60
pub const max_wave_size = 4

pub type Standing = waiting | invited | member | lapsed | withdrawn

pub data Resident {
  id: Text,
  place: Place,
  standing: Standing = :waiting,
  is_referred: Bool = false,
  minutes_left: Int = invitation_minutes,
}

pub data Rider { orders: Int, places: List<Place> }

pub data Launch {
  residents: List<Resident> = [],  // in the order that they joined
  riders: Map<Text, Rider> = Map(),
  invited: List<Text> = [],
  referral_credit: [Int; 3] = [0; 3],  // by place, in hundredths of an invitation
}

pub fn Launch.stands(self, id: Str, standings: [Standing]) -> Bool {
  @residents.any(it => it.id == id and standings.has(it.standing))
}

// This and the next three return whether the request is allowed.
pub fn Launch.join(edit self, id: Str, place: Place) -> Bool {
  if @stands(id, [:waiting, :invited, :member]) { return false }
  @residents.retain(it => it.id != id)
  @residents.push(Resident { id, place })
  true
}

pub fn Launch.refer(edit self, id: Str, by: Str) -> Bool {
  if not (@stands(id, [:waiting]) and @stands(by, [:member])) { return false }
  @resident(id).is_referred = true
  true
}

pub fn Launch.accept(edit self, id: Str) -> Bool {
  if @stands(id, [:invited]) { @resident(id).standing = :member }
  @stands(id, [:member])
}

pub fn Launch.withdraw(edit self, id: Str) -> Bool {
  if @stands(id, [:waiting, :invited]) { @resident(id).standing = :withdrawn }
  @stands(id, [:withdrawn, :lapsed])
}

fn Launch.resident(self, id: Str) -> edit Resident {
  @residents.first_where(it => it.id == id) else panic("they have joined")
}

pub fn Launch.wait(edit self, minutes: Int) {
  for edit resident in @residents {
    if resident.standing is not :invited { continue }
    resident.minutes_left -= minutes
    if resident.minutes_left <= 0 { resident.standing = :lapsed }
  }
}

pub fn Launch.wave(edit self) {
  var turns = List<Place>()
  for resident in @residents {
    if resident.standing is :waiting { turns.push_unique(resident.place) }
  }

  var chosen = List.filled(turns.size, List<Text>())
  for _ in 0..max_wave_size {
    for turn, place in turns {
      if chosen.sum(ids => ids.size) == max_wave_size { break }
      if @invite_if_room(place) is some(id) { chosen[turn].push(id) }
    }
  }

  for ids in chosen { @invited.extend(ids) }
}

fn Launch.invite_if_room(edit self, place: Place) -> Text? {
  queue = @residents.filter(it => it.place == place and it.standing is :waiting)
  var trial = copy self, chosen = try queue.first()
  trial.referral_credit[Int(place)] += referral_percent
  if trial.referral_credit[Int(place)] >= 100 {
    trial.referral_credit[Int(place)] -= 100
    if queue.first_where(it => it.is_referred) is some(referred) { chosen = referred }
  }

  trial.resident(chosen.id).standing = :invited
  if trial.shortfall() > @shortfall() { return none }
  self = trial
  chosen.id
}

// The most by which any group of places exceeds the riders who go there, in hundredths of an order.
fn Launch.shortfall(self) -> Int {
  var worst = 0
  for bits in 0..8 {
    group = Place.all.filter(place => ((bits >> Int(place)) & 1) == 1)
    expected = @residents
      .filter(it => group.has(it.place))
      .sum(it => it.place.orders_per_member * weight(it.standing))
    offered = @riders.values()
      .filter(it => it.places.any(place => group.has(place)))
      .sum(it => it.orders * 100)
    worst = max(worst, expected - offered)
  }

  worst
}

table weight(standing: Standing) -> Int {
  :member  => 100
  :invited => acceptance_percent
  else     => 0
}
