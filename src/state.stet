// The stored data.
import server/saved_state { Tx }
import server/store

const id_bytes = ascii_set_where(c => c is 'a'..='z' | 'A'..='Z' | '0'..='9' | '-' | '_')

// The company's own id for a neighborhood, a courier or a customer.
pub type Id = Text
  where 1 <= it.size <= 64 and it.bytes.all(byte => id_bytes.has(byte)),
    "must be 1 to 64 letters, digits, hyphens or underscores"

pub type Hundredths = Decimal(2)
pub type OrdersPerMember = Hundredths where 0.1 <= it <= 50

pub data Neighborhood { orders_per_member: OrdersPerMember }  // in a week

pub const max_neighborhoods = 200

pub type State { pub neighborhoods: store.Table<Text, Neighborhood> = store.Table() }
pub State is store.Tables

pub const database = saved_state.Database<State>.new()

pub State is saved_state.Stored {
  // This runs after every change, whichever route or job made it. If a rule is broken, nothing is
  // saved.
  fn rules(_before: State, after: State, edit tx: Tx) {
    // A new table won't compile until it's listed here.
    State { neighborhoods } = after

    tx.guard_rule(
      "the neighborhoods are within their quota",
      neighborhoods.size() <= max_neighborhoods,
      message: "There are too many neighborhoods.",
    )
  }
}
