// An order as it's saved. While it's open, it also has a ticket in its shelf's queue.
import ./account
import ./food { Lot, Product, Quantity }
import ./state { State, UserName }

pub type LapseReason = not_collected | not_enough_on_sale

pub type Outcome =
  | open
  | handed_over(at: Moment, picks: List<Lot>)
  | canceled(at: Moment, is_by_storekeeper: Bool)
  | lapsed(at: Moment, reason: LapseReason)

// `product` is a copy, so the price stays what the household saw. `neighbor` names someone who has
// no account, and who ordered on paper or bought on the spot.
pub data Order {
  kind_id: Text,
  product: Product,
  quantity: Quantity,
  placed_at: Moment,
  neighbor: UserName? = none,
  outcome: Outcome = :open,
}

pub fn Order.total(self) -> Int { @quantity * @product.sale_price }

// Whom it's for: the neighbor, or else its owner by today's name.
pub fn Order.household(self, db: State, owner: Str) -> Text {
  @neighbor else account.name_of(db, owner)
}
