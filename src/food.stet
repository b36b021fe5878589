// The words and numbers that describe food. A form shows the message that follows each `where`.
import time

pub type Category = rice | water | canned | other
pub type Unit = bag | bottle | can | pack | box

pub type FoodName = Text
  where not it.is_blank() and it.char_count() <= 60, "Enter a name of up to 60 characters."

pub type Yen = Int where 0 <= it <= 1_000_000, "Enter a price from 0 to 1,000,000 yen."
pub type Count = Int where 0 <= it <= 1_000_000, "Enter a number from 0 to 1,000,000."
pub type Quantity = Int where 1 <= it <= 1_000_000, "Enter a number from 1 to 1,000,000."
pub type SaleDays = Int where 1 <= it <= 730, "Enter a number of days from 1 to 730."
pub type CollectDays = Int where 1 <= it <= 60, "Enter a number of days from 1 to 60."

// What a household agrees to when it orders. The prices are for one unit.
pub data Product {
  name: FoodName,
  category: Category,
  unit: Unit,
  usual_price: Yen,
  sale_price: Yen,
} where sale_price < usual_price, "The sale price has to be below the usual price."

pub type Note = Text where it.char_count() <= 200, "Keep this to 200 characters."

// Food that came in together and has one best-before date. The label helps to find it.
pub data Lot { key id: Text, label: Note, best_before: time.Date, quantity: Quantity }

pub type Freshness = fresh | aging | expired
