// One kind of food in the storeroom.
import ./food { Count, SaleDays }

// `minimum` is the reserve, and a lot goes on sale `sale_days` before its best-before date.
pub data Shelf { minimum: Count, sale_days: SaleDays }
