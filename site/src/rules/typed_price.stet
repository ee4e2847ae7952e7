// Reads a price as someone types it, or as a spreadsheet saves it.
import unicode
import ./ledger { EnteredPrice }

pub type BadPrice = missing | not_dollars | out_of_range

pub fn read_price(typed: Str) -> EnteredPrice {
  text = unicode.trim(typed)
  if text.is_empty() { fail BadPrice.missing }
  amount = (text.strip_prefix("$") else text).trim()
  groups = (amount.strip_suffix(".00") else amount).split(',').list()
  if not groups.all(group => not group.is_empty() and group.bytes.all(it => it.is_digit())) {
    fail BadPrice.not_dollars
  }

  // A comma anywhere else is a slip or a decimal mark, so "43100,50" mustn't become $4,310,050.
  if groups.size > 1 and (groups[0].size > 3 or groups[1..].any(group => group.size != 3)) {
    fail BadPrice.not_dollars
  }

  dollars = groups.join("").to_int() else fail BadPrice.out_of_range
  EnteredPrice.of(dollars) else fail BadPrice.out_of_range
}
