// How the screens write amounts and transfers.
import locale
import ./rules/records { Money }
import ./rules/register { Register }
import ./rules/stock { Transfer }

pub fn money(amount: Money) -> Text { locale.money(amount, "GBP") }

// Every noun that the page counts has a regular plural.
pub fn count(number: Int, noun: Str) -> Text {
  "{number.with_commas()} {noun}{if number == 1 { "" } else { "s" }}"
}

pub fn transfer_name(register: Register, transfer: Transfer) -> Text {
  trip = "{register.stores[transfer.from].name} to {register.stores[transfer.to].name}"
  cases = "{count(transfer.cases, "case")}{if transfer.is_top_up { ", Top-up" } else { "" }}"
  "No. {transfer.number}, {register.products[transfer.product].name}, {trip}, {cases}"
}
