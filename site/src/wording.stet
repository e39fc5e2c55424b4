// How the screens write amounts.
import locale
import ./rules/records { Money }

pub fn money(amount: Money) -> Text { locale.money(amount, "GBP") }

// Every noun that the page counts has a regular plural.
pub fn count(number: Int, noun: Str) -> Text {
  "{number.with_commas()} {noun}{if number == 1 { "" } else { "s" }}"
}
