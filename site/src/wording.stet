// How figures are written on every screen.
import locale
import ../../share/terms { Cap }

pub fn kg(amount: Int) -> Text { "{locale.number(amount)} kg" }

pub fn percent(cap: Cap) -> Text { "{locale.number(cap)}%" }

// A missing or an extra zero is easier to see in tonnes.
pub fn tonnes(amount: Int) -> Text { "That's {locale.number(F64(amount) / 1_000.0)} tonnes." }
