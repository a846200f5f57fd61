// How the page words a shift.
import ../rules/shift { Place }
import ../rules/shift_code { max_code_size }
import ../rules/strangers { shift_size }

pub const code_rule = "A code is 1 to {max_code_size} letters (A to Z) or digits, with no spaces between them."

pub fn progress(place: Place) -> Text { "Customer {place + 1} of {shift_size}" }
