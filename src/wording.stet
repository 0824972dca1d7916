// The words for measurements and problems, which the screen and the saved files share.
import ./plan { Mm }

pub fn number(length: Mm) -> Text { length.text().without_trailing_zeros() }
pub fn mm(length: Mm) -> Text { "{number(length)} mm" }
