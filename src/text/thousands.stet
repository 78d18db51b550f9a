// The rule for a number like 1.000, which is the same in both files.
import scan { Scanner }
import ../questions { Kind }
import ./words { Word }

// Many people write a thousand as 1.000, and a count has no use for three decimals.
pub fn expect_no_separator(number: Word, kind: Kind, input: Scanner) {
  (_, some(decimals)) = number.text.cut('.') else return
  if kind == :count and decimals.size == 3 and decimals.bytes.all(byte => byte.is_digit()) {
    advice = "write thousands without a separator"
    fail input.error_at(number.at, "'{number.text}' is ambiguous for a count: {advice}")
  }
}
