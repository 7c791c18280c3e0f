// Knows a phone number however a route has written it.

const national_size = 9

// Two senders are the same just if their keys are. A phone number's key is nine or more digits,
// which no other sender's can be.
pub fn key_of(sender: [u8]) -> [u8] {
  digits = sender.strip_prefix("+") else sender
  if digits.size < national_size or not digits.all(byte => byte.is_digit()) { return sender }

  national = digits.size - national_size
  start = digits[..national].find_where(digit => digit != '0') else national

  // A phone abroad can have the same last nine digits as a customer's, so it keeps the rest too.
  if is_kenyan(digits[start..national]) { digits[national..] } else { digits[start..] }
}

// Some write the 0 of the local form after the country code.
fn is_kenyan(prefix: [u8]) -> Bool { prefix.is_empty() or prefix == "254" or prefix == "2540" }
