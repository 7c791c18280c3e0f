// Knows a phone number however a route has written it.

const national_size = 9

// Two senders are the same just if their keys are. A phone number's key is itself a phone number,
// which no other sender's can be.
pub fn key_of(sender: [u8]) -> [u8] {
  digits = sender.strip_prefix("+") else sender
  if digits.size < national_size or not digits.all(byte => byte.is_digit()) { return sender }

  // These nine digits include a country code. Without the +, they'd be a Kenyan number's key.
  if digits.size == national_size and sender.starts_with("+") { return sender }

  national = digits.size - national_size
  start = digits[..national].find_where(digit => digit != '0') else national

  // A phone abroad can have the same last nine digits as a customer's, so it keeps the rest too.
  if is_kenyan(digits[start..national]) { digits[national..] } else { digits[start..] }
}

// Some write the 0 of the local form after the country code.
fn is_kenyan(prefix: [u8]) -> Bool { prefix.is_empty() or prefix == "254" or prefix == "2540" }

spec fn are_digits(bytes: [u8]) -> Bool {
  every byte in bytes { '0' <= byte <= '9' }
}

spec fn is_phone_number(sender: [u8]) -> Bool {
  (sender.size >= 9 and are_digits(sender))
    or (sender.size >= 10 and sender[0] == '+' and are_digits(sender[1..]))
}

// No country code begins with 0.
spec fn has_country_code(sender: [u8]) -> Bool {
  sender.size >= 2 and sender[0] == '+' and sender[1] != '0'
}

// A number in full has a + and a country code, and no 0 after Kenya's.
spec fn is_in_full(sender: [u8]) -> Bool {
  is_phone_number(sender) and has_country_code(sender) and sender[..sender.size - 9] != "+2540"
}

// A customer is known by the same nine digits on each of the four routes.
pub proof fn forms_match(sender: [u8], prefix: [u8], national: [u8]) {
  require sender == prefix + national, national.size == 9, are_digits(national)
  require prefix == "+254" or prefix == "254" or prefix == "0" or prefix.size == 0

  claim key_of(sender) == national
}

// Nobody else can pass for a name or a short code, and it can't pass for a phone.
pub proof fn names_match_only_themselves(name: [u8], other: [u8]) {
  require not is_phone_number(name)

  claim (key_of(name) == key_of(other)) == (name == other)
}

pub proof fn the_last_nine_digits_count(a: [u8], b: [u8]) {
  require is_phone_number(a), is_phone_number(b), key_of(a) == key_of(b)

  claim a[a.size - 9..] == b[b.size - 9..]
}

// One phone is never taken for another, in any country.
pub proof fn numbers_in_full_match_only_themselves(a: [u8], b: [u8]) {
  require is_in_full(a), is_in_full(b), key_of(a) == key_of(b)

  claim a == b
}

// Numbers with different country codes are never one sender, whatever their lengths.
pub proof fn countries_are_kept_apart(a: [u8], b: [u8]) {
  require has_country_code(a), has_country_code(b), key_of(a) == key_of(b)

  claim a == b or (a.starts_with("+254") and b.starts_with("+254"))
}
