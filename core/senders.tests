test "every form of a Kenyan number has its last nine digits as its key" {
  national = each("712345678", "110123456", "254254254", "000000000", "012345678")
  prefix = each("", "+") + each("", "0", "00", "000") + each("", "254", "2540")
  if prefix != "+" { expect key_of("{prefix}{national}") == national.bytes }
}

test "a + and just nine digits only matches itself" {
  digits = each("298123456", "712345678", "254254254", "000000000", "012345678")
  prefix = each("", "+") + each("", "0", "00", "000") + each("", "254", "2540")
  expect (key_of("{prefix}{digits}") == key_of("+{digits}")) == (prefix == "+")
}

test "each of the last nine digits counts" {
  var other = copy "+254712345678".bytes
  other[each(4..13)] = '9'
  expect key_of(other) != key_of("+254712345678")
}

test "a foreign number matches itself, with or without a + or zeros in front" {
  number = each("255712345678", "447712345678", "1712345678", "9".repeat(40))
  expect key_of(each("", "+", "00", "+000") + number) == number.bytes
}

test "numbers from different countries don't match, though they end alike" {
  codes = ["254", "255", "256", "250", "25", "27", "20", "2", "1", "1254", "2541", "447"]
  expect Set.of(codes.map(code => copy key_of("+{code}712345678"))).size == codes.size
}

test "any other sender is its own key" {
  sender = each(
    "",
    "+",
    "MPESA",
    "40404",
    "12345678",
    "+12345678",
    "01234567",
    "0712 345678",
    " 0712345678",
    "0712345678\0",
    "++254712345678",
    "254+712345678",
    "712345678+",
    "-712345678",
    "A712345678",
    "071234567/",
    "071234567:",
    "٠٧١٢٣٤٥٦٧٨",
  )

  expect key_of(sender) == sender.bytes
}
