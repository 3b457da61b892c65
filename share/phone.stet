const phone_characters = ascii_set("0123456789+-/() ")

// It's empty if no number has been given.
pub type Phone = Text
  where it.size <= 30 and it.bytes.all(byte => phone_characters.has(byte)),
    "Enter a phone number, such as +31 6 1234 5678."
