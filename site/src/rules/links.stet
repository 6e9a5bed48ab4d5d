// How a glacier is named in the page's address.
import ./glacier { GlacierNumber }

pub const parameter = "glacier"

// The glacier that the parameter's value names.
pub fn named_by(value: Str) -> GlacierNumber? {
  // Each glacier has just one spelling, so a sign or a leading zero names none.
  claim every number: GlacierNumber { (result == number) == (value == "{number}") }

  number = try GlacierNumber.of(try value.to_int())
  if value == "{number}" { number } else { none }
}

// `page` is the page's full address, with no query or fragment.
pub fn link_to(page: Str, number: GlacierNumber) -> Text {
  claim result == "{page}?glacier={number}"

  "{page}?{parameter}={number}"
}
