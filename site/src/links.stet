// A link to a works is the page's address with `?works=417` on the end.
import ./works_numbers { WorksNumber }

// The works that a link's `works` names.
pub fn works_named(value: Str) -> WorksNumber? {
  spec is_digits = every byte in value.bytes { '0' <= byte <= '9' }
  claim (result is not none) == (is_digits and 1 <= value_of_digits(value.bytes, 10) <= 9999)
  claim if result is some(works) { works == value_of_digits(value.bytes, 10) }

  WorksNumber.of(try value.parse_digits(10))
}

expect works_named("0417") == 417 and works_named("{"0".repeat(100)}9999") == 9999

test "only plain digits name a works" {
  for value in [
    "", "0", "10000", "-3", "+3", " 3", "3 ", "4.5", "1e3", "0x10", "1_0", "٤", "eels",
  ] {
    expect works_named(value) is none
  }

  // This is 2 more than 2 to the 64th.
  expect works_named("18446744073709551618") is none
}

// An address without its query or its fragment.
pub fn page_of(address: Str) -> Str {
  claim address.starts_with(result) and not result.has('?') and not result.has('#')
  claim result.size == address.size or address[result.size] is '?' | '#'

  address.cut('#').0.cut('?').0
}

// `address` is the page's whole address, with whatever a chat program has added to it.
pub fn link_to(address: Str, works: WorksNumber) -> Text {
  claim result.cut('?').0 == page_of(address)

  // All that follows the page's own address is the number.
  claim result.cut('?').1 is some(query) and query == "works={works}"

  "{page_of(address)}?works={works}"
}

// A friend is never sent to another works, or to none.
pub proof fn a_link_names_its_works(works: WorksNumber) { claim works_named("{works}") == works }

test "a link has the page's address and the number, and nothing else" {
  page = each("https://example.com/", "http://example.com:8080/games/valve/index.html")
  added = each("", "?", "?from=chat&works=0002", "#top", "#a?b", "?a=b?c#d")
  expect link_to("{page}{added}", 417) == "{page}?works=417"
}
