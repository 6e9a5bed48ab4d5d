import url
import ./glacier { glacier_count }

test "each glacier's link names it" {
  for number in 1..=glacier_count {
    (page, query) = link_to("https://example.com/ice/", number).cut('?')
    expect page == "https://example.com/ice/"
    expect url.parse_query(query else "") == [url.Param { name: "glacier", value: "{number}" }]
    expect named_by("{number}") == number
  }
}

test "only 1 to 100, in plain digits, names a glacier" {
  for value in ["0", "101", "-1", "058", "5.5", "abc", "", "9".repeat(30)] {
    expect named_by(value) is none
  }

  for value in ["+58", " 58", "58 ", "58/", "5_8", "1e1", "0x10", "٥٨", "18446744073709551674"] {
    expect named_by(value) is none
  }
}
