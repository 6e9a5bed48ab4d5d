import ./snow { steady_snow }

expect trace_back(steady_snow(), Parcel { year: 1902, along: 7300, burial: 200 }) == [
  Parcel { year: 1900, along: 5000, burial: 0 },
  Parcel { year: 1901, along: 6150, burial: 100 },
  Parcel { year: 1902, along: 7300, burial: 200 },
]

expect read_year(" 1868 ") == 1868
expect ["", "4", "18 68", "1868.5", "2027", "soon"].all(typed => read_year(typed) is none)

expect verdict(1993, 1993) == "You dated it exactly."
expect verdict(1985, 1993) == "You said 1985, which is 8 years too early."
expect verdict(1994, 1993) == "You said 1994, which is 1 year too late."
expect verdict(none, 1993) == "You didn't date it."
