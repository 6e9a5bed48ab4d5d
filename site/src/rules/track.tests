import ./snow { steady_snow }

expect trace_back(steady_snow(), Parcel { year: 1902, along: 7300, burial: 200 }) == [
  Parcel { year: 1900, along: 5000, burial: 0 },
  Parcel { year: 1901, along: 6150, burial: 100 },
  Parcel { year: 1902, along: 7300, burial: 200 },
]
