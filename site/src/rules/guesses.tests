expect read_year(" 1868 ") == 1868
expect ["", "4", "18 68", "1868.5", "2027", "soon"].all(typed => read_year(typed) is none)

expect year_guessed(Int.min_value()) is none

expect verdict(1993, 1993) == "You dated it exactly."
expect verdict(1985, 1993) == "You said 1985, which is 8 years too early."
expect verdict(1994, 1993) == "You said 1994, which is 1 year too late."
expect verdict(none, 1993) == "You didn't date it."
