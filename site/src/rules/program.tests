import ../fixtures { at, date, episode, lasting, plain_week, show }

test "a license covers whole calendar days, and the whole of a showing" {
  film = Program {
    ..show("Film", 60),
    licensed_from: date("2027-01-12"),
    licensed_until: date("2027-01-13"),
  }

  week = plain_week()
  expect not film.is_licensed_for(week, lasting(at(:monday, 23, minutes: 59), 60))
  expect film.is_licensed_for(week, lasting(at(:monday, 0), 60))
  expect film.is_licensed_for(week, lasting(at(:wednesday, 23), 60))
  expect not film.is_licensed_for(week, lasting(at(:wednesday, 23) + 1, 60))
}

test "each age rating opens on the second, and closes at 06:00" {
  week = plain_week()
  for (rating, opens) in [(Rating.twelve, 17), (:sixteen, 21), (:eighteen, 23)] {
    film = Program { ..show("Film", 60), rating }
    expect film.is_late_enough_for(week, lasting(at(:friday, opens), 60))
    expect not film.is_late_enough_for(week, lasting(at(:friday, opens) - 1, 60))
    expect film.is_late_enough_for(week, lasting(at(:friday, 5), 60))
    expect not film.is_late_enough_for(week, lasting(at(:friday, 5) + 1, 60))
  }
}

test "S and 7 may be shown at any hour" {
  film = Program { ..show("Film", 60), rating: each(Rating.all_ages, Rating.seven) }
  expect film.is_late_enough_for(plain_week(), lasting(at(:friday, 5, minutes: 30), 60))
}

expect episode("Routa", 1, 50).precedes(episode("Routa", 3, 50))
expect not episode("Routa", 3, 50).precedes(episode("Routa", 3, 50))
expect not episode("Routa", 1, 50).precedes(episode("Kaamos", 3, 50))
expect not show("Routa", 50).precedes(episode("Routa", 3, 50))
