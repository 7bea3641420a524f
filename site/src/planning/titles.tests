import ../fixtures { episode, library_of, show }

test "a program is found by its title and episode, and takes the library's spelling" {
  index = Index.of(library_of([show("Film", 90), episode("Päivystys", 1, 45)]))
  expect index.look_up(episode("PÄIVYSTYS", 1, 30)) == Match { id: 2, title: "Päivystys" }
  expect index.look_up(episode("päivystys", 2, 45)) == Match { id: none, title: "Päivystys" }
  expect index.look_up(show("Paivystys", 45)) == Match { id: none, title: "Paivystys" }
}

test "a program that's left out has no say in its title's spelling" {
  index = Index.of(library_of([show("film", 90)]), except: 1)
  expect index.look_up(show("Film", 90)) == Match { id: none, title: "Film" }
}
