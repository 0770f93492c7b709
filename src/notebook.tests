import ./helpers { play_roll }

test "the notebook reveals every flight and every voice" {
  var lesson = Lesson.new(5, 0)
  lesson.fly(1, 4)
  play_roll(edit lesson, 1, [4])
  lesson.fly(2, 2)
  lesson.fly(3, 1)
  play_roll(edit lesson, 3, [4])
  play_roll(edit lesson, 2, [4])
  play_roll(edit lesson, 1, [2, 3])
  play_roll(edit lesson, 1, [1])
  lesson.fly(2, 5)
  play_roll(edit lesson, 2, [])
  lesson.fly(3, 1)
  lesson.close_window()
  lesson.turn_around()
  play_roll(edit lesson, 4, [])
  play_roll(edit lesson, 4, [1])
  play_roll(edit lesson, 3, [3])
  play_roll(edit lesson, 2, [3])

  expect write(lesson, ["Sub", "Ann", "Bo", "Cy", "Di"]) == """
    THE ATTENDANCE NOTEBOOK OF SUB

     1. Called Ann (out). That was really Di.
            "A slight cold, poor thing."
     2. Called Cy (out). *** Di was THE ENTIRE CLASS. ***
            "Full attendance, and so quiet!"
     3. Called Bo (out). That was really Di.
            "Voices change so quickly at that age."
     4. Called Ann (out). Bo and Cy answered at once.
            "One pupil should not be able to harmonize."
     5. Called Ann (seated). Ann answered.
            "Present. Suspiciously so."
     6. Called Bo (out). Nobody answered.
            "I could hear the clock. I dislike the clock."
     7. Turned around, and found Bo and Cy missing.
            "Hurt my neck. Worth it."
     7. Called Di (seated). Nobody answered.
            "Nobody has ever been here."
     8. Called Di (seated). That was really Ann.
            "I have a DEGREE."
     9. Called Cy (seated). Cy answered.
            "Own name, own voice. What are they planning?"
    10. Called Bo (out). That was really Cy.
            "What is a name, really?"
    P.S. Di has now been every other pupil in the class.

    Turn  1   2   3   4   5   6   7   8   9   10
    Ann   4   ~   ~   ~X  h   .   .   h   .   .
    Bo    .   2   ~   h   .   5X  ~   ~   ~   ~
    Cy    .   1   .   h   .   .   1X  .   h   h
    Di    h   h   h   .   .   .   .   .   .   .
    (3 left for three turns, ~ still out, X caught, h said "here")

    """
}

test "the chart has a column for each turn of a short or a long lesson" {
  (turns, chart) = each(
    (6, "Turn  1   2   3   4   5   6\nAnn   6X  ~   ~   ~   ~   ~\n"),
    (
      20,
      "Turn  1    2   3   4   5   6   7   8   9   10  11  12  13  14  15  16  17  18  19  20\n"
        + "Ann   20X  ~   ~   ~   ~   ~   ~   ~   ~   ~   ~   ~   ~   ~   ~   ~   ~   ~   ~   ~\n",
    ),
  )
  var lesson = Lesson.new(5, 0, turns)
  lesson.fly(1, turns)
  for _ in 0..turns { play_roll(edit lesson, 1, []) }
  page = write(lesson, ["Sub", "Ann", "Bo", "Cy", "Di"])
  expect page.contains(chart) and page.count("Called Ann") == turns
}
