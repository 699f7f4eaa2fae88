test "a page's name is read back as it was made" (lesson: u32) {
  page = PageName { edition: each<Text?>(none, "a", "7", "lesson", "grade2"), lesson }
  expect parse(page.text()) == page
}

test "no other name is a page's" {
  name = each(
    "-lesson-1.html",
    "My-lesson-1.html",
    "my-own-lesson-1.html",
    "my lesson-1.html",
    "mylesson-1.html",
    "my-lesson-01.html",
    "my-lesson--1.html",
    "my-lesson-.html",
    "my-lesson-1.htm",
    "my-lesson-1-mine.html",
    "my-lesson-99999999999999999999.html",
    "my-1.html",
    "lesson.html",
  )
  expect parse(name) is none
}
