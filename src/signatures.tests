test "each line of a signature has to end where it did, though any ending will do" {
  name = PageName { edition: each<Text?>(none, "pupils"), lesson: 1 }
  [first, second] = of(name).lines() else panic("a signature has two lines")
  ending = each("\n", "\r\n", "\r", "\r\r\n")
  expect is_signed("{first}{ending}{second}{ending}<html>", name)

  edited = each(
    "{first}{second}{ending}",
    "{first}{ending}{second} Mine{ending}",
    "{first}{ending}{second}",
    "{first}\n{ending}{second}{ending}",
  )
  expect not is_signed(edited, name)
}
