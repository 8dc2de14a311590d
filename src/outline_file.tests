const diamond = [vec(1.0, 0.0), vec(0.5, 0.1), vec(0.0, 0.0), vec(0.5, -0.05), vec(1.0, 0.0)]

test "every way of listing a section gives the same outline" {
  text = each(
    "Diamond\n1 0\n0.5 0.1\n0 0\n0.5 -0.05\n1 0\n",
    "Diamond\r\n\r\n# clockwise\r\n1,0\r\n0.5,-0.05\r\n0,0\r\n0,0\r\n0.5,0.1\r\n1,0",
    " Diamond\n3. 3.\n\n0 0\n0.5 0.1\n1 0\n\n0 0\n0.5 -0.05\n1 0\n",
    "\u{feff}Diamond\n300 50\n200 70\n100 50\n200 40\n300 50\n",
  )

  expect parse(text) == :listed(Listing { name: "Diamond", points: copy diamond })
}

test "the title can be left out" { expect parse("1 0.1\n0 0\n1 -0.1").title() == "Wing section" }

test "what isn't a wing is refused" {
  expect parse("") fails BadOutline.fault(:too_few_points)
  expect parse("A\n1 0\nB\n") fails BadOutline.bad_line(3)
  expect parse("1 0\n1 1\n1 2\n") fails BadOutline.fault(:out_of_range)
  expect parse("0 0\n1 -0.1\n1 0.1\n") fails BadOutline.fault(:wrong_start)
  expect parse("1 0\n0 0\n1 0\n") fails BadOutline.fault(:crosses_itself)
  expect parse("1 -0.1\n0.5 0.1\n0 0\n0.5 -0.1\n1 0.1\n") fails BadOutline.fault(:crosses_itself)
}

test "any numbers are read or refused, without a panic" (rows: List<(F64, F64)>) {
  _ = parse(rows.map(((x, y)) => "{x} {y}").join("\n")) catch _ {}
}

test "a Selig file is read even if its first point could be Lednicer's counts" {
  expect parse("4 2\n3 2.4\n2 2.4\n0 2\n2 1.8\n3 1.8\n4 2")
    == parse("1 0\n0.75 0.1\n0.5 0.1\n0 0\n0.5 -0.05\n0.75 -0.05\n1 0")
  expect parse("3 3\n0 0\n0.5 0.1\n1 -0.1\n0 0\n0.5 -0.1\n1 0.1") fails BadOutline.fault(
    :crosses_itself
  )
}

test "a file is the source of its own section, centered or not, and of no other" {
  text = "1 0\n0 0.1\n0 -0.1\n1 0"
  (now, before) = (parse(text), parse_with(text, nose.uncentered))
  expect now != before and is_source_of(text, each(now, before))
  expect not is_source_of(text, each(:naca("0012"), parse(text.replace("0.1", "0.2"))))
}

test "a file still gives the section that it used to, even if it can't be centered" {
  // Once it's centered and rounded, its surfaces touch just ahead of the tail.
  text = "1 0\n0.99 3e-10\n0 0.1000000005\n0 -0.1000000005\n0.99 -3e-10\n1 0"
  expect parse(text) fails BadOutline.fault(:crosses_itself)
  expect is_source_of(text, parse_with(text, nose.uncentered))
  expect is_source_of(each(text, ""), :naca("0012")) fails BadOutline.fault(_)
}
