expect split("p04.final.TIF") == ("p04.final", some("tif"))
expect split("p.4") == ("p.4", none)
expect split("pp. 3, 9") == ("pp. 3, 9", none)
expect split("page.") == ("page.", none)

expect last_number(each("04", "NJ_012_04", "NJ04", "NJ 12-04 v2", "NJ_4 (1)", "4_600dpi"))
  == Span.single(4)

expect last_number("NJ_04-05") == Span { first: 4, last: 5 }
expect last_number(each("", "image004", "PastedGraphic-4", "art rev_4", "2027-01-04")) is none

test "a UUID has no page number, but one may follow it" (id: uuid.Uuid) {
  name = each("", "image-") + each("{id}", "{id}".upper_ascii())
  expect last_number(name) is none
  expect last_number("{name}_04") == Span.single(4)
}
