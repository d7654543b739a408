test "a line is quoted when another separator could join its cells into a formula" {
  expect line(["1", "001", "顔", ""]) == "1,001,顔,\r\n"
  expect line(["1", "P;-1", "A"]) == `"1","P;-1","A"` + "\r\n"
  expect line(["'1", "P;-1", "=A", ""]) == `"'1","P;-1","'=A",""` + "\r\n"
}
