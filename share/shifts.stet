// The two shifts take turns aboard. Relief crew come and go by themselves.
pub table Shift | label: Str {
  a             | "Shift A"
  b             | "Shift B"
  relief        | "Relief"
}
