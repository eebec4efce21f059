// A flag is a hint that a player sticks on one of their own cards, for everyone to see.
pub table Flag | label: Str {
  earlier      | "Earlier"
  stay         | "Stay"
  later        | "Later"
}
