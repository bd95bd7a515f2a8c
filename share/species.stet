pub table Species | label: Str     | picture: Str {
  beef            | "Beef cattle"  | "🐂"
  dairy           | "Dairy cattle" | "🐄"
  sheep           | "Sheep"        | "🐑"
  pigs            | "Pigs"         | "🐖"
  goats           | "Goats"        | "🐐"
  horses          | "Horses"       | "🐎"
  other           | "Other stock"  | "🐾"
}
