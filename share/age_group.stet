pub table AgeGroup | label: Str     | ages: Str {
  junior           | "Junior"       | "under 14"
  intermediate     | "Intermediate" | "14 to 17"
  senior           | "Senior"       | "18 and over"
}
