// The two records, and how the page presents each.

pub table Gauge | title: Str         | unit: Str | tone: Str   | sample: Str {
  hand_read     | "Hand-read record" | "day"     | "observer"  | "2024-07-03, 12.5\n2024-07-04, NA\n2024-07-05, T"
  automatic     | "Automatic record" | "hour"    | "automatic" | "2024-07-03 09:00, 0.2\n2024-07-03 10:00, 4.6"
}
