import ./originals

const name_breaks = ascii_set(" /\\:*?\"<>|.")

// Offers a file that's named for the station, such as hill-top-daily-record.csv.
pub fn offer(what: Str, contents: Str) {
  title = "{originals.texts.station} {what}".lower_ascii()
  name = title.split_in(name_breaks).filter(word => not word.is_empty()).join("-")
  Files.download(Files.from_bytes("{name}.csv", "text/csv", contents))
}
