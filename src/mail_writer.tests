// Writes the model's notices as the messages of an mbox file.
import ./model { Domain, Listing, Mail }
import ./samples { record_of }

fn listing_lines(domain: Domain, listing: Listing) -> List<Text> {
  heading: List<Text> = ["Domain: {domain.text}"]
  if listing.keys.is_empty() { return heading + ["DS: none"] }

  records = listing.keys.map(key => record_of(key))
  match listing.form {
    :labeled => heading + records.map(record => "DS: {record}")
    :zone_file(none) => heading + records.map(record => "{domain.text}. IN DS {record}")
    :zone_file(some(hours)) => records.map(record => "{domain.text}. {hours * 3600} IN DS {record}")
  }
}

fn body_lines(mail: Mail) -> List<Text> {
  var lines = List<Text>()
  for domain in Domain.all {
    if mail.listings[Int(domain)] is some(listing) { lines += listing_lines(domain, listing) }
  }

  flaw = mail.flaw else return lines
  spoiler: List<Text> = ["Domain: {flaw.domain}", flaw.line]
  if mail.is_flaw_first { spoiler + lines } else { lines + spoiler }
}

pub fn message_text(mail: Mail) -> Text {
  "From registrar@example.net Fri Jan  1 00:00:00 2027\n"
    + "Date: 1 Jan 2027 {mail.hour + 10}:00 +1000\n\n{body_lines(mail).join("\n")}\n\n"
}
