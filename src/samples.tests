// Values that several modules' tests share.
import ./ds
import ./history { Confirmation }

pub table Key | tag: u16 | algorithm: u8 | digest_byte: u8 {
  first       | 11111    | 8             | 0xAA
  second      | 22222    | 13            | 0xBB
  twin        | 22222    | 13            | 0xCC  // Its tag collides with the second key's.
}

pub fn record_of(key: Key) -> ds.Record {
  ds.Record {
    key_tag: key.tag,
    algorithm: key.algorithm,
    digest_type: 2,
    digest: List.filled_by(32, at => key.digest_byte +% u8(at * 7)),  // No two pieces are alike.
  }
}

pub fn records_of(keys: [Key]) -> Set<ds.Record> { Set.of(keys.map(key => record_of(key))) }

// Hours count from the start of 2027.
pub fn hour(hours: Int) -> Moment { Moment.from_seconds(1_798_761_600) + 1h * hours }

pub fn confirmed(hours: Int, keys: [Key], message: Int = 1) -> Confirmation {
  Confirmation { at: hour(hours), message, records: records_of(keys), is_partial: false }
}

pub fn added(hours: Int, keys: [Key]) -> Confirmation {
  Confirmation { ..confirmed(hours, keys), is_partial: true }
}
