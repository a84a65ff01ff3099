// What `check` and `export` work on, once their files have been read.
import ./phone_list { Phone }
import ./range_table { RangeTable }

pub data Request {
  table: RangeTable,
  previous: RangeTable? = none,
  phones: List<Phone> = [],
  has_phone_list: Bool = false,  // Only the summary of `check` tells no list from an empty one.
  in_use: Bool = false,
}
