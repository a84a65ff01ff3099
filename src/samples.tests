// Short ways to write entries and tables in tests. A place is written as "Main/North/2/201".
import addr { Addr }
import ./entries { Entry }
import ./model
import ./places { Place }
import ./range_table { RangeTable }
import ./ranges { Range }
import ./table_file

pub fn address(text: Str) -> Addr { addr.parse(text) else panic("that's an address") }

pub fn range(text: Str) -> Range { addr.parse_net(text) else panic("that's a range") }

pub fn place(path: Str) -> Place {
  names = path.split('/').list()
  Place.named(names[0], names.get(1) else "", names.get(2) else "", names.get(3) else "")
}

pub fn office(network: Str, path: Str) -> Entry {
  Entry { range: range(network), kind: :office, place: place(path) }
}

pub fn remote(network: Str, path: Str = "") -> Entry {
  Entry { range: range(network), kind: :remote, place: place(path) }
}

pub fn table_text(rows: [Str]) -> Text {
  "customer,network,kind,campus,building,floor,room\n" + rows.join("\n")
}

// Has the program read a table that was drawn for the model.
pub fn table_of(rows: [model.Row]) -> RangeTable {
  table_file.read(table_text([]) + rows.map(row => row.csv()).join("\n"))
}
