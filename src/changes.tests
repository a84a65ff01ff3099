import ./samples { table_text }
import ./table_file

fn changes(before: [Str], after: [Str]) -> List<Text> {
  found = between(table_file.read(table_text(before)), table_file.read(table_text(after)))
  found.map(change => "{change.customer} {change.span}: {change.move.before} > {change.move.after}")
}

test "splitting and reordering rows moves nobody" {
  expect changes(
    ["acme,10.1.0.0/16,office,,Depot,,"],
    ["Acme,10.1.128.0/17,office,,Depot,,", "acme,10.1.0.0/17,office,,Depot,,"],
  ) == []
}

test "removing a remote range exposes the office range around it" {
  depot = "acme,10.1.0.0/16,office,,Depot,,"
  expect changes([depot, "acme,10.1.9.0/24,remote,,,,"], [depot])
    == ["acme 10.1.9.0/24: remote access > building Depot"]
}

test "moving a wide range leaves out the addresses that don't follow it" {
  pool = "acme,10.1.0.0/24,remote,,,,"
  expect changes(
    [pool, "acme,10.1.0.0/16,office,,Depot,,"],
    [pool, "acme,10.1.0.0/16,office,,Shop,,"],
  ) == ["acme 10.1.1.0-10.1.255.255: building Depot > building Shop"]
}

test "a customer that's dropped or added is shown" {
  expect changes(["birch,2001:db8::/48,office,,Depot,,"], ["acme,2001:db8::/48,office,,Depot,,"])
    == [
      "acme 2001:db8::/48: no location (not listed) > building Depot",
      "birch 2001:db8::/48: building Depot > no location (not listed)",
    ]
}
