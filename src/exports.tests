import ./audit
import ./model { CloseRow, Customer, Family, Host, WideRow, close_rows, wide_rows }
import ./samples { table_of, table_text }
import ./table_file

fn export_rows(rows: [Str]) -> List<Text> {
  copy full_lines(table_file.read(table_text(rows)))[1..]
}

test "neighbors with one answer are joined, and then cut into the fewest blocks" {
  expect export_rows([
    "acme,10.0.9.5,office,Main,West,1,105",
    "acme,10.0.9.0/29,office,Main,West,1,",
    "acme,10.0.6.0/24,office,Main,South,,",
    "acme,10.0.5.0/24,office,Main,South,,",
    "acme,10.0.2.0/24,office,Main,North,,",
    "acme,10.0.1.0/24,office,Main,North,,",
    "acme,10.0.0.128/25,office,Main,North,,",
    "acme,10.0.0.0/25,office,Main,North,,",
    "acme,10.0.0.0/26,office,Main,North,,",
  ])
    == [
      "acme,10.0.0.0/23,office,Main,North,,",
      "acme,10.0.2.0/24,office,Main,North,,",
      "acme,10.0.5.0/24,office,Main,South,,",
      "acme,10.0.6.0/24,office,Main,South,,",
      "acme,10.0.9.0/30,office,Main,West,1,",
      "acme,10.0.9.4/32,office,Main,West,1,",
      "acme,10.0.9.5/32,office,Main,West,1,105",
      "acme,10.0.9.6/31,office,Main,West,1,",
    ]
}

test "rows go by customer, family and address, and are spelled as in the report" {
  expect export_rows([
    `"Birch, Inc",2001:DB8:0:0::/32,office,,"The ""Old"" Mill",,`,
    `"birch, inc",2001:db8:8000::/33,remote,,,,`,
    `"BIRCH, INC",::ffff:192.168.0.1,office,,"Depot, East",,`,
    "Acme,0.0.0.0/0,office,Main,North,,",
    "acme,192.0.0.0/2,remote,,,,",
    "acme,ffff:ffff:ffff:ffff:ffff:ffff:ffff:ffff,remote,,,,",
  ])
    == [
      "acme,0.0.0.0/1,office,Main,North,,",
      "acme,128.0.0.0/2,office,Main,North,,",
      "acme,192.0.0.0/2,remote,,,,",
      "acme,ffff:ffff:ffff:ffff:ffff:ffff:ffff:ffff/128,remote,,,,",
      `"birch, inc",192.168.0.1/32,office,,"Depot, East",,`,
      `"birch, inc",2001:db8::/33,office,,"The ""Old"" Mill",,`,
      `"birch, inc",2001:db8:8000::/33,remote,,,,`,
    ]
}

test "nothing but a comma or a quote makes a cell quoted, and no name is altered" {
  expect export_rows(["\u{feff}#1,10.0.0.0/8,office,=A1,\"St John's;\r\nEast\",-1,\\."])
    == ["#1,10.0.0.0/8,office,=A1,St John's; East,-1,\\."]
}

test "what's left of an IPv6 range can't give IPv4 addresses an office" {
  (office, pool) = ("acme,::fffc:0:0/94,office,,Depot,,", "acme,10.9.0.0/16,remote,,,,")
  expect export_rows([office, pool, "acme,::fffe:0:0/96,remote,,,,"])
    == [pool, "acme,::fffc:0:0/95,office,,Depot,,", "acme,::fffe:0:0/96,remote,,,,"]

  // A wider block covers no IPv4 address, so it stays whole.
  expect export_rows([office, pool]) == [pool, office]
}

test "places that are printed alike are joined, and aren't a change" {
  halves: List<Str> = ["acme,10.0.0.0/24,office,,A\x01,,", "acme,10.0.1.0/24,office,,A\x02,,"]
  expect export_rows(halves) == ["acme,10.0.0.0/23,office,,A\u{fffd},,"]

  previous = table_file.read(table_text(["acme,10.0.0.0/23,office,,A\u{fffd},,"]))
  expect changed_lines(previous, table_file.read(table_text(halves))) == ["action,{header}"]
}

fn compare_exports(rows: [model.Row]) {
  expect full_lines(table_of(rows))[1..]
    == Customer.all.flat_map(customer => model.full_export(rows, customer))
}

test "an export matches the model" (rows: List<CloseRow>, family: Family) {
  compare_exports(close_rows(rows, family))
}

test "an export matches the model on wide tables" (rows: List<WideRow>) {
  compare_exports(wide_rows(rows))
}

fn compare_changes(earlier: [model.Row], rows: [model.Row]) {
  expect changed_lines(table_of(earlier), table_of(rows))[1..]
    == Customer.all.flat_map(customer => model.removes_and_adds(earlier, rows, customer))
}

test "the removes and adds match the model" (
  kept: List<CloseRow>,
  removed: List<CloseRow>,
  added: List<CloseRow>,
  family: Family,
) {
  compare_changes(close_rows(removed + kept, family), close_rows(kept + added, family))
}

test "the removes and adds match the model on wide tables" (
  kept: List<WideRow>,
  removed: List<WideRow>,
  added: List<WideRow>,
) {
  compare_changes(wide_rows(removed + kept), wide_rows(kept + added))
}

test "an export is stopped by the model's faults, or counts all that check finds" (
  rows: List<CloseRow>,
  earlier: List<CloseRow>,
  owned: List<(Customer, Host)>,
  in_use: Bool,
) {
  (drawn, previous) = (close_rows(rows, :v4), table_of(close_rows(earlier, :v4)))
  phones = owned.map(((customer, host)) => Phone {
    customer: customer.name,
    name: "Al",
    address: samples.address("10.0.0.{host}"),
  })

  owners = owned.map(((owner, _)) => owner)
  var reasons = Customer.all
    .filter(customer => model.has_no_office(drawn, owners, customer))
    .map(customer => "no office: {customer} has only remote rows")
  if drawn.is_empty() { reasons.push("empty: the table has no rows") }

  table = table_of(drawn)
  request = Request { table, previous, phones, has_phone_list: true, in_use }
  prepared = prepare(request) catch e {
    expect e.headlines() == reasons
    return
  }

  checked = audit.report(Request { ..request, previous: none })
  expect reasons.is_empty()
  expect prepared.lines == changed_lines(previous, table)

  was_stopped = earlier.is_empty()
    or Customer.all.any(customer => model.has_no_office(close_rows(earlier, :v4), owners, customer))
  warnings: List<Text> = if was_stopped { [never_exported] } else { [] }

  // The count has no word of unused ranges.
  summary = checked.lines[checked.lines.size - 1]
  count = if in_use { summary.cut_last(',').0 } else { summary[..] }
  counts: List<Text> = if checked.has_faults { [count] } else { [] }
  expect prepared.notices() == warnings + counts
}
