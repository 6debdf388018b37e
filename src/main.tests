// These tests run the real main on a simulated machine. Those for the demo are here, and the
// rest are in command/, by subject. They all share these helpers.
import server/scenarios { CommandResult, read_file, run_command, write_file }

pub table Sheet    | header: Str {
  agreements       | "supplier,starts,ends,window_days"
  announcements    | "supplier,item,effective,price"
  lots             | "id,supplier,item,units,unit_cost,bought,store,arrived"
  sales            | "id,item,units,store,sold"
  transfers        | "id,item,units,from,to,shipped,arrived"
  customer_returns | "id,sale,units,store,returned"
  supplier_returns | "id,lot,units,store,shipped"
  counts           | "id,item,units,store,counted"
}

// The first line that each command prints.
pub const claims_header = "supplier,lot,item,cut,units,old_cost,new_price,amount"
pub const lots_header = "supplier,lot,amount"
pub const suppliers_header = "supplier,amount"
pub const stock_header = "supplier,lot,item,bought,location,name,units,unit_cost"
pub const counts_header = "id,item,store,counted,expected,units,missing,found,extra"

pub const revisions_header =
  "supplier,lot,cut,filed_units,revised_units,filed_amount,revised_amount,adjustment"

// The rows of each file, without its header.
pub data Books {
  agreements: List<Text> = ["Acme,2026-01-01,,90"],
  announcements: List<Text> = ["Acme,kettle,2026-03-01,19.00"],
  lots: List<Text>,
  sales: List<Text> = [],
  transfers: List<Text> = [],
  customer_returns: List<Text> = [],
  supplier_returns: List<Text> = [],
  counts: List<Text>? = none,
}

pub const ten_in_north = "L1,Acme,kettle,10,22.00,2026-02-01,North,2026-02-03"

pub const demo = embed "../demo/"

// The scene's machine has a copy of the folder demo/.
pub fn with_demo(scene: fn()) {
  with_machine(() => {
    for (name, contents) in demo { write_file("demo/{name}", contents) }
    scene()
  })
}

// The scene's machine has these records in the folder books/.
pub fn with_books(books: Books, scene: fn()) {
  with_machine(() => {
    write_sheet("books", :agreements, books.agreements)
    write_sheet("books", :announcements, books.announcements)
    write_sheet("books", :lots, books.lots)
    write_sheet("books", :sales, books.sales)
    write_sheet("books", :transfers, books.transfers)
    write_sheet("books", :customer_returns, books.customer_returns)
    write_sheet("books", :supplier_returns, books.supplier_returns)
    if books.counts is some(rows) { write_sheet("books", :counts, rows) }
    scene()
  })
}

fn with_machine(scene: fn()) {
  scenarios.run(main, autostart: false, () => {
    write_file("nothing_filed.csv", "{claims_header}\n")
    scene()
  })
}

pub fn write_sheet(folder: Str, sheet: Sheet, rows: [Text]) {
  write_file("{folder}/{sheet.name}.csv", "{sheet.header}\n" + rows.map(row => "{row}\n").join(""))
}

pub fn every_command(folder: Str) -> List<Text> {
  ["claims", "lots", "suppliers", "stock", "counts"].map(name => "{name} {folder}")
    + ["revise {folder} nothing_filed.csv"]
}

pub fn printed(lines: [Str]) -> CommandResult { CommandResult { stdout: lines.join("\n") + "\n" } }

pub fn warned(lines: [Str], warnings: [Str]) -> CommandResult {
  CommandResult {
    ..printed(lines),
    stderr: warnings.map(each => "pricedrop: warning: {each}\n").join(""),
  }
}

pub fn refused(exit_code: u8, message: Str) -> CommandResult {
  CommandResult { exit_code, stderr: "pricedrop: {message}\n" }
}

test "the demo's claims" with scenarios {
  with_demo(() => {
    expect run_command("claims demo --as-of 2026-04-01") == printed([
      claims_header,
      "Acme,L2,kettle,2026-03-10,100,20.00,18.00,200.00",
      "Acme,L2,kettle,2026-04-01,72,18.00,15.50,180.00",
      "Acme,L3,kettle,2026-04-01,50,17.00,15.50,75.00",
      "Bolt,L4,drill,2026-03-15,12,80.00,72.00,96.00",
    ])
    expect run_command("claims demo --as-of 2026-03-09") == printed([claims_header])
  })
}

test "the demo's totals" with scenarios {
  with_demo(() => {
    expect run_command("lots demo --as-of 2026-04-01")
      == printed([lots_header, "Acme,L2,380.00", "Acme,L3,75.00", "Bolt,L4,96.00"])
    expect run_command("suppliers demo --as-of 2026-04-01")
      == printed([suppliers_header, "Acme,455.00", "Bolt,96.00"])
  })
}

test "the demo's stock at its first cut" with scenarios {
  with_demo(() => {
    expect run_command("stock demo --as-of 2026-03-10") == printed([
      stock_header,
      "Acme,L1,kettle,2026-01-05,transfer_truck,T1,10,20.00",
      "Acme,L2,kettle,2026-02-20,store,North,80,18.00",
      "Acme,L2,kettle,2026-02-20,transfer_truck,T1,20,18.00",
      "Acme,L3,kettle,2026-03-08,supplier_truck,L3,50,17.00",
      "Bolt,L4,drill,2026-03-01,store,South,14,80.00",
    ])
  })
}

test "printed claims can be filed, and are revised by a late report" with scenarios {
  with_demo(() => {
    write_file("filed.csv", run_command("claims demo --as-of 2026-04-01").stdout)
    expect run_command("revise demo filed.csv --as-of 2026-04-01") == printed([revisions_header])

    sales = read_file("demo/sales.csv") else panic("the demo has sales")
    write_file("demo/sales.csv", sales + "S5,kettle,15,North,2026-03-02\n")

    // The guard against formulas puts quotes around a row that has a minus sign.
    expect run_command("revise demo filed.csv --as-of 2026-04-01") == printed([
      revisions_header,
      `"Acme","L2","2026-03-10","100","95","200.00","190.00","-10.00"`,
      `"Acme","L2","2026-04-01","72","57","180.00","142.50","-37.50"`,
    ])
  })
}
