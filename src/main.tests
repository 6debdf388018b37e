// These tests run the real main on a simulated machine.
import server/scenarios { CommandResult, read_file, remove_file, run_command, write_file }

table Sheet        | header: Str {
  agreements       | "supplier,starts,ends,window_days"
  announcements    | "supplier,item,effective,price"
  lots             | "id,supplier,item,units,unit_cost,bought,store,arrived"
  sales            | "id,item,units,store,sold"
  transfers        | "id,item,units,from,to,shipped,arrived"
  customer_returns | "id,sale,units,store,returned"
  supplier_returns | "id,lot,units,store,shipped"
  counts           | "id,item,units,store,counted"
}

// The first line that each command prints.
const claims_header = "supplier,lot,item,cut,units,old_cost,new_price,amount"
const lots_header = "supplier,lot,amount"
const suppliers_header = "supplier,amount"
const stock_header = "supplier,lot,item,bought,location,name,units,unit_cost"
const counts_header = "id,item,store,counted,expected,units,missing,found,extra"

const revisions_header =
  "supplier,lot,cut,filed_units,revised_units,filed_amount,revised_amount,adjustment"

// The rows of each file, without its header.
data Books {
  agreements: List<Text> = ["Acme,2026-01-01,,90"],
  announcements: List<Text> = ["Acme,kettle,2026-03-01,19.00"],
  lots: List<Text>,
  sales: List<Text> = [],
  transfers: List<Text> = [],
  customer_returns: List<Text> = [],
  supplier_returns: List<Text> = [],
  counts: List<Text>? = none,
}

const ten_in_north = "L1,Acme,kettle,10,22.00,2026-02-01,North,2026-02-03"

const demo = embed "../demo/"

// The scene's machine has a copy of the folder demo/.
fn with_demo(scene: fn()) {
  with_machine(() => {
    for (name, contents) in demo { write_file("demo/{name}", contents) }
    scene()
  })
}

// The scene's machine has these records in the folder books/.
fn with_books(books: Books, scene: fn()) {
  with_machine(() => {
    write_sheet("books", :agreements, books.agreements)
    write_sheet("books", :announcements, books.announcements)
    write_sheet("books", :lots, books.lots)
    write_sheet("books", :sales, books.sales)
    write_sheet("books", :transfers, books.transfers)
    write_sheet("books", :customer_returns, books.customer_returns)
    write_sheet("books", :supplier_returns, books.supplier_returns)
    if books.counts is some(rows) { write_sheet("books", :counts, rows) }
    scene()
  })
}

fn with_machine(scene: fn()) {
  scenarios.run(main, autostart: false, () => {
    write_file("nothing_filed.csv", "{claims_header}\n")
    scene()
  })
}

fn write_sheet(folder: Str, sheet: Sheet, rows: [Text]) {
  write_file("{folder}/{sheet.name}.csv", "{sheet.header}\n" + rows.map(row => "{row}\n").join(""))
}

fn every_command(folder: Str) -> List<Text> {
  ["claims", "lots", "suppliers", "stock", "counts"].map(name => "{name} {folder}")
    + ["revise {folder} nothing_filed.csv"]
}

fn printed(lines: [Str]) -> CommandResult { CommandResult { stdout: lines.join("\n") + "\n" } }

fn warned(lines: [Str], warnings: [Str]) -> CommandResult {
  CommandResult {
    ..printed(lines),
    stderr: warnings.map(each => "pricedrop: warning: {each}\n").join(""),
  }
}

fn refused(exit_code: u8, message: Str) -> CommandResult {
  CommandResult { exit_code, stderr: "pricedrop: {message}\n" }
}

test "the demo's claims" with scenarios {
  with_demo(() => {
    expect run_command("claims demo --as-of 2026-04-01") == printed([
      claims_header,
      "Acme,L2,kettle,2026-03-10,100,20.00,18.00,200.00",
      "Acme,L2,kettle,2026-04-01,72,18.00,15.50,180.00",
      "Acme,L3,kettle,2026-04-01,50,17.00,15.50,75.00",
      "Bolt,L4,drill,2026-03-15,12,80.00,72.00,96.00",
    ])
    expect run_command("claims demo --as-of 2026-03-09") == printed([claims_header])
  })
}

test "a cut that's still to come earns nothing yet" with scenarios {
  with_demo(() => {
    write_sheet("demo", :agreements, ["Acme,2026-01-01,,9999999"])
    write_sheet("demo", :announcements, ["Acme,kettle,9999-01-01,1"])
    expect run_command("claims demo") == printed([claims_header])
    expect run_command("claims demo --as-of 9999-01-01").stdout.lines().size == 3
  })
}

test "a spreadsheet's own columns, order and spaces make no difference" with scenarios {
  with_demo(() => {
    expected = run_command("claims demo --as-of 2026-04-01")
    write_file(
      "demo/supplier_returns.csv",
      "\u{feff}lot, note, id, units, store, shipped\r\n L4 , dented, V1, 2, South , 2026-03-12\r\n",
    )
    expect run_command("claims demo --as-of 2026-04-01") == expected
  })
}

table BadSale | cells: Str            | message: Str {
  no_units    | "0,North,2026-02-01"  | "demo/sales.csv: units: must be at least 1, on line 2"
  no_store    | "1,,2026-02-01"       | "demo/sales.csv: store: can't be blank, on line 2"
  no_such_day | "1,North,2026-02-30"  | "demo/sales.csv: sold: must be a date, such as 2026-01-02, on line 2"
  oversold    | "41,North,2026-02-01" | "sale S1: North has only 40 of kettle left on 2026-02-01"
}

test "a bad row is named, and nothing is claimed" with scenarios {
  bad = each(BadSale.all)
  with_demo(() => {
    write_sheet("demo", :sales, ["S1,kettle,{bad.cells}", "S2,kettle,2,North,2026-03-11"])
    expect run_command("claims demo --as-of 2026-04-01") == refused(1, bad.message)
  })
}

test "a price isn't rounded to fit" with scenarios {
  with_demo(() => {
    write_sheet("demo", :announcements, ["Acme,kettle,2026-03-10,17.995"])
    expect run_command("claims demo") == refused(
      1,
      "demo/announcements.csv: price: must be a number with at most 2 decimal places, on line 2",
    )
  })
}

test "a missing file is an error" with scenarios {
  with_demo(() => {
    expect run_command("claims nowhere")
      == refused(2, "nowhere/agreements.csv: no such file or folder")
  })
}

test "no file is taken to be empty because it's missing" with scenarios {
  name = demo[each(0..demo.size)].0
  with_demo(() => {
    remove_file("demo/{name}")
    expect run_command("claims demo") == refused(2, "demo/{name}: no such file or folder")
  })
}

test "every command refuses records that contradict each other" with scenarios {
  command = each(every_command("demo"))
  with_demo(() => {
    sales = read_file("demo/sales.csv") else panic("the demo has sales")
    write_file("demo/sales.csv", sales + "S1,kettle,1,North,2026-02-01\n")
    expect run_command(command) == refused(1, "sale S1: it's listed twice")
  })
}

test "a negative window or price is refused" with scenarios {
  with_demo(() => {
    write_sheet("demo", :announcements, ["Acme,kettle,2026-03-10,-0.01"])
    expect run_command("claims demo")
      == refused(1, "demo/announcements.csv: price: can't be negative, on line 2")

    write_sheet("demo", :agreements, ["Acme,2026-01-01,,-1"])
    expect run_command("claims demo")
      == refused(1, "demo/agreements.csv: window_days: can't be negative, on line 2")
  })
}

test "a wrong option is an error" with scenarios {
  with_demo(() => {
    result = run_command("claims demo --as-of yesterday")
    expect result.exit_code == 2 and result.stdout == "" and result.stderr.contains("--as-of")
  })
}

// The simulated clock starts on the morning of 2027-03-01.
test "today's cut is claimed, and tomorrow's isn't" with scenarios {
  with_demo(() => {
    write_sheet("demo", :agreements, ["Bolt,2026-01-01,,999"])
    write_sheet("demo", :announcements, ["Bolt,drill,2027-03-01,79", "Bolt,drill,2027-03-02,78"])
    expect run_command("claims demo")
      == printed([claims_header, "Bolt,L4,drill,2027-03-01,12,80.00,79.00,12.00"])
  })
}

test "the demo's totals" with scenarios {
  with_demo(() => {
    expect run_command("lots demo --as-of 2026-04-01")
      == printed([lots_header, "Acme,L2,380.00", "Acme,L3,75.00", "Bolt,L4,96.00"])
    expect run_command("suppliers demo --as-of 2026-04-01")
      == printed([suppliers_header, "Acme,455.00", "Bolt,96.00"])
  })
}

test "the demo's stock at its first cut" with scenarios {
  with_demo(() => {
    expect run_command("stock demo --as-of 2026-03-10") == printed([
      stock_header,
      "Acme,L1,kettle,2026-01-05,transfer_truck,T1,10,20.00",
      "Acme,L2,kettle,2026-02-20,store,North,80,18.00",
      "Acme,L2,kettle,2026-02-20,transfer_truck,T1,20,18.00",
      "Acme,L3,kettle,2026-03-08,supplier_truck,L3,50,17.00",
      "Bolt,L4,drill,2026-03-01,store,South,14,80.00",
    ])
  })
}

test "printed claims can be filed, and are revised by a late report" with scenarios {
  with_demo(() => {
    write_file("filed.csv", run_command("claims demo --as-of 2026-04-01").stdout)
    expect run_command("revise demo filed.csv --as-of 2026-04-01") == printed([revisions_header])

    sales = read_file("demo/sales.csv") else panic("the demo has sales")
    write_file("demo/sales.csv", sales + "S5,kettle,15,North,2026-03-02\n")

    // The guard against formulas puts quotes around a row that has a minus sign.
    expect run_command("revise demo filed.csv --as-of 2026-04-01") == printed([
      revisions_header,
      `"Acme","L2","2026-03-10","100","95","200.00","190.00","-10.00"`,
      `"Acme","L2","2026-04-01","72","57","180.00","142.50","-37.50"`,
    ])
  })
}

test "a cut after a rise that wasn't announced is claimed" with scenarios {
  books = Books {
    announcements: ["Acme,kettle,2026-01-05,15.50", "Acme,kettle,2026-03-01,19.00"],
    lots: ["L1,Acme,kettle,100,22.00,2026-02-01,North,2026-02-03"],
  }

  with_books(books, () => {
    expect run_command("claims books --as-of 2026-03-31")
      == printed([claims_header, "Acme,L1,kettle,2026-03-01,100,22.00,19.00,300.00"])
  })
}

test "only a dearer lot that was bought since the last announcement shows a cut" with scenarios {
  books = Books {
    announcements: [
      "Acme,kettle,2026-01-05,15.50",
      "Acme,kettle,2026-02-01,19.00",
      "Acme,kettle,2026-03-01,19.00",
      "Acme,mug,2025-12-28,8.00",
      "Acme,mug,2026-02-01,8.50",
    ],
    lots: [
      "K1,Acme,kettle,10,22.00,2026-01-05,North,2026-01-07",
      "K2,Acme,kettle,4,20.00,2026-02-10,North,",
      "M1,Acme,mug,10,9.00,2025-12-20,North,2025-12-22",
      "M2,Acme,mug,10,8.50,2026-01-10,North,2026-01-12",
      "M3,Acme,mug,10,9.50,2026-02-01,North,2026-02-03",
    ],
  }

  with_books(books, () => {
    expect run_command("claims books --as-of 2026-03-31") == printed([
      claims_header,
      "Acme,K1,kettle,2026-02-01,10,22.00,19.00,30.00",
      "Acme,K2,kettle,2026-03-01,4,20.00,19.00,4.00",
    ])
  })
}

test "every command refuses a return of a lot that never reached the store" with scenarios {
  command = each(every_command("books"))
  as_of = each("2026-01-01", "2026-03-31")
  books = Books {
    lots: [ten_in_north, "L2,Bolt,kettle,10,21.00,2026-02-01,South,2026-02-03"],
    supplier_returns: ["V1,L1,10,South,2026-02-10"],
  }

  with_books(books, () => {
    expect run_command("{command} --as-of {as_of}")
      == refused(1, "supplier return V1: lot L1 couldn't have reached South by 2026-02-10")
  })
}

test "a lot can't go on by a truck that left before it came" with scenarios {
  books = Books {
    lots: [ten_in_north, "L2,Bolt,kettle,10,21.00,2026-02-01,East,2026-02-03"],
    transfers: [
      "T1,kettle,3,East,South,2026-02-04,2026-02-05",
      "T2,kettle,3,North,East,2026-02-04,2026-02-05",
    ],
    supplier_returns: ["V1,L1,2,South,2026-04-10"],
  }

  with_books(books, () => {
    expect run_command("claims books --as-of 2026-03-31")
      == refused(1, "supplier return V1: lot L1 couldn't have reached South by 2026-04-10")
  })
}

test "a lot can reach a store by truck and then with a customer" with scenarios {
  books = Books {
    lots: [ten_in_north, "L2,Bolt,kettle,10,21.00,2026-01-20,East,2026-01-22"],
    sales: ["S1,kettle,2,East,2026-02-05"],
    transfers: ["T1,kettle,3,North,East,2026-02-03,2026-02-05"],
    customer_returns: ["C1,S1,2,South,2026-02-10"],
    supplier_returns: ["V1,L1,2,South,2026-02-10"],
  }

  with_books(books, () => {
    expect run_command("claims books --as-of 2026-03-31")
      == printed([claims_header, "Acme,L1,kettle,2026-03-01,8,22.00,19.00,24.00"])
  })
}

// North's five kettles go to South, `back` of them return, and five go on to East.
fn there_and_back(back: Int) -> Books {
  Books {
    lots: ["L1,Acme,kettle,5,22.00,2026-02-01,North,2026-02-03"],
    transfers: [
      "T8,kettle,5,North,South,2026-02-10,2026-02-10",
      "T9,kettle,{back},South,North,2026-02-10,2026-02-10",
      "T10,kettle,5,North,East,2026-02-10,2026-02-10",
    ],
  }
}

test "goods can leave a store, come back and leave again in a day" with scenarios {
  with_books(there_and_back(5), () => {
    expect run_command("stock books --as-of 2026-03-31")
      == printed([stock_header, "Acme,L1,kettle,2026-02-01,store,East,5,19.00"])
  })
}

test "a store is short if too few of its goods come back" with scenarios {
  with_books(there_and_back(4), () => {
    expect run_command("stock books --as-of 2026-03-31")
      == refused(1, "transfer T8: North has only 0 of kettle left on 2026-02-10")
  })
}

test "a misspelt supplier gets a warning, and the others' claims are printed" with scenarios {
  books = Books {
    agreements: ["ACME,2026-01-01,,90", "Bolt,2026-01-01,,90"],
    announcements: ["Acme,kettle,2026-03-01,19.00", "Bolt,mug,2026-03-01,7.00"],
    lots: [ten_in_north, "L2,Bolt,mug,10,8.00,2026-02-01,North,2026-02-03"],
  }

  with_books(books, () => {
    expect run_command("claims books --as-of 2026-03-31") == warned(
      [claims_header, "Bolt,L2,mug,2026-03-01,10,8.00,7.00,10.00"],
      ["no lot is from the supplier ACME"],
    )
  })
}

// Which files name a supplier.
data Mentions { in_agreements: Bool, in_announcements: Bool, in_lots: Bool }

const spellings: List<Text> = ["ACME", "Acme", "Acme Ltd", "acme"]

test "every command warns once of each supplier that has no lot, in order of name" (
  mentions: [Mentions; 4],
) with scenarios {
  var books = Books { agreements: [], announcements: [], lots: [] }, warnings = ""
  for at, name in spellings {
    Mentions { in_agreements, in_announcements, in_lots } = mentions[at]
    if in_agreements { books.agreements.insert(0, "{name},2026-01-01,,90") }
    if in_announcements {
      for item in ["kettle", "never bought"] {
        books.announcements.insert(0, "{name},{item},2026-03-01,19")
      }
    }

    if in_lots {
      books.lots.push("L{at},{name},kettle,1,22,2026-02-01,North,")
    } else if in_agreements or in_announcements {
      warnings.add("pricedrop: warning: no lot is from the supplier {name}\n")
    }
  }

  with_books(books, () => {
    for command in every_command("books") {
      result = run_command("{command} --as-of 2026-02-15")
      expect (result.exit_code, result.stderr) == (0, warnings)
    }
  })
}

test "a command that fails gives no warning" with scenarios {
  with_books(Books { lots: [], sales: ["S1,kettle,1,North,2026-02-01"] }, () => {
    expect run_command("claims books")
      == refused(1, "sale S1: North has only 0 of kettle left on 2026-02-01")
  })
}

test "a warning is one line, whatever the name" with scenarios {
  books = Books { agreements: ["\"Acme\nLtd\",2026-01-01,,90"], lots: [ten_in_north] }
  with_books(books, () => {
    expect run_command("claims books").stderr
      == "pricedrop: warning: no lot is from the supplier Acme\\x0aLtd\n"
  })
}

table BadCount | row: Str                       | message: Str {
  same_id      | "K1,mug,8,South,2026-04-11"    | "count K1: it's listed twice"
  same_shelf   | "K2,kettle,8,North,2026-04-10" | "count K2: North has two counts of kettle on 2026-04-10"
  negative     | "K2,mug,-1,North,2026-04-10"   | "books/counts.csv: units: can't be negative, on line 3"
}

test "every command refuses a bad count, whatever the as-of day" with scenarios {
  (command, bad) = (each(every_command("books")), each(BadCount.all))
  books = Books { lots: [ten_in_north], counts: ["K1,kettle,8,North,2026-04-10", bad.row] }
  with_books(books, () => {
    expect run_command("{command} --as-of 2026-03-31") == refused(1, bad.message)
  })
}

test "counts that can't be read aren't taken to be absent" with scenarios {
  with_books(Books { lots: [ten_in_north] }, () => {
    write_file("books/counts.csv/north.csv", "")
    expect run_command("claims books") == refused(2, "books/counts.csv: it's a folder")
  })
}

const two_cuts: List<Text> = ["Acme,kettle,2026-02-15,20.00", "Acme,kettle,2026-03-01,19.00"]

test "missing units earn nothing after their count, which leaves out the trucks" with scenarios {
  books = Books {
    announcements: two_cuts,
    lots: [
      "L1,Acme,kettle,10,22.00,2026-01-10,North,2026-01-12",
      "L2,Acme,kettle,10,21.00,2026-02-01,North,2026-02-03",
    ],
    sales: ["S1,kettle,2,North,2026-02-15"],
    transfers: ["T1,kettle,4,North,South,2026-02-14,2026-02-18"],
    counts: ["K1,kettle,9,North,2026-02-15"],
  }

  with_books(books, () => {
    expect run_command("claims books --as-of 2026-03-31") == printed([
      claims_header,
      "Acme,L1,kettle,2026-02-15,10,22.00,20.00,20.00",
      "Acme,L1,kettle,2026-03-01,4,20.00,19.00,4.00",
      "Acme,L2,kettle,2026-02-15,10,21.00,20.00,10.00",
      "Acme,L2,kettle,2026-03-01,9,20.00,19.00,9.00",
    ])
  })
}

test "a late sale revises only the cuts before the next count" with scenarios {
  books = Books {
    announcements: two_cuts,
    lots: [ten_in_north],
    counts: ["K1,kettle,7,North,2026-02-20"],
  }

  with_books(books, () => {
    filed = run_command("claims books --as-of 2026-03-31")
    expect filed == printed([
      claims_header,
      "Acme,L1,kettle,2026-02-15,10,22.00,20.00,20.00",
      "Acme,L1,kettle,2026-03-01,7,20.00,19.00,7.00",
    ])

    write_file("filed.csv", filed.stdout)
    write_sheet("books", :sales, ["S1,kettle,3,North,2026-02-10"])
    expect run_command("revise books filed.csv --as-of 2026-03-31")
      == printed([revisions_header, `"Acme","L1","2026-02-15","10","7","20.00","14.00","-6.00"`])
  })
}

test "units are found only where they went missing, and claim the whole gap" with scenarios {
  books = Books {
    announcements: two_cuts,
    lots: [
      "L1,Acme,kettle,5,22.00,2026-01-10,North,2026-01-12",
      "L2,Acme,kettle,5,21.00,2026-02-01,North,2026-02-03",
    ],
    counts: [
      "K1,kettle,2,North,2026-02-10",
      "K2,kettle,3,South,2026-02-18",
      "K3,kettle,6,North,2026-02-20",
    ],
  }

  with_books(books, () => {
    expect run_command("claims books --as-of 2026-03-31") == printed([
      claims_header,
      "Acme,L1,kettle,2026-03-01,1,22.00,19.00,3.00",
      "Acme,L2,kettle,2026-02-15,2,21.00,20.00,2.00",
      "Acme,L2,kettle,2026-03-01,3,21.00,19.00,6.00",
      "Acme,L2,kettle,2026-03-01,2,20.00,19.00,2.00",
    ])
  })
}

test "opening stock moves, sells and returns, and is listed before the lots" with scenarios {
  books = Books {
    lots: [ten_in_north],
    sales: ["S1,kettle,3,North,2026-02-01", "S2,kettle,4,North,2026-02-12"],
    transfers: ["T1,kettle,3,North,South,2026-02-10,"],
    customer_returns: ["C1,S2,1,South,2026-02-20"],
    counts: ["K1,mug,2,East,2026-01-31", "K2,kettle,8,North,2026-01-31"],
  }

  with_books(books, () => {
    expect run_command("stock books --as-of 2026-03-31") == printed([
      stock_header,
      ",,kettle,,store,South,1,",
      ",,kettle,,transfer_truck,T1,3,",
      ",,mug,,store,East,2,",
      "Acme,L1,kettle,2026-02-01,store,North,8,19.00",
    ])
  })
}

test "finding goods never leaves more of a lot than was kept" with scenarios {
  books = Books {
    lots: [ten_in_north, "L2,Bolt,kettle,10,21.00,2026-02-02,North,2026-02-04"],
    sales: ["S1,kettle,2,North,2026-02-05"],
    supplier_returns: ["V1,L1,8,North,2026-02-10"],
    counts: ["K1,kettle,15,North,2026-02-08", "K2,kettle,10,North,2026-02-20"],
  }

  with_books(books, () => {
    expect run_command("stock books --as-of 2026-03-31") == printed([
      stock_header,
      "Acme,L1,kettle,2026-02-01,store,North,2,19.00",
      "Bolt,L2,kettle,2026-02-02,store,North,8,21.00",
    ])
  })
}

test "a count gives a lot no route to a store" with scenarios {
  books = Books {
    lots: [ten_in_north],
    supplier_returns: ["V1,L1,2,South,2026-02-10"],
    counts: ["K1,kettle,8,North,2026-02-08", "K2,kettle,2,South,2026-02-08"],
  }

  with_books(books, () => {
    expect run_command("claims books --as-of 2026-03-31")
      == refused(1, "supplier return V1: lot L1 couldn't have reached South by 2026-02-10")
  })
}

test "a store is short if too few are missing, whatever it counts that day" with scenarios {
  books = Books {
    lots: [ten_in_north],
    sales: ["S1,kettle,11,North,2026-02-12"],
    counts: ["K1,kettle,4,North,2026-02-10", "K2,kettle,5,North,2026-02-12"],
  }

  with_books(books, () => {
    expect run_command("claims books --as-of 2026-03-31")
      == refused(1, "sale S1: North has only 10 of kettle left on 2026-02-12")
  })
}

test "the counts before the as-of day are listed with what they changed" with scenarios {
  books = Books {
    lots: [ten_in_north],
    sales: ["S1,kettle,6,North,2026-02-12"],
    counts: [
      "K9,kettle,1,North,2026-03-31",
      "K3,kettle,7,North,2026-02-20",
      "K10,mug,0,South,2026-02-20",
      "K2,kettle,0,North,2026-02-12",
      "K4,kettle,4,North,2026-02-10",
    ],
  }

  with_books(books, () => {
    expect run_command("counts books --as-of 2026-03-31") == printed([
      counts_header,
      "K4,kettle,North,2026-02-10,10,4,6,0,0",
      "K2,kettle,North,2026-02-12,0,0,0,0,0",
      "K10,mug,South,2026-02-20,0,0,0,0,0",
      "K3,kettle,North,2026-02-20,0,7,0,4,3",
    ])
  })
}

test "books without counts list none, and are still refused for a shortage" with scenarios {
  with_books(Books { lots: [ten_in_north], sales: ["S1,kettle,11,North,2026-02-12"] }, () => {
    expect run_command("counts books --as-of 2026-02-12") == printed([counts_header])
    expect run_command("counts books --as-of 2026-02-13")
      == refused(1, "sale S1: North has only 10 of kettle left on 2026-02-12")
  })
}

const short_of_drills = Books {
  agreements: ["Acme,2026-01-01,,90", "Bolt,2026-01-01,,90"],
  announcements: ["Acme,kettle,2026-02-15,18.00", "Bolt,drill,2026-03-01,72.00"],
  lots: [
    "L1,Acme,kettle,10,20.00,2026-01-10,North,2026-01-12",
    "L2,Bolt,drill,20,80.00,2026-02-01,South,2026-02-03",
  ],
  sales: ["S1,kettle,4,North,2026-02-01", "S2,drill,100,South,2026-03-20"],
}

const kettle_claim = "Acme,L1,kettle,2026-02-15,6,20.00,18.00,12.00"
const drill_claim = "Bolt,L2,drill,2026-03-01,20,80.00,72.00,160.00"
const drill_warning = "skipped drill: sale S2: South has only 20 of drill left on 2026-03-20"

fn skipping(command: Str) -> CommandResult {
  run_command("{command} --as-of 2026-03-31 --skip-short")
}

test "a short item has no claims, but only once the day of its shortage is over" with scenarios {
  with_books(short_of_drills, () => {
    expect skipping("claims books") == warned([claims_header, kettle_claim], [drill_warning])
    expect run_command("claims books --as-of 2026-03-20 --skip-short")
      == printed([claims_header, kettle_claim, drill_claim])
  })
}

test "short items add nothing to a supplier's total" with scenarios {
  var books = copy short_of_drills
  books.announcements.push("Acme,toaster,2026-02-15,25.00")
  books.lots.push("L3,Acme,toaster,5,30.00,2026-01-20,North,2026-01-22")
  books.sales.push("S3,toaster,6,North,2026-02-20")
  with_books(books, () => {
    expect skipping("suppliers books") == warned(
      [suppliers_header, "Acme,12.00"],
      [drill_warning, "skipped toaster: sale S3: North has only 5 of toaster left on 2026-02-20"],
    )
  })
}

test "if every item is skipped, only the header is printed" with scenarios {
  var books = copy short_of_drills
  books.sales.push("S3,kettle,1,South,2026-03-25")
  with_books(books, () => {
    expect skipping("lots books") == warned(
      [lots_header],
      [drill_warning, "skipped kettle: sale S3: South has only 0 of kettle left on 2026-03-25"],
    )
  })
}

test "a short item has no stock and no counts, even in another store or on a truck" with scenarios {
  books = Books {
    ..short_of_drills,
    lots: short_of_drills.lots + ["L3,Bolt,drill,7,72.00,2026-03-28,North,"],
    counts: [
      "K1,drill,3,North,2026-01-05", "K2,kettle,5,North,2026-02-28", "K3,kettle,2,South,2026-02-28",
    ],
  }

  with_books(books, () => {
    expect skipping("stock books") == warned(
      [stock_header, ",,kettle,,store,South,2,", "Acme,L1,kettle,2026-01-10,store,North,5,18.00"],
      [drill_warning],
    )
    expect skipping("counts books") == warned(
      [
        counts_header,
        "K2,kettle,North,2026-02-28,6,5,1,0,0",
        "K3,kettle,South,2026-02-28,0,2,0,0,2",
      ],
      [drill_warning],
    )
  })
}

test "a sale of an item that was never bought holds up no revision" with scenarios {
  var books = copy short_of_drills
  books.announcements.push("Acme,kettle,2026-03-10,17.50")
  books.sales[1] = "S2,toaster,2,North,2026-03-05"
  with_books(books, () => {
    write_file("filed.csv", "{claims_header}\n{kettle_claim}\n{drill_claim}\n")
    expect skipping("revise books filed.csv") == warned(
      [revisions_header, "Acme,L1,2026-03-10,0,6,0.00,3.00,3.00"],
      ["skipped toaster: sale S2: North has only 0 of toaster left on 2026-03-05"],
    )
  })
}

test "what was filed for a short item isn't withdrawn" with scenarios {
  with_books(short_of_drills, () => {
    write_file("filed.csv", "{claims_header}\n{kettle_claim}\n{drill_claim}\n")
    expect skipping("revise books filed.csv") == warned([revisions_header], [drill_warning])
  })
}

test "every command refuses a shortage unless it's told to skip, and any other bad record even then"
    with scenarios {
  command = each(every_command("books"))
  with_books(short_of_drills, () => {
    expect run_command(command)
      == refused(1, "sale S2: South has only 20 of drill left on 2026-03-20")

    write_sheet("books", :sales, short_of_drills.sales + ["S2,drill,1,South,2026-03-22"])
    expect skipping(command) == refused(1, "sale S2: it's listed twice")
  })
}

test "every command gives each skipped item a line, by name and before unknown suppliers"
    with scenarios {
  command = each(every_command("books"))
  var books = copy short_of_drills
  books.agreements.push("ACME,2026-01-01,,90")
  books.sales.push("S3,\"big\nmug\",1,North,2026-03-25")
  with_books(books, () => {
    result = skipping(command)
    expect result.exit_code == 0
    expect result.stderr
      == warned(
        [],
        [
          `skipped big\x0amug: sale S3: North has only 0 of big\x0amug left on 2026-03-25`,
          drill_warning,
          "no lot is from the supplier ACME",
        ],
      ).stderr
  })
}

// North sends all of A back, which the books have in South. L1 came long after the only truck left.
const old_lots_shipped = Books {
  agreements: ["Acme,2026-01-01,,60"],
  announcements: ["Acme,kettle,2026-03-10,18.00"],
  lots: [
    "A,Acme,kettle,100,20.00,2025-10-01,North,2025-10-01",
    "B,Acme,kettle,100,20.00,2025-11-01,North,2025-11-01",
    "L1,Acme,kettle,100,20.00,2026-02-20,North,2026-02-23",
  ],
  sales: ["S1,kettle,100,North,2026-03-01"],
  transfers: ["T1,kettle,100,North,South,2025-12-01,2025-12-02"],
  supplier_returns: ["V1,A,100,North,2026-03-05"],
}

test "nothing is claimed in a store that its lot couldn't have reached" with scenarios {
  with_books(old_lots_shipped, () => {
    expect run_command("claims books --as-of 2026-03-31") == printed([claims_header])
    expect run_command("stock books --as-of 2026-03-31")
      == printed([stock_header, ",,kettle,,store,South,100,"])
  })
}

test "a customer can't bring back a lot that came after the sale" with scenarios {
  books = Books {
    ..old_lots_shipped,
    sales: ["S0,kettle,100,North,2025-12-01", "S1,kettle,100,North,2026-03-01"],
    transfers: [],
    customer_returns: ["C1,S0,100,North,2026-03-06"],
  }

  with_books(books, () => {
    expect run_command("stock books --as-of 2026-03-31")
      == printed([stock_header, ",,kettle,,store,North,100,"])
  })
}

// The truck leaves on the day that L1 arrives, and a day too soon for L2.
fn one_lot_in_time(arrived: Str) -> Books {
  Books {
    ..old_lots_shipped,
    lots: [
      "A,Acme,kettle,100,20.00,2025-10-01,North,2025-10-01",
      "B,Acme,kettle,40,20.00,2025-11-01,North,2025-11-01",
      "L1,Acme,kettle,60,20.00,2026-02-20,North,2026-02-23",
      "L2,Acme,kettle,40,20.00,2026-02-22,North,2026-02-24",
    ],
    sales: ["S1,kettle,40,North,2026-03-01"],
    transfers: ["T1,kettle,100,North,South,2026-02-23,{arrived}"],
  }
}

test "a store or a truck gets the swapped lots that could be there, and extra units for the rest"
    with scenarios {
  (arrived, place) = each(("2026-02-25", "store,South"), ("", "transfer_truck,T1"))
  with_books(one_lot_in_time(arrived), () => {
    expect run_command("stock books --as-of 2026-03-31") == printed([
      stock_header,
      ",,kettle,,{place},40,",
      "Acme,L1,kettle,2026-02-20,{place},60,18.00",
    ])
  })
}

test "a swap's extra units can be missing and found, and are no count's extra" with scenarios {
  books = Books {
    ..one_lot_in_time("2026-02-25"),
    counts: ["K1,kettle,30,South,2026-03-02", "K2,kettle,100,South,2026-03-07"],
  }

  with_books(books, () => {
    expect run_command("claims books --as-of 2026-03-31")
      == printed([claims_header, "Acme,L1,kettle,2026-03-10,60,20.00,18.00,120.00"])
    expect run_command("counts books --as-of 2026-03-31") == printed([
      counts_header,
      "K1,kettle,South,2026-03-02,100,30,70,0,0",
      "K2,kettle,South,2026-03-07,30,100,0,70,0",
    ])
  })
}

const filed_for_l1 = "{claims_header}\nAcme,L1,kettle,2026-03-10,100,20.00,18.00,200.00\n"

const l1_alone = Books {
  agreements: ["Acme,2026-01-01,,60"],
  announcements: ["Acme,kettle,2026-03-10,18.00"],
  lots: ["L1,Acme,kettle,100,20.00,2026-02-20,North,2026-02-23"],
}

test "a claim that was filed for a skipped item stands, even if its lot's item is now misspelt"
    with scenarios {
  books = Books {
    ..l1_alone,
    lots: ["L1,Acme,ketle,100,20.00,2026-02-20,North,2026-02-23"],
    sales: ["S1,kettle,40,North,2026-03-12"],
  }

  with_books(books, () => {
    write_file("filed.csv", filed_for_l1)
    expect skipping("revise books filed.csv") == warned(
      [revisions_header],
      ["skipped kettle: sale S1: North has only 0 of kettle left on 2026-03-12"],
    )
  })
}

test "a lot that was filed under a skipped item waits, even if its present item has claims"
    with scenarios {
  books = Books {
    ..l1_alone,
    announcements: l1_alone.announcements + ["Acme,toaster,2026-03-10,17.00"],
    lots: [
      "L1,Acme,toaster,100,20.00,2026-02-20,North,2026-02-23",
      "L2,Acme,toaster,10,20.00,2026-02-21,North,2026-02-23",
    ],
    transfers: ["T1,kettle,40,North,South,2026-03-12,2026-03-13"],
  }

  with_books(books, () => {
    write_file("filed.csv", filed_for_l1)
    expect skipping("revise books filed.csv") == warned(
      [revisions_header, "Acme,L2,2026-03-10,0,10,0.00,30.00,30.00"],
      ["skipped kettle: transfer T1: North has only 0 of kettle left on 2026-03-12"],
    )
  })
}

test "a filed claim stands if a return to the supplier makes its item short" with scenarios {
  books = Books {
    ..l1_alone,
    sales: ["S1,kettle,90,North,2026-03-01"],
    supplier_returns: ["V1,L1,50,North,2026-03-20"],
  }

  with_books(books, () => {
    write_file("filed.csv", filed_for_l1)
    expect skipping("revise books filed.csv") == warned(
      [revisions_header],
      ["skipped kettle: supplier return V1: North has only 10 of kettle left on 2026-03-20"],
    )
  })
}
