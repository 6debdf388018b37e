// How the command reads its options and files, and what it refuses.
import server/scenarios { read_file, remove_file, run_command, write_file }
import ../main {
  Books, claims_header, demo, every_command, printed, refused, ten_in_north, with_books, with_demo,
  write_sheet,
}

test "a wrong option is an error" with scenarios {
  with_demo(() => {
    result = run_command("claims demo --as-of yesterday")
    expect result.exit_code == 2 and result.stdout == "" and result.stderr.contains("--as-of")
  })
}

test "a spreadsheet's own columns, order and spaces make no difference" with scenarios {
  with_demo(() => {
    expected = run_command("claims demo --as-of 2026-04-01")
    write_file(
      "demo/supplier_returns.csv",
      "\u{feff}lot, note, id, units, store, shipped\r\n L4 , dented, V1, 2, South , 2026-03-12\r\n",
    )
    expect run_command("claims demo --as-of 2026-04-01") == expected
  })
}

test "a missing file is an error" with scenarios {
  with_demo(() => {
    expect run_command("claims nowhere")
      == refused(2, "nowhere/agreements.csv: no such file or folder")
  })
}

test "no file is taken to be empty because it's missing" with scenarios {
  name = demo[each(0..demo.size)].0
  with_demo(() => {
    remove_file("demo/{name}")
    expect run_command("claims demo") == refused(2, "demo/{name}: no such file or folder")
  })
}

test "counts that can't be read aren't taken to be absent" with scenarios {
  with_books(Books { lots: [ten_in_north] }, () => {
    write_file("books/counts.csv/north.csv", "")
    expect run_command("claims books") == refused(2, "books/counts.csv: it's a folder")
  })
}

table BadSale | cells: Str            | message: Str {
  no_units    | "0,North,2026-02-01"  | "demo/sales.csv: units: must be at least 1, on line 2"
  no_store    | "1,,2026-02-01"       | "demo/sales.csv: store: can't be blank, on line 2"
  no_such_day | "1,North,2026-02-30"  | "demo/sales.csv: sold: must be a date, such as 2026-01-02, on line 2"
  oversold    | "41,North,2026-02-01" | "sale S1: North has only 40 of kettle left on 2026-02-01"
}

test "a bad row is named, and nothing is claimed" with scenarios {
  bad = each(BadSale.all)
  with_demo(() => {
    write_sheet("demo", :sales, ["S1,kettle,{bad.cells}", "S2,kettle,2,North,2026-03-11"])
    expect run_command("claims demo --as-of 2026-04-01") == refused(1, bad.message)
  })
}

test "a price isn't rounded to fit" with scenarios {
  with_demo(() => {
    write_sheet("demo", :announcements, ["Acme,kettle,2026-03-10,17.995"])
    expect run_command("claims demo") == refused(
      1,
      "demo/announcements.csv: price: must be a number with at most 2 decimal places, on line 2",
    )
  })
}

test "a negative window or price is refused" with scenarios {
  with_demo(() => {
    write_sheet("demo", :announcements, ["Acme,kettle,2026-03-10,-0.01"])
    expect run_command("claims demo")
      == refused(1, "demo/announcements.csv: price: can't be negative, on line 2")

    write_sheet("demo", :agreements, ["Acme,2026-01-01,,-1"])
    expect run_command("claims demo")
      == refused(1, "demo/agreements.csv: window_days: can't be negative, on line 2")
  })
}

test "every command refuses records that contradict each other" with scenarios {
  command = each(every_command("demo"))
  with_demo(() => {
    sales = read_file("demo/sales.csv") else panic("the demo has sales")
    write_file("demo/sales.csv", sales + "S1,kettle,1,North,2026-02-01\n")
    expect run_command(command) == refused(1, "sale S1: it's listed twice")
  })
}

test "with two short items, the refusal needn't name the earlier shortage" with scenarios {
  books = Books {
    lots: [ten_in_north],
    sales: ["S1,drill,1,North,2026-03-01", "S2,kettle,11,North,2026-03-20"],
  }

  with_books(books, () => {
    expect run_command("claims books --as-of 2026-03-31")
      == refused(1, "sale S2: North has only 10 of kettle left on 2026-03-20")
  })
}

test "a filed claim is refused if its cut is after the as-of day" with scenarios {
  books = Books { lots: [ten_in_north] }
  with_books(books, () => {
    write_file("filed.csv", "{claims_header}\nAcme,L1,kettle,2026-03-01,10,22.00,19.00,30.00\n")
    expect run_command("revise books filed.csv --as-of 2026-02-28")
      == refused(1, "filed claim on L1: its cut is after 2026-02-28")
  })
}

test "no total is given without the sales" with scenarios {
  books = Books { lots: [ten_in_north] }
  with_books(books, () => {
    remove_file("books/sales.csv")
    expect run_command("suppliers books --as-of 2026-03-31")
      == refused(2, "books/sales.csv: no such file or folder")
  })
}

test "a price may have spare zeros, and a name keeps its leading ones" with scenarios {
  books = Books {
    announcements: ["Acme,kettle,2026-03-01,19.500"],
    lots: ["00123,Acme,kettle,10,22,2026-02-01,North,2026-02-03"],
  }

  with_books(books, () => {
    write_file(
      "books/sales.csv",
      "sold, note, id, store, item, units\r\n2026-02-10, dented, S1, North , kettle, 4\r\n",
    )
    expect run_command("claims books --as-of 2026-03-31") == printed([
      claims_header,
      `"Acme","'00123","kettle","2026-03-01","6","22.00","19.50","15.00"`,
    ])
  })
}
