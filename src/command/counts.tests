// What counts do to claims and stock, and how they are listed.
import server/scenarios { run_command, write_file }
import ../main {
  Books, claims_header, counts_header, every_command, printed, refused, revisions_header,
  stock_header, ten_in_north, with_books, write_sheet,
}

const two_cuts: List<Text> = ["Acme,kettle,2026-02-15,20.00", "Acme,kettle,2026-03-01,19.00"]

test "missing units earn nothing after their count, which leaves out the trucks" with scenarios {
  books = Books {
    announcements: two_cuts,
    lots: [
      "L1,Acme,kettle,10,22.00,2026-01-10,North,2026-01-12",
      "L2,Acme,kettle,10,21.00,2026-02-01,North,2026-02-03",
    ],
    sales: ["S1,kettle,2,North,2026-02-15"],
    transfers: ["T1,kettle,4,North,South,2026-02-14,2026-02-18"],
    counts: ["K1,kettle,9,North,2026-02-15"],
  }

  with_books(books, () => {
    expect run_command("claims books --as-of 2026-03-31") == printed([
      claims_header,
      "Acme,L1,kettle,2026-02-15,10,22.00,20.00,20.00",
      "Acme,L1,kettle,2026-03-01,4,20.00,19.00,4.00",
      "Acme,L2,kettle,2026-02-15,10,21.00,20.00,10.00",
      "Acme,L2,kettle,2026-03-01,9,20.00,19.00,9.00",
    ])
  })
}

test "a late sale revises only the cuts before the next count" with scenarios {
  books = Books {
    announcements: two_cuts,
    lots: [ten_in_north],
    counts: ["K1,kettle,7,North,2026-02-20"],
  }

  with_books(books, () => {
    filed = run_command("claims books --as-of 2026-03-31")
    expect filed == printed([
      claims_header,
      "Acme,L1,kettle,2026-02-15,10,22.00,20.00,20.00",
      "Acme,L1,kettle,2026-03-01,7,20.00,19.00,7.00",
    ])

    write_file("filed.csv", filed.stdout)
    write_sheet("books", :sales, ["S1,kettle,3,North,2026-02-10"])
    expect run_command("revise books filed.csv --as-of 2026-03-31")
      == printed([revisions_header, `"Acme","L1","2026-02-15","10","7","20.00","14.00","-6.00"`])
  })
}

test "units are found only where they went missing, and claim the whole gap" with scenarios {
  books = Books {
    announcements: two_cuts,
    lots: [
      "L1,Acme,kettle,5,22.00,2026-01-10,North,2026-01-12",
      "L2,Acme,kettle,5,21.00,2026-02-01,North,2026-02-03",
    ],
    counts: [
      "K1,kettle,2,North,2026-02-10",
      "K2,kettle,3,South,2026-02-18",
      "K3,kettle,6,North,2026-02-20",
    ],
  }

  with_books(books, () => {
    expect run_command("claims books --as-of 2026-03-31") == printed([
      claims_header,
      "Acme,L1,kettle,2026-03-01,1,22.00,19.00,3.00",
      "Acme,L2,kettle,2026-02-15,2,21.00,20.00,2.00",
      "Acme,L2,kettle,2026-03-01,3,21.00,19.00,6.00",
      "Acme,L2,kettle,2026-03-01,2,20.00,19.00,2.00",
    ])
  })
}

test "opening stock moves, sells and returns, and is listed before the lots" with scenarios {
  books = Books {
    lots: [ten_in_north],
    sales: ["S1,kettle,3,North,2026-02-01", "S2,kettle,4,North,2026-02-12"],
    transfers: ["T1,kettle,3,North,South,2026-02-10,"],
    customer_returns: ["C1,S2,1,South,2026-02-20"],
    counts: ["K1,mug,2,East,2026-01-31", "K2,kettle,8,North,2026-01-31"],
  }

  with_books(books, () => {
    expect run_command("stock books --as-of 2026-03-31") == printed([
      stock_header,
      ",,kettle,,store,South,1,",
      ",,kettle,,transfer_truck,T1,3,",
      ",,mug,,store,East,2,",
      "Acme,L1,kettle,2026-02-01,store,North,8,19.00",
    ])
  })
}

test "a store is short if too few are missing, whatever it counts that day" with scenarios {
  books = Books {
    lots: [ten_in_north],
    sales: ["S1,kettle,11,North,2026-02-12"],
    counts: ["K1,kettle,4,North,2026-02-10", "K2,kettle,5,North,2026-02-12"],
  }

  with_books(books, () => {
    expect run_command("claims books --as-of 2026-03-31")
      == refused(1, "sale S1: North has only 10 of kettle left on 2026-02-12")
  })
}

test "the counts before the as-of day are listed with what they changed" with scenarios {
  books = Books {
    lots: [ten_in_north],
    sales: ["S1,kettle,6,North,2026-02-12"],
    counts: [
      "K9,kettle,1,North,2026-03-31",
      "K3,kettle,7,North,2026-02-20",
      "K10,mug,0,South,2026-02-20",
      "K2,kettle,0,North,2026-02-12",
      "K4,kettle,4,North,2026-02-10",
    ],
  }

  with_books(books, () => {
    expect run_command("counts books --as-of 2026-03-31") == printed([
      counts_header,
      "K4,kettle,North,2026-02-10,10,4,6,0,0",
      "K2,kettle,North,2026-02-12,0,0,0,0,0",
      "K10,mug,South,2026-02-20,0,0,0,0,0",
      "K3,kettle,North,2026-02-20,0,7,0,4,3",
    ])
  })
}

test "books without counts list none, and are still refused for a shortage" with scenarios {
  with_books(Books { lots: [ten_in_north], sales: ["S1,kettle,11,North,2026-02-12"] }, () => {
    expect run_command("counts books --as-of 2026-02-12") == printed([counts_header])
    expect run_command("counts books --as-of 2026-02-13")
      == refused(1, "sale S1: North has only 10 of kettle left on 2026-02-12")
  })
}

table BadCount | row: Str                       | message: Str {
  same_id      | "K1,mug,8,South,2026-04-11"    | "count K1: it's listed twice"
  same_shelf   | "K2,kettle,8,North,2026-04-10" | "count K2: North has two counts of kettle on 2026-04-10"
  negative     | "K2,mug,-1,North,2026-04-10"   | "books/counts.csv: units: can't be negative, on line 3"
}

test "every command refuses a bad count, whatever the as-of day" with scenarios {
  (command, bad) = (each(every_command("books")), each(BadCount.all))
  books = Books { lots: [ten_in_north], counts: ["K1,kettle,8,North,2026-04-10", bad.row] }
  with_books(books, () => {
    expect run_command("{command} --as-of 2026-03-31") == refused(1, bad.message)
  })
}
