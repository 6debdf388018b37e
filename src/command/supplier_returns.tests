// Which returns to suppliers are refused, and what their swaps change.
import server/scenarios { run_command }
import ../main {
  Books, claims_header, counts_header, every_command, printed, refused, stock_header, ten_in_north,
  with_books,
}

test "every command refuses a return of a lot that never reached the store" with scenarios {
  command = each(every_command("books"))
  as_of = each("2026-01-01", "2026-03-31")
  books = Books {
    lots: [ten_in_north, "L2,Bolt,kettle,10,21.00,2026-02-01,South,2026-02-03"],
    supplier_returns: ["V1,L1,10,South,2026-02-10"],
  }

  with_books(books, () => {
    expect run_command("{command} --as-of {as_of}")
      == refused(1, "supplier return V1: lot L1 couldn't have reached South by 2026-02-10")
  })
}

test "a lot can't go on by a truck that left before it came" with scenarios {
  books = Books {
    lots: [ten_in_north, "L2,Bolt,kettle,10,21.00,2026-02-01,East,2026-02-03"],
    transfers: [
      "T1,kettle,3,East,South,2026-02-04,2026-02-05",
      "T2,kettle,3,North,East,2026-02-04,2026-02-05",
    ],
    supplier_returns: ["V1,L1,2,South,2026-04-10"],
  }

  with_books(books, () => {
    expect run_command("claims books --as-of 2026-03-31")
      == refused(1, "supplier return V1: lot L1 couldn't have reached South by 2026-04-10")
  })
}

test "a lot can reach a store by truck and then with a customer" with scenarios {
  books = Books {
    lots: [ten_in_north, "L2,Bolt,kettle,10,21.00,2026-01-20,East,2026-01-22"],
    sales: ["S1,kettle,2,East,2026-02-05"],
    transfers: ["T1,kettle,3,North,East,2026-02-03,2026-02-05"],
    customer_returns: ["C1,S1,2,South,2026-02-10"],
    supplier_returns: ["V1,L1,2,South,2026-02-10"],
  }

  with_books(books, () => {
    expect run_command("claims books --as-of 2026-03-31")
      == printed([claims_header, "Acme,L1,kettle,2026-03-01,8,22.00,19.00,24.00"])
  })
}

test "a count gives a lot no route to a store" with scenarios {
  books = Books {
    lots: [ten_in_north],
    supplier_returns: ["V1,L1,2,South,2026-02-10"],
    counts: ["K1,kettle,8,North,2026-02-08", "K2,kettle,2,South,2026-02-08"],
  }

  with_books(books, () => {
    expect run_command("claims books --as-of 2026-03-31")
      == refused(1, "supplier return V1: lot L1 couldn't have reached South by 2026-02-10")
  })
}

test "finding goods never leaves more of a lot than was kept" with scenarios {
  books = Books {
    lots: [ten_in_north, "L2,Bolt,kettle,10,21.00,2026-02-02,North,2026-02-04"],
    sales: ["S1,kettle,2,North,2026-02-05"],
    supplier_returns: ["V1,L1,8,North,2026-02-10"],
    counts: ["K1,kettle,15,North,2026-02-08", "K2,kettle,10,North,2026-02-20"],
  }

  with_books(books, () => {
    expect run_command("stock books --as-of 2026-03-31") == printed([
      stock_header,
      "Acme,L1,kettle,2026-02-01,store,North,2,19.00",
      "Bolt,L2,kettle,2026-02-02,store,North,8,21.00",
    ])
  })
}

// North sends all of A back, which the books have in South. L1 came long after the only truck left.
const old_lots_shipped = Books {
  agreements: ["Acme,2026-01-01,,60"],
  announcements: ["Acme,kettle,2026-03-10,18.00"],
  lots: [
    "A,Acme,kettle,100,20.00,2025-10-01,North,2025-10-01",
    "B,Acme,kettle,100,20.00,2025-11-01,North,2025-11-01",
    "L1,Acme,kettle,100,20.00,2026-02-20,North,2026-02-23",
  ],
  sales: ["S1,kettle,100,North,2026-03-01"],
  transfers: ["T1,kettle,100,North,South,2025-12-01,2025-12-02"],
  supplier_returns: ["V1,A,100,North,2026-03-05"],
}

test "nothing is claimed in a store that its lot couldn't have reached" with scenarios {
  with_books(old_lots_shipped, () => {
    expect run_command("claims books --as-of 2026-03-31") == printed([claims_header])
    expect run_command("stock books --as-of 2026-03-31")
      == printed([stock_header, ",,kettle,,store,South,100,"])
  })
}

test "a customer can't bring back a lot that came after the sale" with scenarios {
  books = Books {
    ..old_lots_shipped,
    sales: ["S0,kettle,100,North,2025-12-01", "S1,kettle,100,North,2026-03-01"],
    transfers: [],
    customer_returns: ["C1,S0,100,North,2026-03-06"],
  }

  with_books(books, () => {
    expect run_command("stock books --as-of 2026-03-31")
      == printed([stock_header, ",,kettle,,store,North,100,"])
  })
}

// The truck leaves on the day that L1 arrives, and a day too soon for L2.
fn one_lot_in_time(arrived: Str) -> Books {
  Books {
    ..old_lots_shipped,
    lots: [
      "A,Acme,kettle,100,20.00,2025-10-01,North,2025-10-01",
      "B,Acme,kettle,40,20.00,2025-11-01,North,2025-11-01",
      "L1,Acme,kettle,60,20.00,2026-02-20,North,2026-02-23",
      "L2,Acme,kettle,40,20.00,2026-02-22,North,2026-02-24",
    ],
    sales: ["S1,kettle,40,North,2026-03-01"],
    transfers: ["T1,kettle,100,North,South,2026-02-23,{arrived}"],
  }
}

test "a store or a truck gets the swapped lots that could be there, and extra units for the rest"
    with scenarios {
  (arrived, place) = each(("2026-02-25", "store,South"), ("", "transfer_truck,T1"))
  with_books(one_lot_in_time(arrived), () => {
    expect run_command("stock books --as-of 2026-03-31") == printed([
      stock_header,
      ",,kettle,,{place},40,",
      "Acme,L1,kettle,2026-02-20,{place},60,18.00",
    ])
  })
}

test "a swap's extra units can be missing and found, and are no count's extra" with scenarios {
  books = Books {
    ..one_lot_in_time("2026-02-25"),
    counts: ["K1,kettle,30,South,2026-03-02", "K2,kettle,100,South,2026-03-07"],
  }

  with_books(books, () => {
    expect run_command("claims books --as-of 2026-03-31")
      == printed([claims_header, "Acme,L1,kettle,2026-03-10,60,20.00,18.00,120.00"])
    expect run_command("counts books --as-of 2026-03-31") == printed([
      counts_header,
      "K1,kettle,South,2026-03-02,100,30,70,0,0",
      "K2,kettle,South,2026-03-07,30,100,0,70,0",
    ])
  })
}

test "a swap fills missing units first, then stores and trucks by name, then customers"
    with scenarios {
  books = Books {
    lots: [
      "A,Acme,kettle,4,22.00,2026-01-05,North,2026-01-05",
      "B,Acme,kettle,1,22.00,2026-01-06,North,2026-01-06",
      "C,Acme,kettle,1,22.00,2026-01-07,North,2026-01-07",
      "D,Acme,kettle,1,22.00,2026-01-08,North,2026-01-08",
      "E,Acme,kettle,1,22.00,2026-01-09,North,2026-01-09",
    ],
    sales: ["S1,kettle,1,North,2026-02-03"],
    transfers: [
      "T1,kettle,1,North,South,2026-02-01,2026-02-02",
      "T2,kettle,1,North,East,2026-02-01,2026-02-02", "T3,kettle,1,North,West,2026-02-01,",
    ],
    customer_returns: ["C1,S1,1,West,2026-02-20"],
    supplier_returns: ["V1,A,3,North,2026-02-10"],
    counts: ["K1,kettle,0,South,2026-02-05", "K2,kettle,1,South,2026-02-25"],
  }

  with_books(books, () => {
    expect run_command("stock books --as-of 2026-03-31") == printed([
      stock_header,
      "Acme,A,kettle,2026-01-05,transfer_truck,T3,1,19.00",
      "Acme,B,kettle,2026-01-06,store,South,1,19.00",
      "Acme,C,kettle,2026-01-07,store,East,1,19.00",
      "Acme,D,kettle,2026-01-08,store,West,1,19.00",
      "Acme,E,kettle,2026-01-09,store,North,1,19.00",
    ])
  })
}
