// Which cuts the command claims.
import server/scenarios { run_command }
import ../main {
  Books, claims_header, lots_header, printed, ten_in_north, with_books, with_demo, write_sheet,
}

test "a cut that's still to come earns nothing yet" with scenarios {
  with_demo(() => {
    write_sheet("demo", :agreements, ["Acme,2026-01-01,,9999999"])
    write_sheet("demo", :announcements, ["Acme,kettle,9999-01-01,1"])
    expect run_command("claims demo") == printed([claims_header])
    expect run_command("claims demo --as-of 9999-01-01").stdout.lines().size == 3
  })
}

// The simulated clock starts on the morning of 2027-03-01.
test "today's cut is claimed, and tomorrow's isn't" with scenarios {
  with_demo(() => {
    write_sheet("demo", :agreements, ["Bolt,2026-01-01,,999"])
    write_sheet("demo", :announcements, ["Bolt,drill,2027-03-01,79", "Bolt,drill,2027-03-02,78"])
    expect run_command("claims demo")
      == printed([claims_header, "Bolt,L4,drill,2027-03-01,12,80.00,79.00,12.00"])
  })
}

test "a cut after a rise that wasn't announced is claimed" with scenarios {
  books = Books {
    announcements: ["Acme,kettle,2026-01-05,15.50", "Acme,kettle,2026-03-01,19.00"],
    lots: ["L1,Acme,kettle,100,22.00,2026-02-01,North,2026-02-03"],
  }

  with_books(books, () => {
    expect run_command("claims books --as-of 2026-03-31")
      == printed([claims_header, "Acme,L1,kettle,2026-03-01,100,22.00,19.00,300.00"])
  })
}

test "only a dearer lot that was bought since the last announcement shows a cut" with scenarios {
  books = Books {
    announcements: [
      "Acme,kettle,2026-01-05,15.50",
      "Acme,kettle,2026-02-01,19.00",
      "Acme,kettle,2026-03-01,19.00",
      "Acme,mug,2025-12-28,8.00",
      "Acme,mug,2026-02-01,8.50",
    ],
    lots: [
      "K1,Acme,kettle,10,22.00,2026-01-05,North,2026-01-07",
      "K2,Acme,kettle,4,20.00,2026-02-10,North,",
      "M1,Acme,mug,10,9.00,2025-12-20,North,2025-12-22",
      "M2,Acme,mug,10,8.50,2026-01-10,North,2026-01-12",
      "M3,Acme,mug,10,9.50,2026-02-01,North,2026-02-03",
    ],
  }

  with_books(books, () => {
    expect run_command("claims books --as-of 2026-03-31") == printed([
      claims_header,
      "Acme,K1,kettle,2026-02-01,10,22.00,19.00,30.00",
      "Acme,K2,kettle,2026-03-01,4,20.00,19.00,4.00",
    ])
  })
}

test "the last days of a window and of an agreement count, and the days after them don't"
    with scenarios {
  books = Books {
    agreements: ["Acme,2026-01-01,2026-03-10,30"],
    announcements: [
      "Acme,kettle,2026-03-01,19.00", "Acme,kettle,2026-03-10,18.00",
      "Acme,kettle,2026-03-11,17.00",
    ],
    lots: [
      "L1,Acme,kettle,10,20.00,2026-01-29,North,2026-01-29",
      "L2,Acme,kettle,10,20.00,2026-01-30,North,2026-01-30",
      "L3,Acme,kettle,10,19.00,2026-02-20,North,2026-02-20",
      "L4,Acme,kettle,10,20.50,2026-02-25,North,2026-02-25",
      "L5,Acme,kettle,10,21.00,2026-03-01,North,2026-03-01",
    ],
    sales: ["S1,kettle,12,North,2026-02-28", "S2,kettle,20,North,2026-03-10"],
  }

  with_books(books, () => {
    expect run_command("lots books --as-of 2026-03-31")
      == printed([lots_header, "Acme,L2,8.00", "Acme,L3,10.00", "Acme,L4,25.00", "Acme,L5,30.00"])
  })
}

test "units that come back on a cut's day miss it, and claim the whole gap at the next"
    with scenarios {
  books = Books {
    announcements: ["Acme,kettle,2026-02-15,20.00", "Acme,kettle,2026-03-01,19.00"],
    lots: [ten_in_north],
    sales: ["S1,kettle,3,North,2026-02-10", "S2,kettle,1,North,2026-02-20"],
    customer_returns: ["C1,S1,2,South,2026-02-15", "C2,S2,1,North,2026-02-21"],
  }

  with_books(books, () => {
    expect run_command("claims books --as-of 2026-03-31") == printed([
      claims_header,
      "Acme,L1,kettle,2026-02-15,7,22.00,20.00,14.00",
      "Acme,L1,kettle,2026-03-01,2,22.00,19.00,6.00",
      "Acme,L1,kettle,2026-03-01,7,20.00,19.00,7.00",
    ])
  })
}
