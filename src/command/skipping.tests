// What `--skip-short` leaves out, and what it leaves standing.
import server/scenarios { CommandResult, run_command, write_file }
import ../main {
  Books, claims_header, counts_header, every_command, lots_header, printed, refused,
  revisions_header, stock_header, suppliers_header, warned, with_books, write_sheet,
}

const short_of_drills = Books {
  agreements: ["Acme,2026-01-01,,90", "Bolt,2026-01-01,,90"],
  announcements: ["Acme,kettle,2026-02-15,18.00", "Bolt,drill,2026-03-01,72.00"],
  lots: [
    "L1,Acme,kettle,10,20.00,2026-01-10,North,2026-01-12",
    "L2,Bolt,drill,20,80.00,2026-02-01,South,2026-02-03",
  ],
  sales: ["S1,kettle,4,North,2026-02-01", "S2,drill,100,South,2026-03-20"],
}

const kettle_claim = "Acme,L1,kettle,2026-02-15,6,20.00,18.00,12.00"
const drill_claim = "Bolt,L2,drill,2026-03-01,20,80.00,72.00,160.00"
const drill_warning = "skipped drill: sale S2: South has only 20 of drill left on 2026-03-20"

fn skipping(command: Str) -> CommandResult {
  run_command("{command} --as-of 2026-03-31 --skip-short")
}

test "a short item has no claims, but only once the day of its shortage is over" with scenarios {
  with_books(short_of_drills, () => {
    expect skipping("claims books") == warned([claims_header, kettle_claim], [drill_warning])
    expect run_command("claims books --as-of 2026-03-20 --skip-short")
      == printed([claims_header, kettle_claim, drill_claim])
  })
}

test "short items add nothing to a supplier's total" with scenarios {
  var books = copy short_of_drills
  books.announcements.push("Acme,toaster,2026-02-15,25.00")
  books.lots.push("L3,Acme,toaster,5,30.00,2026-01-20,North,2026-01-22")
  books.sales.push("S3,toaster,6,North,2026-02-20")
  with_books(books, () => {
    expect skipping("suppliers books") == warned(
      [suppliers_header, "Acme,12.00"],
      [drill_warning, "skipped toaster: sale S3: North has only 5 of toaster left on 2026-02-20"],
    )
  })
}

test "if every item is skipped, only the header is printed" with scenarios {
  var books = copy short_of_drills
  books.sales.push("S3,kettle,1,South,2026-03-25")
  with_books(books, () => {
    expect skipping("lots books") == warned(
      [lots_header],
      [drill_warning, "skipped kettle: sale S3: South has only 0 of kettle left on 2026-03-25"],
    )
  })
}

test "a short item has no stock and no counts, even in another store or on a truck" with scenarios {
  books = Books {
    ..short_of_drills,
    lots: short_of_drills.lots + ["L3,Bolt,drill,7,72.00,2026-03-28,North,"],
    counts: [
      "K1,drill,3,North,2026-01-05", "K2,kettle,5,North,2026-02-28", "K3,kettle,2,South,2026-02-28",
    ],
  }

  with_books(books, () => {
    expect skipping("stock books") == warned(
      [stock_header, ",,kettle,,store,South,2,", "Acme,L1,kettle,2026-01-10,store,North,5,18.00"],
      [drill_warning],
    )
    expect skipping("counts books") == warned(
      [
        counts_header,
        "K2,kettle,North,2026-02-28,6,5,1,0,0",
        "K3,kettle,South,2026-02-28,0,2,0,0,2",
      ],
      [drill_warning],
    )
  })
}

test "every command refuses a shortage unless it's told to skip, and any other bad record even then"
    with scenarios {
  command = each(every_command("books"))
  with_books(short_of_drills, () => {
    expect run_command(command)
      == refused(1, "sale S2: South has only 20 of drill left on 2026-03-20")

    write_sheet("books", :sales, short_of_drills.sales + ["S2,drill,1,South,2026-03-22"])
    expect skipping(command) == refused(1, "sale S2: it's listed twice")
  })
}

test "every command gives each skipped item a line, by name and before unknown suppliers"
    with scenarios {
  command = each(every_command("books"))
  var books = copy short_of_drills
  books.agreements.push("ACME,2026-01-01,,90")
  books.sales.push("S3,\"big\nmug\",1,North,2026-03-25")
  with_books(books, () => {
    result = skipping(command)
    expect result.exit_code == 0
    expect result.stderr
      == warned(
        [],
        [
          `skipped big\x0amug: sale S3: North has only 0 of big\x0amug left on 2026-03-25`,
          drill_warning,
          "no lot is from the supplier ACME",
        ],
      ).stderr
  })
}

test "a sale of an item that was never bought holds up no revision" with scenarios {
  var books = copy short_of_drills
  books.announcements.push("Acme,kettle,2026-03-10,17.50")
  books.sales[1] = "S2,toaster,2,North,2026-03-05"
  with_books(books, () => {
    write_file("filed.csv", "{claims_header}\n{kettle_claim}\n{drill_claim}\n")
    expect skipping("revise books filed.csv") == warned(
      [revisions_header, "Acme,L1,2026-03-10,0,6,0.00,3.00,3.00"],
      ["skipped toaster: sale S2: North has only 0 of toaster left on 2026-03-05"],
    )
  })
}

test "what was filed for a short item isn't withdrawn" with scenarios {
  with_books(short_of_drills, () => {
    write_file("filed.csv", "{claims_header}\n{kettle_claim}\n{drill_claim}\n")
    expect skipping("revise books filed.csv") == warned([revisions_header], [drill_warning])
  })
}

const filed_for_l1 = "{claims_header}\nAcme,L1,kettle,2026-03-10,100,20.00,18.00,200.00\n"

const l1_alone = Books {
  agreements: ["Acme,2026-01-01,,60"],
  announcements: ["Acme,kettle,2026-03-10,18.00"],
  lots: ["L1,Acme,kettle,100,20.00,2026-02-20,North,2026-02-23"],
}

test "a claim that was filed for a skipped item stands, even if its lot's item is now misspelt"
    with scenarios {
  books = Books {
    ..l1_alone,
    lots: ["L1,Acme,ketle,100,20.00,2026-02-20,North,2026-02-23"],
    sales: ["S1,kettle,40,North,2026-03-12"],
  }

  with_books(books, () => {
    write_file("filed.csv", filed_for_l1)
    expect skipping("revise books filed.csv") == warned(
      [revisions_header],
      ["skipped kettle: sale S1: North has only 0 of kettle left on 2026-03-12"],
    )
  })
}

test "a lot that was filed under a skipped item waits, even if its present item has claims"
    with scenarios {
  books = Books {
    ..l1_alone,
    announcements: l1_alone.announcements + ["Acme,toaster,2026-03-10,17.00"],
    lots: [
      "L1,Acme,toaster,100,20.00,2026-02-20,North,2026-02-23",
      "L2,Acme,toaster,10,20.00,2026-02-21,North,2026-02-23",
    ],
    transfers: ["T1,kettle,40,North,South,2026-03-12,2026-03-13"],
  }

  with_books(books, () => {
    write_file("filed.csv", filed_for_l1)
    expect skipping("revise books filed.csv") == warned(
      [revisions_header, "Acme,L2,2026-03-10,0,10,0.00,30.00,30.00"],
      ["skipped kettle: transfer T1: North has only 0 of kettle left on 2026-03-12"],
    )
  })
}

test "a filed claim stands if a return to the supplier makes its item short" with scenarios {
  books = Books {
    ..l1_alone,
    sales: ["S1,kettle,90,North,2026-03-01"],
    supplier_returns: ["V1,L1,50,North,2026-03-20"],
  }

  with_books(books, () => {
    write_file("filed.csv", filed_for_l1)
    expect skipping("revise books filed.csv") == warned(
      [revisions_header],
      ["skipped kettle: supplier return V1: North has only 10 of kettle left on 2026-03-20"],
    )
  })
}
