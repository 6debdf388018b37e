// Goods that move between stores within a day.
import server/scenarios { run_command }
import ../main { Books, printed, refused, stock_header, ten_in_north, with_books }

// North's five kettles go to South, `back` of them return, and five go on to East.
fn there_and_back(back: Int) -> Books {
  Books {
    lots: ["L1,Acme,kettle,5,22.00,2026-02-01,North,2026-02-03"],
    transfers: [
      "T8,kettle,5,North,South,2026-02-10,2026-02-10",
      "T9,kettle,{back},South,North,2026-02-10,2026-02-10",
      "T10,kettle,5,North,East,2026-02-10,2026-02-10",
    ],
  }
}

test "goods can leave a store, come back and leave again in a day" with scenarios {
  with_books(there_and_back(5), () => {
    expect run_command("stock books --as-of 2026-03-31")
      == printed([stock_header, "Acme,L1,kettle,2026-02-01,store,East,5,19.00"])
  })
}

test "a store is short if too few of its goods come back" with scenarios {
  with_books(there_and_back(4), () => {
    expect run_command("stock books --as-of 2026-03-31")
      == refused(1, "transfer T8: North has only 0 of kettle left on 2026-02-10")
  })
}

test "a round trip that's larger than the stock moves only what doesn't come back" with scenarios {
  books = Books {
    lots: [ten_in_north],
    transfers: [
      "T1,kettle,50,North,South,2026-02-10,2026-02-10",
      "T2,kettle,47,South,North,2026-02-10,2026-02-10",
      "T3,kettle,2,South,East,2026-02-10,2026-02-10",
    ],
  }

  with_books(books, () => {
    expect run_command("stock books --as-of 2026-03-31") == printed([
      stock_header,
      "Acme,L1,kettle,2026-02-01,store,East,2,19.00",
      "Acme,L1,kettle,2026-02-01,store,North,7,19.00",
      "Acme,L1,kettle,2026-02-01,store,South,1,19.00",
    ])
  })
}
