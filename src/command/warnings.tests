// The warnings about suppliers that no lot has.
import server/scenarios { run_command }
import ../main { Books, claims_header, every_command, refused, ten_in_north, warned, with_books }

test "a misspelt supplier gets a warning, and the others' claims are printed" with scenarios {
  books = Books {
    agreements: ["ACME,2026-01-01,,90", "Bolt,2026-01-01,,90"],
    announcements: ["Acme,kettle,2026-03-01,19.00", "Bolt,mug,2026-03-01,7.00"],
    lots: [ten_in_north, "L2,Bolt,mug,10,8.00,2026-02-01,North,2026-02-03"],
  }

  with_books(books, () => {
    expect run_command("claims books --as-of 2026-03-31") == warned(
      [claims_header, "Bolt,L2,mug,2026-03-01,10,8.00,7.00,10.00"],
      ["no lot is from the supplier ACME"],
    )
  })
}

// Which files name a supplier.
data Mentions { in_agreements: Bool, in_announcements: Bool, in_lots: Bool }

const spellings: List<Text> = ["ACME", "Acme", "Acme Ltd", "acme"]

test "every command warns once of each supplier that has no lot, in order of name" (
  mentions: [Mentions; 4],
) with scenarios {
  var books = Books { agreements: [], announcements: [], lots: [] }, warnings = ""
  for at, name in spellings {
    Mentions { in_agreements, in_announcements, in_lots } = mentions[at]
    if in_agreements { books.agreements.insert(0, "{name},2026-01-01,,90") }
    if in_announcements {
      for item in ["kettle", "never bought"] {
        books.announcements.insert(0, "{name},{item},2026-03-01,19")
      }
    }

    if in_lots {
      books.lots.push("L{at},{name},kettle,1,22,2026-02-01,North,")
    } else if in_agreements or in_announcements {
      warnings.add("pricedrop: warning: no lot is from the supplier {name}\n")
    }
  }

  with_books(books, () => {
    for command in every_command("books") {
      result = run_command("{command} --as-of 2026-02-15")
      expect (result.exit_code, result.stderr) == (0, warnings)
    }
  })
}

test "a command that fails gives no warning" with scenarios {
  with_books(Books { lots: [], sales: ["S1,kettle,1,North,2026-02-01"] }, () => {
    expect run_command("claims books")
      == refused(1, "sale S1: North has only 0 of kettle left on 2026-02-01")
  })
}

test "a warning is one line, whatever the name" with scenarios {
  books = Books { agreements: ["\"Acme\nLtd\",2026-01-01,,90"], lots: [ten_in_north] }
  with_books(books, () => {
    expect run_command("claims books").stderr
      == "pricedrop: warning: no lot is from the supplier Acme\\x0aLtd\n"
  })
}
