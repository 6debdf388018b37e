# Reviews

## 2027-01-07, of f82fed1
Three bugs, and some gaps for the owner to decide.

### What I tried
- 6,000 random histories with every kind of record and many ties, against a model that I wrote to follow each unit by the rules in NOTES.md. Claims, stock, counts, revisions and skipped items all agreed.
- 3,000 days of same-day transfers in tangled loops. Each gave the right numbers of units, or named a store that was truly short.
- Odd prices, dates, numbers, names, headers and line endings; empty, doubled, cut and linked files; claims piped into `revise`; and lost output. Nothing panicked.
- Up to 830,000 records, with daily cuts, single-unit lots and recalls through warehouses.

I reached the library only through the command.

Unless it says otherwise, each case below starts from these rows, and headers alone in the other files. They give a claim of 200.00.

    agreements.csv     Acme,2026-01-01,,60
    announcements.csv  Acme,kettle,2026-03-10,18.00
    lots.csv           L1,Acme,kettle,100,20.00,2026-02-20,North,2026-02-23

### Bugs, worst first
**1. If counts.csv is a link that can't be followed, missing goods are claimed without a word.**
- Input: put the count `K1,kettle,60,North,2026-03-01` in another file, and make counts.csv a symbolic link to it. `claims` rightly gives 120.00, so save that. Then take the link's target away, as when an export is moved or its drive isn't mounted.
- Right answer: exit 2, naming counts.csv. The folder has a counts.csv, and README.md gives 2 for a file that can't be read. The same broken link as sales.csv gets that.
- What it did: `claims` gave 200.00, `revise` asked for 80.00 more on the 40 missing kettles, and `counts` listed nothing. Each exited with 0 and no warning.

**2. A recall takes minutes if the warehouse supplies both its own stores and other warehouses.**
- Input: run this in a folder whose files have only their headers, and then `pricedrop stock .`. It makes 468,156 records. Main delivers daily to 1,000 stores, and weekly by way of Hub and West to 1,000 others, which send the goods back after a year.

  ```python
  from datetime import date, timedelta
  day = lambda n: date(2025, 1, 1) + timedelta(n)
  lots, moves, back = (open(f"{f}.csv", "a") for f in ("lots", "transfers", "supplier_returns"))
  def move(units, a, b, d): print(f"{b}-{d},k,{units},{a},{b},{day(d)},{day(d + 1)}", file=moves)
  for d in range(0, 364, 7):
      print(f"L{d},Acme,k,8000,20,{day(d)},Main,{day(d)}", file=lots)
      move(1000, "Main", "Hub", d)
      move(1000, "Hub", "West", d + 1)
      for s in range(1000):
          for n in range(7): move(1, "Main", f"E{s}", d + n)
          move(1, "West", f"W{s}", d + 2)
          print(f"V{d}-{s},L{d},1,W{s},{day(380)}", file=back)
  ```
- Right answer: the stock list in seconds. README.md says that a million records take about 3, and that recalls and routes through a warehouse take seconds.
- What it did: it took 128 s, against 0.6 s without the returns. A similar chain without Hub took 26 s.

**3. With two short items, the refusal may not name the first.** This one is minor.
- Input: the sales `S1,drill,1,North,2026-03-01` and `S2,kettle,101,North,2026-03-20`, and `claims`.
- Right answer: a refusal of S1. NOTES.md says that the first bad record is named, and S1 is first by row, id, date and item.
- What it did: `sale S2: North has only 100 of kettle left on 2026-03-20`.

### For the owner to decide
These follow the rules as written, but can cost money. I saw each one, always with exit code 0.

Not warned of in README.md when I reviewed it:
- **With `--skip-short`, a lot under the wrong item can withdraw a good claim.** File the 200.00, add the sale `S1,kettle,40,North,2026-03-12`, and misspell L1's item as "ketle". `revise` says that kettle is skipped, and yet hands back its 200.00. NOTES.md does go by the lot's present item, but rule 5 and README.md promise that what was filed for a skipped item stands. Should a line also stand if its own item is skipped?
- **Such a lot can also inflate another item's claim.** Enter 20 Acme drills at 80.00 as kettles, and sell a drill. With `--skip-short`, drill is skipped and the kettle cut claims 1,240.00 on them.
- **A count can hide an arrival that was never entered.** Ship all 100 to South with `arrived` empty, and sell them there on 2026-03-01. That's refused. Add South's true count of 100 on 2026-02-28, and it's accepted: extra units are sold, and 200.00 is claimed on the same kettles, still on the truck. Should extra units at a store that's awaiting a truck get a warning?
- **Filed claims are taken on trust.** If the file is cut so that 200.00 reads as 20, `revise` asks for 180.00 again, though the line's own units and prices show 200.00. A line that's pasted twice hands back 200.00, and README.md has users merge that file by hand after a skip. Should these be refused?
- **Other slips pass in silence.** A count of 60 at "Nroth", or a sale of 40 dated 2062 for 2026, leaves 200.00 where 120.00 is due. A second lot from "ACME" earns nothing.
- **Some names are printed with an apostrophe in front,** such as the lot `'00123` and the barcode `'4006381333931`. `revise` reads them back, but a supplier's program may not match them.

Already named in README.md or NOTES.md:
- With `--skip-short`, a sale of 40 "ketle" leaves 200.00 where 120.00 is due. If claims are saved while kettle is skipped, a later revision asks for its 200.00 again.
- An announcement for "ketle" loses the whole claim, with no warning.
- Goods that are lost before a cut and counted after it are claimed: 200.00, with only 60 counted on the cut's day.
- A return to a supplier doesn't correct an earlier cut: the 200.00 stands even when it shows that all 100 had been sold.
- After a transfer of one unit, a mistyped return of all of L1 from the other store is accepted, and the claim vanishes.
- A file that's cut within its last number is accepted. A price cut from 18.00 to 1 claims 1,900.00, and a window cut from 60 to 6 claims nothing.
