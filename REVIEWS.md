# Reviews

## 2027-01-07, of f82fed1
Three bugs, and some gaps for the owner to decide.

### What I tried
- 6,000 random histories with every kind of record and many ties, against a model that I wrote to follow each unit by the rules in NOTES.md. Claims, stock, counts, revisions and skipped items all agreed.
- 3,000 days of same-day transfers in tangled loops. Each gave the right numbers of units, or named a store that was truly short.
- Odd prices, dates, numbers, names, headers and line endings; empty, doubled, cut and linked files; claims piped into `revise`; and lost output. Nothing panicked.
- Up to 830,000 records, with daily cuts, single-unit lots and recalls through warehouses.

I reached the library only through the command.

Unless it says otherwise, each case below starts from these rows, and headers alone in the other files. They give a claim of 200.00.

    agreements.csv     Acme,2026-01-01,,60
    announcements.csv  Acme,kettle,2026-03-10,18.00
    lots.csv           L1,Acme,kettle,100,20.00,2026-02-20,North,2026-02-23

### Bugs, worst first
**1. If counts.csv is a link that can't be followed, missing goods are claimed without a word.**
- Input: put the count `K1,kettle,60,North,2026-03-01` in another file, and make counts.csv a symbolic link to it. `claims` rightly gives 120.00, so save that. Then take the link's target away, as when an export is moved or its drive isn't mounted.
- Right answer: exit 2, naming counts.csv. The folder has a counts.csv, and README.md gives 2 for a file that can't be read. The same broken link as sales.csv gets that.
- What it did: `claims` gave 200.00, `revise` asked for 80.00 more on the 40 missing kettles, and `counts` listed nothing. Each exited with 0 and no warning.

**2. A recall takes minutes if the warehouse supplies both its own stores and other warehouses.**
- Input: run this in a folder whose files have only their headers, and then `pricedrop stock .`. It makes 468,156 records. Main delivers daily to 1,000 stores, and weekly by way of Hub and West to 1,000 others, which send the goods back after a year.

  ```python
  from datetime import date, timedelta
  day = lambda n: date(2025, 1, 1) + timedelta(n)
  lots, moves, back = (open(f"{f}.csv", "a") for f in ("lots", "transfers", "supplier_returns"))
  def move(units, a, b, d): print(f"{b}-{d},k,{units},{a},{b},{day(d)},{day(d + 1)}", file=moves)
  for d in range(0, 364, 7):
      print(f"L{d},Acme,k,8000,20,{day(d)},Main,{day(d)}", file=lots)
      move(1000, "Main", "Hub", d)
      move(1000, "Hub", "West", d + 1)
      for s in range(1000):
          for n in range(7): move(1, "Main", f"E{s}", d + n)
          move(1, "West", f"W{s}", d + 2)
          print(f"V{d}-{s},L{d},1,W{s},{day(380)}", file=back)
  ```
- Right answer: the stock list in seconds. README.md says that a million records take about 3, and that recalls and routes through a warehouse take seconds.
- What it did: it took 128 s, against 0.6 s without the returns. A similar chain without Hub took 26 s.

**3. With two short items, the refusal may not name the first.** This one is minor.
- Input: the sales `S1,drill,1,North,2026-03-01` and `S2,kettle,101,North,2026-03-20`, and `claims`.
- Right answer: a refusal of S1. NOTES.md says that the first bad record is named, and S1 is first by row, id, date and item.
- What it did: `sale S2: North has only 100 of kettle left on 2026-03-20`.

### For the owner to decide
These follow the rules as written, but can cost money. I saw each one, always with exit code 0.

Not warned of in README.md when I reviewed it:
- **With `--skip-short`, a lot under the wrong item can withdraw a good claim.** File the 200.00, add the sale `S1,kettle,40,North,2026-03-12`, and misspell L1's item as "ketle". `revise` says that kettle is skipped, and yet hands back its 200.00. NOTES.md does go by the lot's present item, but rule 5 and README.md promise that what was filed for a skipped item stands. Should a line also stand if its own item is skipped?
- **Such a lot can also inflate another item's claim.** Enter 20 Acme drills at 80.00 as kettles, and sell a drill. With `--skip-short`, drill is skipped and the kettle cut claims 1,240.00 on them.
- **A count can hide an arrival that was never entered.** Ship all 100 to South with `arrived` empty, and sell them there on 2026-03-01. That's refused. Add South's true count of 100 on 2026-02-28, and it's accepted: extra units are sold, and 200.00 is claimed on the same kettles, still on the truck. Should extra units at a store that's awaiting a truck get a warning?
- **Filed claims are taken on trust.** If the file is cut so that 200.00 reads as 20, `revise` asks for 180.00 again, though the line's own units and prices show 200.00. A line that's pasted twice hands back 200.00, and README.md has users merge that file by hand after a skip. Should these be refused?
- **Other slips pass in silence.** A count of 60 at "Nroth", or a sale of 40 dated 2062 for 2026, leaves 200.00 where 120.00 is due. A second lot from "ACME" earns nothing.
- **Some names are printed with an apostrophe in front,** such as the lot `'00123` and the barcode `'4006381333931`. `revise` reads them back, but a supplier's program may not match them.

Already named in README.md or NOTES.md:
- With `--skip-short`, a sale of 40 "ketle" leaves 200.00 where 120.00 is due. If claims are saved while kettle is skipped, a later revision asks for its 200.00 again.
- An announcement for "ketle" loses the whole claim, with no warning.
- Goods that are lost before a cut and counted after it are claimed: 200.00, with only 60 counted on the cut's day.
- A return to a supplier doesn't correct an earlier cut: the 200.00 stands even when it shows that all 100 had been sold.
- After a transfer of one unit, a mistyped return of all of L1 from the other store is accepted, and the claim vanishes.
- A file that's cut within its last number is accepted. A price cut from 18.00 to 1 claims 1,900.00, and a window cut from 60 to 6 claims nothing.

## 2027-01-07, second review, of 2a6a1af
Four more bugs, and more gaps for the owner. The code hasn't changed since the review above, so its three bugs are still open.

### What I tried
- Histories in which the records leave just one possible answer, worked out by hand and not by the rules in NOTES.md. That found bug 1.
- 90,000 random one-item histories, of which 26,687 weren't short. I shuffled their rows, dropped everything from a cut's day on, added counts that agree with the books, and split sales in two. None of that changed an answer that it shouldn't. Splitting a return to a supplier did: see the gaps.
- The library itself: from another project, from Python, and by generated tests in a scratch copy, with any records, any as-of day, and records and lines written to CSV and read back. The only panic was `totals_by_supplier` on made-up claims that add up past 2^63 cents, which no call returns.
- 60,000 odd names through `claims` and back into `revise`. Also spare columns, stray quotes, time zones, repeated options, closed streams, 100,000 warnings into a slow pipe, and a file that's removed during a run.
- Up to a million records, with chain-wide recalls, returns of serial-numbered units, daily cuts, and vans that call at 100 stores in a day.

Each case starts from the same three rows as above, which claim 200.00 on L1, unless it says otherwise.

### Bugs, worst first
**1. After a return to a supplier, we claim for goods that were sold, at a store that they couldn't have reached.**
- Input: add these rows, and run `claims`. A and B are far outside the window.

      lots.csv              A,Acme,kettle,100,20.00,2025-10-01,North,2025-10-01
                            B,Acme,kettle,100,20.00,2025-11-01,North,2025-11-01
      transfers.csv         T1,kettle,100,North,South,2025-12-01,2025-12-02
      sales.csv             S1,kettle,100,North,2026-03-01
      supplier_returns.csv  V1,A,100,North,2026-03-05

- Right answer: no claim, with B in South. All of A went back from North, and nothing ever came from South, so T1 carried B and S1 sold L1. No other history fits, and all of it is before the cut, so rule 2 allows nothing. README.md's warning is only about returns that come after a cut.
- What it did: it claimed 200.00, with exit 0 and no warning. `stock` lists all of L1 in South, though the only truck left 81 days before L1 was bought. Add `V2,L1,1,South,2026-03-20`, and the program itself says that L1 "couldn't have reached South".
- It also claims 200.00 if T1 is replaced by a sale on that day that's returned to North on 2026-03-06. And it can lose a claim: replace B with 100 at 18.00 that are bought and reach North on 2026-02-27, and move T1 to 2026-02-24, arriving the next day. T1 must have carried L1, so 200.00 is due, and nothing is claimed.
- This follows the swap rule in NOTES.md, so that rule and rule 2 can't both stand.

**2. No other project can use the library.**
- Input: make a project beside this one with `stet new caller tool`, and try to call `find_claims`, as README.md's "The library" says to.
- Right answer: there's a way to add it and call it. SPEC.md asks for "a library, with a small command that drives it", and the tickets speak of its callers.
- What it did: `stet add` of this folder says "The source has no `pricedrop.stet`". Given src/, it says "None of the source's modules is marked `pub module`, so nothing in it could be imported". An import by path is refused as `outside-package`, and `stet release src/claims.stet --lib python` says that it has no exports. A caller has to work inside this project or copy its source, and README.md doesn't say so.

**3. A plain recall from every store takes over a minute.** Unlike bug 2 of the last review, this has one warehouse and only direct deliveries.
- Input: run this in a folder whose files have only their headers, and then `pricedrop stock .`. It makes 1,000,200 records. Each store gets two units of each item, and sends back the one from the second lot.

  ```python
  lots, moves, back = (open(f"{f}.csv", "a") for f in ("lots", "transfers", "supplier_returns"))
  for i in range(100):
      for lot in "AB": print(f"{lot}{i},Acme,k{i},5000,20,2025-01-01,Main,2025-01-01", file=lots)
      for s in range(5000):
          print(f"T{i}-{s},k{i},2,Main,S{s},2025-01-03,2025-01-04", file=moves)
          print(f"V{i}-{s},B{i},1,S{s},2025-01-10", file=back)
  ```
- Right answer: the stock list in about 3 seconds, which is what README.md gives for a million records.
- What it did: it took 68 s, against 1.2 s without the returns. The same number of records took 32 s with 2,000 stores, and 16 s with 1,000.

**4. `revise` withdraws and files again a claim that hasn't changed, if a name starts with an apostrophe and a space.** This one is minor.
- Input: change L1's id to `' L1`, save `claims`, and give that to `revise` with the same records.
- Right answer: no revisions.
- What it did: it printed -200.00 for the lot "L1", and 200.00 for the lot " L1".

### For the owner to decide
I saw each of these, with exit code 0 and no warning. README.md warns of none of them.
- **One return earns differently in one row than in two.** Add 200 of A as in bug 1, and 100 at 18.00 that are bought on 2026-02-21 and arrive with L1. Sell 100 on 2026-02-25, ship 100 to South the next day, and send all of A back on 2026-03-01. As one row that claims 200.00, and as two rows of 100 it claims nothing.
- **Tidying the books hands money back.** File the 200.00, and then replace L1 with a newer lot, or replace the agreement with its renewal. `revise` withdraws the 200.00. Should a filed claim whose lot or agreement has gone get a warning?
- **A count that's too high makes sold goods earn.** Sell all 100 on 2026-03-01, and rightly nothing is claimed. Add a count of 600 for 100 on 2026-02-25, or a true count of 100 on the day before L1's arrival was booked, and 200.00 is claimed. A true count of 0 after the cut doesn't undo the second case. Should extra units get a warning, other than in opening stock?
- **A transfer that only the counts show loses its claim.** Count 0 in North and then 100 in South, both before the cut, and nothing is claimed.
- **Counts in a file named Counts.csv are ignored** where case matters, and so is a counts.csv that's deleted for a new export just as the command runs. With a count of 60, each gives 200.00 where 120.00 is due. Even the `counts` command doesn't say that it found no file.
- **Any price is believed.** A 0 in a price list claims the whole 2,000.00. A slip of 1.80 claims 1,820.00, even if 18.00 is announced the next day. `1.800` is read as 1.80, though NOTES.md says that a price with more than two places is refused, and in much of Europe it means 1800.
- **A spare column can swallow data.** If sales.csv has a `note` column, and two rows have a ditto mark (`"`) there, the second sale becomes part of the first one's note. If that header has no line ending, a sale that's added by `>>`, as in README.md, becomes part of the header. If the header of announcements.csv ends in a comma, the price `1,800` is read as 1.00.
- **An order that's canceled but left in lots.csv earns in full,** as if it were still on the truck, since its `arrived` is empty.
