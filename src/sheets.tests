import ./claims { Claim }
import ./records { Name }
import ./samples { claim_on }

test "claims read back as they were written, whatever their names" {
  name: Name = each(
    "007",
    "=1+1",
    "'007",
    "Smith, \"Jr\"",
    "true",
    "Łódź",
    "two\nlines",
    "12345678901234567890",
  )
  claims = [
    claim_on(name, 10, 3, supplier: name),
    Claim { ..claim_on("L1", 10, 1), units: Int.max_value() },
  ]
  expect read_rows<Claim>(write_rows(claims)) == claims
}

test "the last row needs no line ending" {
  claims = [claim_on("L1", 10, 3)]
  expect read_rows<Claim>(write_rows(claims).trim_end()) == claims
}

test "a name can't run as a formula" {
  expect write_rows([claim_on("=1+1", 10, 3)]).contains("'=1+1")
}
