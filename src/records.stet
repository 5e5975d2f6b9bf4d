// Every sales registration and repair claim that has come in, whether or not it can be linked yet.
import bytes { Bytes }
import time
import ./serial { Serial }

pub data Sale { serial: Serial, sold: time.Date }

// One repair of one part. Two claims for the same visit are the same claim.
pub data Visit { serial: Serial, part: Text, failed: time.Date }

// Claims are numbered from 0 in the order that they were taken in, whatever their dates say. That's
// how a dismissed case tells which ones are additional.
pub data Receipt { number: Size, received: time.Date }

// `joined` counts the claims that a merge has made one with another. Their numbers aren't used
// again.
pub type Records {
  pub readonly sales: Set<Sale> = Set(),
  pub readonly claims: Map<Visit, Receipt> = Map(),
  pub readonly joined: Size = 0,
}
  claim every _, receipt in @claims { receipt.number < @claims.size + @joined }

pub Records is Bytes

pub fn Records.new() -> Records { Records {} }

// The number that the next new claim will get.
pub fn Records.next_number(self) -> Int { @claims.size + @joined }

// Returns false if the registration was already known.
pub fn Records.add_sale(edit self, sale: Sale) -> ignorable Bool {
  claim @sales.has(sale) and result == not (old @sales).has(sale)
  claim if not result { identical(self, old self) }
  claim every other: Sale {
    other == sale or @sales.has(other) == (old @sales).has(other)
  }

  @sales.add(sale)
}

// Returns false if the claim was already known. It then keeps its number and its earlier date.
pub fn Records.add_claim(edit self, visit: Visit, received: time.Date) -> ignorable Bool {
  claim @claims.has(visit) and result == not (old @claims).has(visit)
  claim every other: Visit {
    other == visit or @claims.get(other) == (old @claims).get(other)
  }

  claim @next_number() == (old self).next_number() + Int(result)
  claim if result { @claims.get(visit)?.number == (old self).next_number() }
  claim every known, receipt in old @claims { @claims.get(known)?.number == receipt.number }
  claim @claims.get(visit)?.received
    == if (old @claims).get(visit) is some(was) and was.received < received {
      was.received
    } else {
      received
    }

  if edit @claims.get(visit) is some(receipt) {
    if received < receipt.received { receipt.received = received }
    return false
  }

  @claims[visit] = Receipt { number: @next_number(), received }
  true
}

spec fn Visit.after_merge(self, name: Str, part: Str) -> Visit {
  if @part == name { Visit { ..self, part } } else { self }
}

// No claim is lost, or comes to look later than it was. None is made up, and nor is its number or
// its date.
pub spec fn Records.is_merged_from(self, before: Records, name: Str, part: Str) -> Bool {
  (every visit, was in before.claims {
    @claims.get(visit.after_merge(name, part)) is some(receipt)
      and receipt.number <= was.number
      and receipt.received <= was.received
  })
    and every visit, receipt in @claims {
      (any known, was in before.claims {
        known.after_merge(name, part) == visit and was.number == receipt.number
      })
        and any known, was in before.claims {
          known.after_merge(name, part) == visit and was.received == receipt.received
        }
    }
}

// Files the claims for `name` under `part`. Two for the same visit become one, as if the later had
// been sent again.
pub fn Records.merge(edit self, name: Str, part: Str) {
  claim identical(@sales, old @sales) and @next_number() == (old self).next_number()
  claim @is_merged_from(old self, name, part)

  var claims = Map<Visit, Receipt>()
  for visit, receipt in @claims {
    filed = if visit.part == name { Visit { ..visit, part } } else { visit }
    known = claims.get(filed) else receipt
    claims[filed] = Receipt {
      number: min(known.number, receipt.number),
      received: if receipt.received < known.received { receipt.received } else { known.received },
    }
  }

  @joined += @claims.size - claims.size
  @claims = claims
}
