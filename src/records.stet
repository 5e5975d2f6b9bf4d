// Every sales registration and repair claim that has come in, whether or not it can be linked yet.
import bytes { Bytes }
import time
import ./serial { Serial }

pub data Sale { serial: Serial, sold: time.Date }

// One repair of one part. Two claims for the same visit are the same claim.
pub data Visit { serial: Serial, part: Text, failed: time.Date }

// Claims are numbered from 0 in the order that they were taken in, whatever their dates say. That's
// how a dismissed case tells which ones are additional.
pub data Receipt { number: Size, received: time.Date }

pub type Records {
  pub readonly sales: Set<Sale> = Set(),
  pub readonly claims: Map<Visit, Receipt> = Map(),
}
  claim every _, receipt in @claims { receipt.number < @claims.size }

pub Records is Bytes

pub fn Records.new() -> Records { Records {} }

// Returns false if the registration was already known.
pub fn Records.add_sale(edit self, sale: Sale) -> ignorable Bool {
  claim @sales.has(sale) and result == not (old @sales).has(sale)
  claim if not result { identical(self, old self) }
  claim every other: Sale {
    other == sale or @sales.has(other) == (old @sales).has(other)
  }

  @sales.add(sale)
}

// Returns false if the claim was already known. It then keeps its number and its earlier date.
pub fn Records.add_claim(edit self, visit: Visit, received: time.Date) -> ignorable Bool {
  claim @claims.has(visit) and result == not (old @claims).has(visit)
  claim every other: Visit {
    other == visit or @claims.get(other) == (old @claims).get(other)
  }

  claim @claims.size == old @claims.size + Int(result)
  claim if result { @claims.get(visit)?.number == old @claims.size }
  claim every known, receipt in old @claims { @claims.get(known)?.number == receipt.number }
  claim @claims.get(visit)?.received
    == if (old @claims).get(visit) is some(was) and was.received < received {
      was.received
    } else {
      received
    }

  if edit @claims.get(visit) is some(receipt) {
    if received < receipt.received { receipt.received = received }
    return false
  }

  @claims[visit] = Receipt { number: @claims.size, received }
  true
}
