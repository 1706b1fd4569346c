// A named roll as its file holds it: all that the table said, and where the cloth was cut.
import bytes { Bytes }
import crc { crc32 }
import ./cloth { Flaw, Position }
import ./grades { Grade }
import ./ledger { Ledger }
import ./roll { Machine, Roll }

// The cuts are saved and not planned again, so that not even a new planner can move them.
data Record is Bytes {
  machine: Machine,
  grades: List<Grade>,
  flaws: List<Flaw>,
  stubs: List<Stub>,
  traveled: Position,
  has_ended: Bool,
}

// What the ledger needs to issue a ticket again.
data Stub { to: Position, is_regraded: Bool }

const checksum_size = 4

pub fn encode_roll(roll: Roll) -> List<u8> {
  var contents = bytes.encode(record_of(roll))
  contents.put_be32(crc32(0, contents))
  contents
}

// Returns none if the contents are damaged.
pub fn decode_roll(contents: [u8]) -> Roll? {
  size = contents.size - checksum_size
  checksum = try contents.be32(size)
  if checksum != crc32(0, contents[..size]) { return none }
  roll_of(try bytes.try_decode<Record>(contents[..size]))
}

fn record_of(roll: Roll) -> Record {
  Record {
    machine: roll.machine,
    grades: roll.ledger.grades,
    flaws: roll.ledger.flaws,
    stubs: roll.ledger.tickets.map(ticket => Stub {
      to: ticket.to,
      is_regraded: ticket.is_regraded,
    }),
    traveled: roll.traveled,
    has_ended: roll.has_ended,
  }
}

fn roll_of(record: Record) -> Roll? {
  var ledger = Ledger(record.grades, record.flaws)
  for stub in record.stubs {
    if stub.to <= ledger.ticketed_to { return none }
    _ = ledger.issue(stub.to, stub.is_regraded)
  }

  Roll.restore(record.machine, ledger, record.traveled, record.has_ended)
}
