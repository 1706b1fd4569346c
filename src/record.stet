// A named roll as its file holds it: all that the table said, and where the cloth was cut.
import bytes { Bytes }
import crc { crc32 }
import ./cloth { Flaw, Position }
import ./grades { Grade }
import ./ledger { Ledger, Ticket }
import ./roll { Machine, Roll }

// The cuts are saved and not planned again, so that not even a new planner can move them.
data Record is Bytes {
  machine: Machine,
  grades: List<Grade>,
  flaws: List<Flaw>,
  stubs: List<Stub>,
  traveled: Position,
  has_ended: Bool,
}

// What the ledger needs to issue a ticket again.
data Stub { to: Position, is_regraded: Bool }

const checksum_size = 4

pub fn encode_roll(roll: Roll) -> List<u8> {
  var contents = bytes.encode(record_of(roll))
  contents.put_be32(crc32(0, contents))
  contents
}

// Returns none if the contents are damaged.
pub fn decode_roll(contents: [u8]) -> Roll? {
  size = contents.size - checksum_size
  checksum = try contents.be32(size)
  if checksum != crc32(0, contents[..size]) { return none }
  roll_of(try bytes.try_decode<Record>(contents[..size]))
}

pub proof fn reads_back(roll: Roll) {
  claim decode_roll(encode_roll(roll)) is some(again) and is_record_of(record_of(roll), again)
}

fn record_of(roll: Roll) -> Record {
  claim is_record_of(result, roll)

  Record {
    machine: roll.machine,
    grades: roll.ledger.grades,
    flaws: roll.ledger.flaws,
    stubs: roll.ledger.tickets.map(ticket => Stub {
      to: ticket.to,
      is_regraded: ticket.is_regraded,
    }),
    traveled: roll.traveled,
    has_ended: roll.has_ended,
  }
}

// Whether the record has just what the roll has, apart from what its ledger works out.
spec fn is_record_of(record: Record, roll: Roll) -> Bool {
  record.machine == roll.machine
    and record.grades == roll.ledger.grades
    and record.flaws == roll.ledger.flaws
    and record.traveled == roll.traveled
    and record.has_ended == roll.has_ended
    and are_stubs_of(record.stubs, roll.ledger.tickets)
}

spec fn are_stubs_of(stubs: [Stub], tickets: [Ticket]) -> Bool {
  stubs.size == tickets.size and every i, ticket in tickets {
    stubs[i].to == ticket.to and stubs[i].is_regraded == ticket.is_regraded
  }
}

fn roll_of(record: Record) -> Roll? {
  claim if result is some(roll) { is_record_of(record, roll) }
  claim every roll: Roll {
    if is_record_of(record, roll) { result is not none }
  }

  var ledger = Ledger(record.grades, record.flaws)
  for i, stub in record.stubs {
    invariant are_stubs_of(record.stubs[..i], ledger.tickets)

    if stub.to <= ledger.ticketed_to { return none }
    _ = ledger.issue(stub.to, stub.is_regraded)
  }

  Roll.restore(record.machine, ledger, record.traveled, record.has_ended)
}
