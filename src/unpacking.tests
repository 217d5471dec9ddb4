// Runs the stages of unpacking, for the tests of other modules.
import ./envelope { Damage }
import ./range_coder { Invalid }
import ./unpack_text { BatchSize, Inboxes, Mail }

pub data Outcome { text: List<u8> = [], damage: Damage? = none, is_invalid: Bool = false }

locked port Kept = Slot { put, get }
type Slot { outcome: Outcome = Outcome {} }
fn Slot.put(edit self, take outcome: Outcome) { @outcome = outcome }
fn Slot.get(self) -> Outcome { @outcome }

pub fn run(file: [u8], batch_size: BatchSize) -> Outcome {
  with Mail = Inboxes.new(), Kept = Slot {} {
    unpack_text.unpack(file, () => Kept.put(collect()), batch_size)
    Kept.get()
  }
}

fn collect() -> Outcome {
  var outcome = Outcome {}
  unpack_text.write_text(piece => outcome.text.extend(piece)) catch failure {
    match failure {
      Damage(damage) => outcome.damage = damage
      Invalid(_) => outcome.is_invalid = true
      NoAnswer(_) => panic("nothing cancels it")
    }
  }

  outcome
}
