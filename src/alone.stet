// What a submission does when it never has to wait: its family takes one step after another, until
// it's frozen or gone. There's no host here, so no wall clock and no other submission. Only claims
// use this module, to say that a run on a busy host ends just as this one does.
import ./code { Code, ProgramId }
import ./family { Census, Family, History, Terms }
import ./meter { Meter }
import ./script { Script }
import ./units { Positive }

// All that a verdict may depend on. It leaves out the arrival, and the machine's cores and memory.
pub data Setup { code: Code, program: ProgramId, terms: Terms, slice: Positive }

pub spec fn setup_of(script: Script, id: Int) -> Setup? {
  submission = try script.submissions.get(id)
  Setup {
    code: script.code,
    program: submission.program,
    terms: Terms { allowance: submission.allowance },
    slice: script.machine.slice,
  }
}

pub spec data Steps { count: Int }

// The family after this many steps, or none if it stopped before that.
pub spec fn Setup.after(self, steps: Int) -> Family? {
  if steps <= 0 { return started(@code, @program, @terms, @slice) }
  stepped(try @after(steps - 1), @code)
}

// These two are ordinary functions, so to a proof they're also none if the family panics.
fn started(code: Code, program: ProgramId, terms: Terms, slice: Positive) -> Family? {
  Family(code, program, terms, slice)
}

fn stepped(family: Family, code: Code) -> Family? {
  if family.is_frozen() or family.is_gone() { return none }
  var next = copy family
  _ = next.step(code)
  next
}

// The family has stopped after this many steps, with this verdict and these charges.
pub spec fn Setup.stops_at(
  self,
  steps: Int,
  meter: Meter,
  history: History,
  frozen: Census?,
) -> Bool {
  family = @after(steps) else return false
  (family.is_frozen() or family.is_gone())
    and meter == family.meter
    and history == family.history
    and frozen == if family.is_frozen() { family.census() } else { none }
}

// A family takes no step once it has stopped, so it only stops once.
pub proof fn Setup.stays_stopped(self, steps: Int, later: Int) {
  require 0 <= steps < later
  require @after(steps) is some(family) and (family.is_frozen() or family.is_gone())

  about @after(steps), @after(later)
  claim @after(later) is none
}
