// What a family may use, and the settings in a script that change it.
import ./line { Line }
import ./meter { Amounts, Resource }
import ./units { Amount, Positive, page_bytes }

pub data Allowance {
  cores: Positive = 1,  // How many of the family's processes may run at once.
  limits: Amounts = default_limits,
}

const default_limits = Amounts {
  cpu: 1_000_000,
  elapsed: 5_000_000,
  memory: 256 << 20,
  processes: 32,
  output: 1 << 20,
}

// One KEY=VALUE that a `limits` line can have.
pub type Override = cores(Positive) | limit(Resource, Amount)

pub fn Override.parse(line: Line, key: Str, value: Str) -> Override {
  if key == "cores" { return :cores(line.positive(value, :count)) }

  resource = Resource.from_name(key) else fail line.mistake(
    "expected cpu, elapsed, memory, processes, output or cores, but found '{key}'"
  )

  limit = line.amount(value, resource.unit)
  if resource is :processes and limit == 0 { fail line.mistake("a submission needs one process") }
  if resource is :memory and limit % page_bytes != 0 {
    fail line.mistake("a memory limit has to be a whole number of 4KiB pages")
  }

  :limit(resource, limit)
}

pub fn Allowance.apply(edit self, override: Override) {
  match override {
    :cores(cores) => @cores = cores
    :limit(resource, limit) => @limits.at(resource) = limit
  }
}
